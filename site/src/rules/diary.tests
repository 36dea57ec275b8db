import ./helpers { mouth, north_yard, source, south_yard, speck }

const sweepings = [
  Sweeping { source: source(north_yard, material: :clay), size: 0, moving: [] },
  Sweeping { source: source(north_yard, material: :ash), size: 0, moving: [] },
  Sweeping { source: source(south_yard, material: :ash), size: 0, moving: [] },
  Sweeping { source: source(south_yard, material: :ash, day: 2), size: 0, moving: [] },
]

// Each run is a sweeping, and how many of its specks come in a row.
fn stripes_of(runs: [(Size, Size)]) -> List<Stripe> {
  var clog = Clog(mouth, :lost(:wheel))
  for (sweeping, count) in runs {
    for number in 0..count {
      arrived = clog.layers.size
      _ = clog.add(
        Layer(sweeping, speck(number, clog.face() + arrived, pace: 1), arrived, clog.face())
      )
    }
  }

  of(clog, sweepings).stripes
}

expect stripes_of([]) == []

test "a new material or a new day starts a stripe, and a new house doesn't" {
  stripes = stripes_of([(0, 96), (1, 40), (2, 56), (3, 50)])
  expect stripes.map(stripe => (stripe.from, stripe.to)) == [(0, 96), (96, 192), (192, 242)]
  expect stripes[1].shares.map(share => (share.source.house, share.count)) == [(1, 56), (0, 40)]
  expect stripes[1].materials() == (:ash, none)
}

test "stray specks stay in the stripe, under their own source" {
  [stripe] = stripes_of([(0, 60), (2, 3), (0, 60)]) else panic("it should be one stripe")
  expect stripe.shares.map(share => share.count) == [120, 3] and stripe.materials() == (:clay, none)
}

test "a stripe is called mixed once a quarter of it is something else" {
  expect stripes_of([(1, 10), (0, 30)])[0].materials() == (:clay, some(:ash))
  expect stripes_of([(1, 10), (0, 31)])[0].materials() == (:clay, none)
}

test "shares add up, and a growing clog keeps its stripes" (drawn: List<(u8, u8)>) {
  runs = drawn.map(run => (Size(run.0 % 4), Size(run.1)))
  starts = stripes_of(runs[..runs.size / 2]).map(stripe => stripe.from)
  grown = stripes_of(runs)
  expect grown[..starts.size].map(stripe => stripe.from) == starts
  expect grown.all(stripe => stripe.count(_ => true) == stripe.size())
}

test "the ruler turns over at dawn, and skips a day on which nothing came" {
  var clog = Clog(mouth, :lost(:wheel))
  for number, arrived in [0, 11_999, 12_000, 36_000, 36_000] {
    expect clog.add(Layer(0, speck(number, clog.face() + arrived, pace: 1), arrived, clog.face()))
  }

  expect of(clog, sweepings).days.map(span => (span.day, span.from, span.to))
    == [(1, 0, 2), (2, 2, 3), (4, 3, 5)]
}
