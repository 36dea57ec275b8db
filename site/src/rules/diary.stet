// Reads a clog as a list of stripes, oldest first.
import ./calendar { Time }
import ./clog { Clog, Corner, Layer }
import ./sweeping { Material, Source, Sweeping }
import ./things { Cause }

// How many of a stripe's specks came from one sweeping.
pub data Share { source: Source, count: Int }

// The layers from `from` up to `to`. Its largest share is first.
pub data Stripe { from: Size, to: Size, arrived: Time, shares: List<Share> }

// The layers that arrived on one day.
pub data DaySpan { day: Int, from: Size, to: Size }

pub data Diary {
  corner: Corner,
  cause: Cause,
  size: Size,
  stripes: List<Stripe>,
  days: List<DaySpan>,
}

// Specks that arrive together are mixed, so a clog is judged a course at a time. A course is about
// one row of specks across a lane.
const course = 48

pub fn of(clog: Clog, sweepings: [Sweeping]) -> Diary {
  // Every speck is in just one stripe, and the stripes are in the order of the layers.
  spec stripes = result.stripes
  claim stripes.is_empty() == clog.layers.is_empty()
  claim every i, stripe in stripes {
    stripe.from == (if i == 0 { 0 } else { stripes[i - 1].to })
      and stripe.from < stripe.to <= clog.layers.size
      and (i < stripes.size - 1 or stripe.to == clog.layers.size)
      and stripe.arrived == clog.layers[stripe.from].arrived
  }

  claim every i in 1..stripes.size { stripes[i - 1].arrived <= stripes[i].arrived }

  var found = List<Stripe>(), from: Size = 0
  while from < clog.layers.size {
    to = end_of_stripe(clog.layers, from, sweepings)
    shares = shares_in(clog.layers[from..to], sweepings)
    found.push(Stripe { from, to, arrived: clog.layers[from].arrived, shares })
    from = to
  }

  Diary {
    corner: clog.corner,
    cause: clog.cause,
    size: clog.layers.size,
    stripes: found,
    days: days_in(clog.layers),
  }
}

fn days_in(layers: [Layer]) -> List<DaySpan> {
  var spans = List<DaySpan>(), from: Size = 0
  while from < layers.size {
    day = calendar.day_of(layers[from].arrived)
    to = layers.partition_point(layer => calendar.day_of(layer.arrived) <= day)
    spans.push(DaySpan { day, from, to })
    from = to
  }

  spans
}

// A stripe goes on while its material, as swept on one day, leads a course or makes up a third of
// it. Only whole courses are judged, so a stripe's start never shifts as the clog grows.
fn end_of_stripe(layers: [Layer], from: Size, sweepings: [Sweeping]) -> Size {
  require from < layers.size
  claim from < result <= layers.size

  lead = shares_in(layers[from..min(from + course, layers.size)], sweepings)[0].source
  var end = from + course
  while end + course <= layers.size {
    shares = shares_in(layers[end..end + course], sweepings)
    kindred = shares.filter(share => are_alike(share.source, lead)).sum(share => share.count)
    if kindred < course / 3 and not are_alike(shares[0].source, lead) { return end }
    end += course
  }

  layers.size
}

fn are_alike(a: Source, b: Source) -> Bool { a.material == b.material and a.day == b.day }

fn shares_in(layers: [Layer], sweepings: [Sweeping]) -> List<Share> {
  var counts = Map<Size, Int>()
  for layer in layers { counts.get_or_insert(layer.sweeping, 0) += 1 }
  counts
    .map((id, count) => Share { source: sweepings[id].source, count })
    .sorted_by(share => -share.count)
}

// A clod isn't there to be seen until the first of its specks has come.
pub fn Diary.has_formed(self) -> Bool { @size > 0 or @cause is :lost(_) }

pub fn Stripe.size(self) -> Int { @to - @from }

pub fn Stripe.count(self, is_wanted: fn(Source) -> Bool) -> Int {
  @shares.sum(share => if is_wanted(share.source) { share.count } else { 0 })
}

// The commonest material, and then the next if it makes up a quarter of the stripe.
pub fn Stripe.materials(self) -> (Material, Material?) {
  ranked = Material.all.sorted_by(material => -@count(source => source.material == material))
  is_mixed = 4 * @count(source => source.material == ranked[1]) >= @size()
  (ranked[0], if is_mixed { ranked[1] } else { none })
}

pub fn Stripe.is_after_feast(self) -> Bool { 2 * @count(source => source.is_after_feast) > @size() }

// The houses that have specks in the stripe, from most to fewest.
pub fn Stripe.houses(self) -> List<Size> {
  var houses = List<Size>()
  for share in @shares {
    if not houses.has(share.source.house) { houses.push(share.source.house) }
  }

  houses.sorted_by(house => -@count(source => source.house == house))
}
