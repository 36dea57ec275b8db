// Reads a clog as a list of stripes, oldest first.
import ./calendar { Time }
import ./clog { Clog, Corner, Layer }
import ./sweeping { Material, Source, Sweeping }
import ./things { Cause }

// How many of a stripe's specks came from one sweeping.
pub data Share { source: Source, count: Int }

// The layers from `from` up to `to`. Its largest share is first.
pub data Stripe { from: Size, to: Size, arrived: Time, shares: List<Share> }
  where shares.all(share => share.count > 0) and shares.sum(share => share.count) == to - from

// The layers that arrived on one day.
pub data DaySpan { day: Int, from: Size, to: Size }

pub data Diary {
  corner: Corner,
  cause: Cause,
  size: Size,
  stripes: List<Stripe>,
  days: List<DaySpan>,
}

// Specks that arrive together are mixed, so a clog is judged a course at a time. A course is about
// one row of specks across a lane.
const course = 48

pub fn of(clog: Clog, sweepings: [Sweeping]) -> Diary {
  proved require are_from(sweepings, clog.layers)
  claim result.corner == clog.corner
    and result.cause == clog.cause
    and result.size == clog.layers.size

  // Every speck is in just one stripe, and the stripes are in the order of the layers.
  spec stripes = result.stripes
  claim stripes.is_empty() == clog.layers.is_empty()
  claim every i, stripe in stripes {
    stripe.from == (if i == 0 { 0 } else { stripes[i - 1].to })
      and stripe.from < stripe.to <= clog.layers.size
      and (i < stripes.size - 1 or stripe.to == clog.layers.size)
      and stripe.arrived == clog.layers[stripe.from].arrived
  }

  claim every i in 1..stripes.size { stripes[i - 1].arrived <= stripes[i].arrived }
  claim every stripe in stripes {
    stripe.from <= stripe.to <= clog.layers.size
      and are_shares_of(stripe.shares, clog.layers[stripe.from..stripe.to], sweepings)
  }

  claim every stripe in stripes {
    every i in 1..stripe.shares.size { stripe.shares[i - 1].count >= stripe.shares[i].count }
  }

  claim are_days_of(result.days, clog.layers, clog.layers.size)

  var found = List<Stripe>(), from: Size = 0
  while from < clog.layers.size {
    to = end_of_stripe(clog.layers, from, sweepings)
    shares = shares_in(clog.layers[from..to], sweepings)
    found.push(Stripe { from, to, arrived: clog.layers[from].arrived, shares })
    from = to
  }

  Diary {
    corner: clog.corner,
    cause: clog.cause,
    size: clog.layers.size,
    stripes: found,
    days: days_in(clog.layers),
  }
}

// One of a clog's stripes, as a diary by itself.
pub fn of_stripe(clog: Clog, stripe: Stripe) -> Diary {
  proved require stripe.from <= stripe.to <= clog.layers.size
  claim result.corner == clog.corner and result.cause == clog.cause
  claim result.size == stripe.to - stripe.from
  claim result.stripes == [Stripe { ..stripe, from: 0, to: result.size }]
  claim are_days_of(result.days, clog.layers[stripe.from..stripe.to], result.size)

  layers = clog.layers[stripe.from..stripe.to]
  Diary {
    corner: clog.corner,
    cause: clog.cause,
    size: layers.size,
    stripes: [Stripe { ..stripe, from: 0, to: layers.size }],
    days: days_in(layers),
  }
}

spec fn are_from(sweepings: [Sweeping], layers: [Layer]) -> Bool {
  every layer in layers { layer.sweeping < sweepings.size }
}

spec fn in_shares(shares: [Share], is_wanted: fn(Source) -> Bool) -> Int {
  shares.sum(share => if is_wanted(share.source) { share.count } else { 0 })
}

spec fn in_layers(layers: [Layer], sweepings: [Sweeping], is_wanted: fn(Source) -> Bool) -> Int {
  layers.count(
    layer => sweepings.get(layer.sweeping) is some(sweeping) and is_wanted(sweeping.source)
  )
}

// Each source is credited with just as many specks as it has among the layers, and one that has
// none isn't named.
spec fn are_shares_of(shares: [Share], layers: [Layer], sweepings: [Sweeping]) -> Bool {
  (every share in shares { share.count > 0 }) and every source: Source {
    in_shares(shares, other => other == source)
      == in_layers(layers, sweepings, other => other == source)
  }
}

// So whatever is asked of a stripe, such as how much is ash or came from one house, its shares give
// the same answer as its layers would.
pub proof fn shares_count_truly(
  shares: [Share],
  layers: [Layer],
  sweepings: [Sweeping],
  is_wanted: fn(Source) -> Bool,
) {
  require are_from(sweepings, layers) and are_shares_of(shares, layers, sweepings)
  claim in_shares(shares, is_wanted) == in_layers(layers, sweepings, is_wanted)
  decreases layers.size

  // One source at a time is taken out of both.
  if layers.first() is some(first) {
    source = sweepings[first.sweeping].source
    other_shares = shares.filter(share => share.source != source)
    other_layers = layers.filter(layer => sweepings.get(layer.sweeping)?.source != source)
    shares_count_truly(other_shares, other_layers, sweepings, is_wanted)
    own = if is_wanted(source) { in_layers(layers, sweepings, other => other == source) } else { 0 }
    prove in_shares(shares, is_wanted) == own + in_shares(other_shares, is_wanted) by {
      cases is_wanted(source)
    }

    prove in_layers(layers, sweepings, is_wanted)
        == own + in_layers(other_layers, sweepings, is_wanted) by {
      cases is_wanted(source)
    }
  } else if shares.first() is some(first) {
    prove in_shares(shares, other => other == first.source) == 0
  }
}

// The spans cover the first `count` layers with no gap and no overlap. Each has a later day than
// the one before, and all its layers arrived on that day.
spec fn are_days_of(spans: [DaySpan], layers: [Layer], count: Size) -> Bool {
  (spans.last()?.to else 0) == count and every i, span in spans {
    span.from == (if i == 0 { 0 } else { spans[i - 1].to })
      and span.from < span.to <= layers.size
      and (i == 0 or spans[i - 1].day < span.day)
      and every depth in span.from..span.to { calendar.day_of(layers[depth].arrived) == span.day }
  }
}

fn days_in(layers: [Layer]) -> List<DaySpan> {
  proved require every upper in 0..layers.size {
    every lower in 0..upper { layers[lower].arrived <= layers[upper].arrived }
  }

  claim are_days_of(result, layers, layers.size)

  var spans = List<DaySpan>(), from: Size = 0
  while from < layers.size {
    invariant if from < layers.size and spans.last() is some(last) {
      last.day < calendar.day_of(layers[from].arrived)
    }

    day = calendar.day_of(layers[from].arrived)
    to = layers.partition_point(layer => calendar.day_of(layer.arrived) <= day)
    spans.push(DaySpan { day, from, to })
    from = to
  }

  spans
}

// A stripe goes on while its material, as swept on one day, leads a course or makes up a third of
// it. Only whole courses are judged, so a stripe's start never shifts as the clog grows.
fn end_of_stripe(layers: [Layer], from: Size, sweepings: [Sweeping]) -> Size {
  require from < layers.size
  proved require are_from(sweepings, layers)
  claim never panics
  claim from < result <= layers.size

  lead = shares_in(layers[from..min(from + course, layers.size)], sweepings)[0].source
  var end = from + course
  while end + course <= layers.size {
    shares = shares_in(layers[end..end + course], sweepings)
    proof parts_fit(shares, source => are_alike(source, lead))
    kindred = shares.sum(share => if are_alike(share.source, lead) { share.count } else { 0 })
    if kindred < course / 3 and not are_alike(shares[0].source, lead) { return end }
    end += course
  }

  layers.size
}

// No running total of some of the shares is more than all of them, so it can't overflow.
proof fn parts_fit(shares: [Share], is_wanted: fn(Source) -> Bool) {
  require every share in shares { share.count > 0 }
  claim every end in 0..=shares.size {
    0 <= in_shares(shares[..end], is_wanted) <= shares.sum(share => share.count)
  }
}

fn are_alike(a: Source, b: Source) -> Bool { a.material == b.material and a.day == b.day }

fn shares_in(layers: [Layer], sweepings: [Sweeping]) -> List<Share> {
  proved require are_from(sweepings, layers)
  claim never panics
  claim are_shares_of(result, layers, sweepings)
  claim result.sum(share => share.count) == layers.size
  claim every i in 1..result.size { result[i - 1].count >= result[i].count }

  var counts = Map<Size, Int>()
  for at, layer in layers {
    invariant every id, count in counts { id < sweepings.size and 0 < count <= at }
    invariant counts.entry_list().sum(entry => entry.value) == at
    invariant every source: Source {
      counts.entry_list()
          .sum(entry => if sweepings.get(entry.key)?.source == source { entry.value } else { 0 })
        == in_layers(layers[..at], sweepings, other => other == source)
    }

    counts.get_or_insert(layer.sweeping, 0) += 1
  }

  shares = counts.map((id, count) => Share { source: sweepings[id].source, count })
  prove shares.sum(share => share.count) == layers.size
  prove are_shares_of(shares, layers, sweepings)
  shares.sorted_by(share => -share.count)
}

// A clog's only stripe has to be plucked.
pub fn Diary.can_be_raked(self) -> Bool { @stripes.size > 1 }

pub fn Diary.count(self, is_wanted: fn(Source) -> Bool) -> Int {
  @stripes.sum(stripe => stripe.count(is_wanted))
}

pub fn Stripe.size(self) -> Int { @to - @from }

pub fn Stripe.count(self, is_wanted: fn(Source) -> Bool) -> Int {
  proof parts_fit(@shares, is_wanted)
  @shares.sum(share => if is_wanted(share.source) { share.count } else { 0 })
}

spec fn Stripe.made_of(self, material: Material) -> Int {
  in_shares(@shares, source => source.material == material)
}

spec fn Stripe.swept_by(self, house: Size) -> Int {
  in_shares(@shares, source => source.house == house)
}

// The commonest material, and then the next if it makes up a quarter of the stripe.
pub fn Stripe.materials(self) -> (Material, Material?) {
  claim never panics
  claim every material: Material { @made_of(material) <= @made_of(result.0) }
  claim if result.1 is some(second) { second != result.0 and 4 * @made_of(second) >= @to - @from }

  ranked = Material.all.sorted_by(material => -@count(source => source.material == material))
  is_mixed = 4 * @count(source => source.material == ranked[1]) >= @size()
  (ranked[0], if is_mixed { ranked[1] } else { none })
}

pub fn Stripe.is_after_feast(self) -> Bool { 2 * @count(source => source.is_after_feast) > @size() }

// The houses that have specks in the stripe, from most to fewest.
pub fn Stripe.houses(self) -> List<Size> {
  claim never panics
  claim every share in @shares { result.has(share.source.house) }
  claim every house in result { @shares.any(share => share.source.house == house) }
  claim result.all_distinct(house => house)
  claim every i in 1..result.size { @swept_by(result[i - 1]) >= @swept_by(result[i]) }

  var houses = List<Size>()
  for share in @shares {
    if not houses.has(share.source.house) { houses.push(share.source.house) }
  }

  houses.sorted_by(house => -@count(source => source.house == house))
}
