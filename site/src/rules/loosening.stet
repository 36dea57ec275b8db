// How stuck specks come loose: how fast each sets out, which are caked, and what's blamed for them.
import ./calendar { Time }
import ./clog { Clog }
import ./speck { Speck, usual_pace }
import ./sweeping { Sweeping }
import ./things { Upset }

pub type Deed = pluck | rake

// A clog's layers from `from` up to `to` give way at one time.
pub data Loosening { deed: Deed, from: Size, to: Size, time: Time }

// One speck in this many is caked, starting with the oldest.
const caked_one_in = 3

// The water that was held back hurries the oldest speck by this much, and the others by less and
// less, so that they draw out in order and don't slide off in a lump.
const surge = 2 * usual_pace

// Two specks that set out together from one height at one pace are twins. They come down side by
// side, even from different streets, and only one of them can lodge. Like stripes that are freed
// at one instant would be all twins, so two small additions to the pace keep them apart:
//
// - The push comes from the specks that stay in the clog. Each rake leaves fewer, so this parts
//   any number of stripes from one clog. But two clogs may leave as many, and all plucks leave
//   none.
// - The haste is chosen to avoid what has already come loose, so it works between any clogs. But
//   it has few values, and by itself it would lose the seventeenth like stripe and all after it.
const specks_for_each_push = 16
const most_haste = 15
pub type Haste = Int where 0 <= it <= most_haste

// The speck that the layer at this depth becomes.
pub fn loosened(clog: Clog, depth: Size, how: Loosening, haste: Haste) -> Speck {
  require how.from <= depth < how.to <= clog.layers.size
  claim result.number == clog.layers[depth].number and result.freed_from == clog.corner.junction
  claim result.height_at(how.time) == clog.corner.height_of(depth)
  claim (result.caked_by is not none) == ((depth - how.from) % 3 == 0)

  left_behind = clog.layers.size - (how.to - how.from)
  is_caked = (depth - how.from) % caked_one_in == 0
  Speck {
    number: clog.layers[depth].number,
    started: how.time,
    start_height: clog.corner.height_of(depth),
    pace: pace_from(depth, how, left_behind) + haste,
    freed_from: clog.corner.junction,
    left_behind,
    caked_by: if is_caked { upset_to_blame(clog, depth, how.deed) } else { none },
  }
}

fn pace_from(depth: Size, how: Loosening, left_behind: Size) -> Int {
  require how.from <= depth < how.to

  push = left_behind / specks_for_each_push
  usual_pace + surge * (how.to - depth) / (how.to - how.from) + push
}

// Plucking a clod brings out no thing to blame, so its specks keep the mark that they had.
fn upset_to_blame(clog: Clog, depth: Size, deed: Deed) -> Upset? {
  match (deed, clog.cause) {
    (:rake, _) => :rake
    (:pluck, :lost(thing)) => :pluck(thing)
    (:pluck, :clod) => clog.layers[depth].speck.caked_by
  }
}

// The least haste that makes the fewest twins, so layers that come loose alone get none.
pub fn haste_for(clog: Clog, how: Loosening, sweepings: [Sweeping]) -> Haste {
  proved require how.from <= how.to <= clog.layers.size
  claim never panics

  others =
    sweepings.flat_map(sweeping => sweeping.moving.filter(speck => speck.started == how.time))
  taken = Set.of(others.map(speck => (speck.start_height, speck.pace)))
  var best: Haste = 0, fewest = how.to - how.from
  for haste in 0..=most_haste {
    var twins = 0
    for depth in how.from..how.to {
      speck = loosened(clog, depth, how, haste)
      if taken.has((speck.start_height, speck.pace)) { twins += 1 }
    }

    if twins == 0 { return haste }
    if twins < fewest { (best, fewest) = (haste, twins) }
  }

  best
}
