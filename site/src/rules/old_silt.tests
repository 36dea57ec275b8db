// How much old silt lodges in the real city, both when it comes down alone and when it's crowded.
import ./census { Filter }
import ./city { corner_named }
import ./town { Town, at_opening }
import ./visits { minute, news_of, pluck, rake, stripes_at, told }
import ./whereabouts

test "whichever stripe is raked, every third speck lodges further down, and no other sticks" {
  set_time_limit(120s)
  (name, next) = each(
    ("Fish Lane", "Ferry Street"),
    ("Granary Street", "Great Drain"),
    ("Goat Lane", "Well Street"),
    ("Carters' Lane", "Market Street"),
    ("Smoke Lane", "Kiln Street"),
    ("Scribes' Lane", "Bath Street"),
  )
  opening = at_opening()
  for i, stripe in stripes_at(opening, name) {
    var town = copy opening
    rake(edit town, name, stripe: i)
    town.run_for(minute)
    (size, caked) = (stripe.size(), stripe.size().ceil_div(3))
    expect news_of(town, 0) == "{size}: 0 moving, {caked} at {next}, {size - caked} out"
  }
}

// Market Street and Well Street face each other, and this leaves a like clod in each.
fn with_facing_clods() -> Town {
  var town = at_opening()
  town.run_for(minute)
  for name in ["Carters' Lane", "Goat Lane"] { pluck(edit town, name) }
  town.run_for(minute)
  town
}

test "like stripes that are raked together from facing streets both lodge" {
  var town = with_facing_clods()
  for name in ["Market Street", "Well Street"] { rake(edit town, name) }
  town.run_for(minute)
  for id in [2, 3] {
    expect news_of(town, id) == "48: 0 moving, 16 at Great Drain, 32 out"
  }
}

test "so do like clods that are plucked together" {
  var town = with_facing_clods()
  for name in ["Market Street", "Well Street"] { pluck(edit town, name) }
  town.run_for(minute)
  for id in [2, 3] {
    expect news_of(town, id) == "2736: 0 moving, 912 at Great Drain, 1824 out"
  }
}

// README.md gives this figure.
test "of 25 stripes that are raked at once, a ninth of the caked specks seep through" {
  var town = at_opening()
  for _ in 0..25 { rake(edit town, "Fish Lane", stripe: 0) }
  town.run_for(minute)
  freed = town.old_diaries.flat_map(kept => kept.layers)
  expect told(whereabouts.of(freed, town.flow, Filter {}))
    == "7968: 0 moving, 2360 at Ferry Street, 5608 out"
}

test "a diary lodges on a find that's dropped in its way, or else on a clod" {
  var town = at_opening()
  pluck(edit town, "Fish Lane")
  var with_die = copy town
  expect with_die.drop_in(:die, corner_named("Ferry Street"))
  town.run_for(minute)
  with_die.run_for(minute)
  expect news_of(town, 0) == "8208: 0 moving, 2736 at Ferry Street, 5472 out"

  // Unlike a clod, a find also catches its share of those that aren't caked.
  expect news_of(with_die, 0) == "8208: 0 moving, 4560 at Ferry Street, 3648 out"
}
