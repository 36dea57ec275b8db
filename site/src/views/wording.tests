import ../rules/diary { Share }
import ../rules/helpers { north_yard, source, south_yard }
import ../rules/speck { Speck }
import ../rules/things { Upset }
import ../rules/town { Town }
import ../rules/visits { wander }

test "a stripe is put down to the house with most in it, even if that took two sweepings" {
  stripe = Stripe {
    from: 0,
    to: 100,
    arrived: 0,
    shares: [
      Share { source: source(north_yard, material: :clay), count: 40 },
      Share { source: source(south_yard), count: 35 },
      Share { source: source(south_yard, day: 2), count: 25 },
    ],
  }

  expect sweepers(stripe) == "Fig House and 1 other"
  expect title(stripe) == "Hearth ash and potter's clay"
}

test "a clod says what broke it away" {
  upsets: List<Upset> = [:pluck(:die), :rake]
  layers = upsets.map(upset => Layer(0, Speck { ..helpers.speck(0, 0), caked_by: upset }, 0, 0))
  expect story_of(:clod, layers).starts_with("It broke away when the clay die came out.")
  expect story_of(:clod, layers[1..]).starts_with("It broke away when a stripe was raked out.")
  expect story_of(:clod, []).starts_with("It has yet to form.")
}

// A plain model, which looks for the clod's specks among the layers of each old diary.
fn expect_true_stories(town: Town) {
  for _, clog in town.flow.clogs {
    if clog.cause is :lost(_) { continue }
    specks = Set.of(clog.layers.map(layer => (layer.sweeping, layer.number)))
    var true_stories = List<Text>()
    for kept in town.old_diaries {
      if not kept.layers.any(layer => specks.has((layer.sweeping, layer.number))) { continue }
      if kept.is_raked() {
        true_stories.push("It broke away when a stripe was raked out")
      } else if kept.diary.cause is :lost(thing) {
        true_stories.push("It broke away when the {thing.label.lower_ascii()} came out")
      }
    }

    story = Text(story_of(clog.cause, clog.layers).cut('.').0)
    if not specks.is_empty() { expect true_stories.has(story) }
  }
}

test "whatever is done, a clod is put down to a pluck or a rake that left something in it" {
  set_time_limit(120s)
  wander(each(0..8), expect_true_stories, rakes: each(false, true))
}
