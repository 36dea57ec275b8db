import test_tabs { css, role }
import ../rules/town
import ../visitor { numbers, open_paused, settle }

with test_tabs

test "the feast's host tops the table of who swept, and is tagged on the map" {
  flow = town.at_opening().flow
  ashes = flow.sweepings
    .filter(sweeping => sweeping.source.day == 10 and sweeping.source.material == :ash)
    .sorted_by(sweeping => -sweeping.size)
  top = ashes[..6]
  tab = open_paused()
  tab.click("Who swept up after the feast on day 9?")
  settle()
  expect tab.has_text(css(".lede"), "Peacock House, in Carters' Lane, gave a feast on day 9.")
  expect tab.texts(css(".sweeper strong"))[..6]
    == top.map(one => city.houses[one.source.house].name)
  expect numbers(tab, "tr:has(.sweeper) > :nth-child(2)")[..6] == top.map(one => Int(one.size))
  expect numbers(tab, "tr:has(.sweeper) > :nth-child(3)")[..6]
    == top.map(one => Int(one.moving.size))
  expect numbers(tab, "tr:has(.sweeper) > :nth-child(4)")[..6]
    == top.map(one => one.size - one.moving.size - one.washed_out)
  expect numbers(tab, "tr:has(.sweeper) > :nth-child(5)")[..6] == top.map(one => one.washed_out)
  expect tab.texts(css(".tag.house > *"))[..2] == ["Peacock House", "1,400"]
  expect tab.texts(css(".sweeper small"))[9..11] == ["Feast cooks", "Bakers"]

  tab.click(css(".sweeper strong", text: "Peacock House"))
  expect tab.count(css(".sweeper")) == 1
  tab.click("Bead dust")
  expect tab.is_visible("Nobody swept any of that.")
  tab.click(role(:tab, "Blockages"))
  expect tab.is_visible("Read Goat Lane")
}

const ways_to_the_question: List<List<Text>> = [
  ["Chaff", "Blockages"],
  ["Read Fish Lane", "Who swept"],
  ["Read Fish Lane", "Pluck it out", "Pause", "Who swept"],
  ["Read Fish Lane", "Pluck it out", "Pause", "Clay die"],
]

test "the question about the feast is answered wherever it's asked" {
  set_time_limit(120s)
  tab = open_paused()
  for step in ways_to_the_question[each(0..ways_to_the_question.size)] { tab.click(step) }
  tab.click("Who swept up after the feast on day 9?")
  expect tab.texts(css(".sweeper strong")).first() == "Peacock House"
}
