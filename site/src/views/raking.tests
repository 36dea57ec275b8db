import test_tabs { BrowserTab, css, role, wait }
import ../visitor {
  adds_up, ledger, numbers, open_clog, open_paused, pluck, rake, rake_top, run_for, settle, summary,
  where_now,
}

with test_tabs

const news = ".panel [role=status]"

test "a rake frees one stripe, leaves the clog open and paused, and keeps an old diary" {
  tab = open_paused()
  rake_top(tab, "Fish Lane")
  expect tab.attribute("Pause", "aria-pressed") == "true"
  expect tab.texts(css(".panel h2")) == ["Fish Lane"] and tab.count(css(".picked")) == 0
  expect summary(tab) == "7,968 specks in 25 stripes, newest on top."
  expect ledger(tab)[..3] == [100_948, 42_867, 179_161] and adds_up(ledger(tab))
  expect tab.texts(css(news)) == ["Raked out 240 specks. Read their old diary"]

  tab.click("Read their old diary")
  expect summary(tab) == "240 specks in 1 stripe, newest on top."
  expect tab.is_visible("Raked on day 13, morning") and tab.count(css(news)) == 0
  tab.press("j")
  expect tab.texts(css(".picked .entry strong")) == ["Hearth ash"]
  expect tab.texts(css(".shares .source")).map(words => Text(words.cut(',').0))
    == ["Rhino House", "Melon House", "Pipal House"]
  expect numbers(tab, ".shares .count") == [226, 9, 5] and tab.count(css(".rake")) == 0

  tab.click(role(:button, "All blockages"))
  expect tab.texts(css(".old-diary"))
    == ["Fish Lane 240 specks A stripe from above the clay die Raked on day 13, morning"]
  expect tab.is_visible("The lost things that you pluck out are kept here.")
}

test "a raked stripe lodges, its clog fills again, and the clod looks back to both diaries" {
  set_time_limit(240s)
  tab = open_paused()
  rake_top(tab, "Fish Lane")
  run_for(tab, 60s)
  expect summary(tab).starts_with("8,208 specks") and summary(tab).ends_with("packed full.")
  expect tab.is_visible("Clay die")
  tab.click("Read their old diary")
  expect where_now(tab) == ["0 moving, 80 stuck, 160 washed out", "80 at Ferry Street"]
  tab.press("j")
  settle()
  expect tab.texts(css(".lodged > *")) == ["Ferry Street", "80"]

  pluck(tab, "Fish Lane")
  run_for(tab, 60s)
  tab.click("Read Ferry Street")
  expect summary(tab).starts_with("2,816 specks")
  expect tab.texts(css(".where-before li")) == [
    "2,736 in the Fish Lane diary Plucked on day 18, morning",
    "80 in the Fish Lane diary Raked on day 13, morning",
    "None came fresh",
  ]
  tab.click("80 in the Fish Lane diary")
  expect summary(tab) == "240 specks in 1 stripe, newest on top."
}

test "a rake frees the whole stripe whatever the filter, and its old diary is filtered" {
  set_time_limit(120s)
  tab = open_paused()
  for step in ["Chaff", "Blockages"] { tab.click(step) }
  rake_top(tab, "Carters' Lane")
  expect tab.has_text(css(news), "Raked out 88 specks.")
  expect summary(tab) == "6,960 specks in 23 stripes, newest on top."
  tab.click("Read their old diary")
  expect where_now(tab) == ["Chaff: 65 specks", "65 moving, 0 stuck, 0 washed out"]
  tab.click("Clear the filter")
  run_for(tab, 60s)
  expect where_now(tab) == ["0 moving, 30 stuck, 58 washed out", "30 at Market Street"]
}

test "a clod can be raked, and the diary that made it follows the specks" {
  set_time_limit(240s)
  tab = open_paused()
  pluck(tab, "Carters' Lane")
  run_for(tab, 60s)
  rake_top(tab, "Market Street")
  expect tab.has_text(css(news), "Raked out 142 specks.")
  run_for(tab, 60s)
  tab.click("2,208 in the Carters' Lane diary")
  expect where_now(tab)
    == ["0 moving, 2,256 stuck, 4,792 washed out", "2,208 at Market Street", "48 at Great Drain"]
}

test "a clog's only stripe can't be raked, and nor can any of an old diary's" {
  set_time_limit(120s)
  tab = open_paused()
  pluck(tab, "Fish Lane")
  for step in ["Clay die", "Drop it in Fish Lane"] { tab.click(step) }
  run_for(tab, 1s)
  tab.press("j")
  expect summary(tab) == "62 specks in 1 stripe, newest on top."
  expect tab.texts(css(".rake")) == ["A clog's only stripe can't be raked. Pluck it out instead."]
  tab.click("Pluck it out")
  expect tab.has_text(css(news), "That set 62 specks loose")

  for step in ["Pause", "All blockages"] { tab.click(step) }
  tab.click(css(".old-diary", showing: "8,208"))
  for _ in 0..26 {
    tab.press("j")
    expect tab.count(css(".picked")) == 1 and tab.count(css(".rake")) == 0
  }
}

test "the keyboard can go on raking, and a held Enter rakes just once" {
  tab = open_paused()
  tab.click("Read Fish Lane")
  tab.press_in(css(".stripes > li:first-child .entry"), "enter")
  tab.press("tab")
  tab.key_down("enter")
  for _ in 0..3 { tab.key_repeat("enter") }
  tab.key_up("enter")
  expect tab.is_focused(css(news)) and summary(tab).starts_with("7,872 specks")

  tab.press("j")
  tab.press_in("Rake it out", "space")
  expect summary(tab).starts_with("7,632 specks")
  for key in ["tab", "enter"] { tab.press(key) }
  expect summary(tab) == "240 specks in 1 stripe, newest on top."
}

test "a rake takes the specks that stuck since the figures last changed, and keeps the speed" {
  set_time_limit(120s)
  tab = open_paused()
  tab.click("Read Granary Street")
  tab.press("j")
  size = numbers(tab, ".picked .size")[0]
  tab.set_frame_rate(20)
  wait(300ms)
  tab.click("Hurry")
  wait(50ms)
  expect numbers(tab, ".picked .size") == [size]
  tab.click("Rake it out")
  expect tab.attribute("Hurry", "aria-pressed") == "true"
  tab.click("Read their old diary")
  expect numbers(tab, ".stripes .size")[0] > size
}

test "on a phone a stripe can be raked by touch, and the news is in sight below the map" {
  tab = open_paused(width: 360, height: 640)
  tab.tap("Read Fish Lane")
  tab.tap(css(".stripes > li:first-child .entry"))
  tab.tap("Rake it out")
  (map, line) = (tab.bounding_box(css(".map")), tab.bounding_box(css(news)))
  expect map.y + map.height <= line.y + 1.0 and line.y + line.height <= 640.0
  expect not tab.overflows_horizontally(css("html, .stripes"))
  tab.tap("Read their old diary")
  expect tab.is_visible("Raked on day 13, morning")
}

fn foot(tab: BrowserTab) -> List<Text> { tab.texts(css(".panel footer :is(p, h3)")) }

test "a raked diary says that just a stripe came out, even once the thing under it is plucked" {
  raked: List<Text> = [
    "Raked on day 13, morning",
    "A stripe from above the toy cart's wheel",
    "The rake took just this stripe, and left the rest.",
  ]
  tab = open_paused()
  rake_top(tab, "Carters' Lane")
  tab.click("Read their old diary")
  expect foot(tab) == raked

  pluck(tab, "Carters' Lane")
  tab.click("Read its old diary")
  expect foot(tab)[..2] == ["Plucked on day 13, morning", "Toy cart's wheel"]
  tab.click(role(:button, "All blockages"))
  expect tab.texts(css(".old-diary")) == [
    "Carters' Lane 6,960 specks Toy cart's wheel Plucked on day 13, morning",
    "Carters' Lane 88 specks A stripe from above the toy cart's wheel Raked on day 13, morning",
  ]
  tab.click(css(".old-diary", showing: "88 specks"))
  expect foot(tab) == raked
}

test "every old diary names what came out, in the list and at its foot, be it of a clog or a clod" {
  set_time_limit(240s)
  tab = open_paused()
  var came_out = List<Text>()
  for (name, bottom) in [
    ("Goat Lane", "Shell bangle"),
    ("Well Street", "Clod of old silt"),
    ("Great Drain", "Clod of old silt"),
  ] {
    rake_top(tab, name)
    pluck(tab, name)
    came_out.extend(["A stripe from above the {bottom.lower_ascii()}", bottom])
    run_for(tab, 24s)
  }

  for id, words in came_out {
    tab.click(role(:button, "All blockages"))
    expect tab.texts(css("#old-diary-{id} small"))[1] == words
    tab.click(css("#old-diary-{id}"))
    expect foot(tab)[1] == words
  }
}

test "raking a clod's oldest stripe can change what the clod is put down to" {
  set_time_limit(240s)
  tab = open_paused()
  rake_top(tab, "Granary Street")
  expect tab.has_text(css(news), "Raked out 92 specks.")
  run_for(tab, 60s)
  pluck(tab, "Granary Street")
  run_for(tab, 60s)
  open_clog(tab, "Great Drain")
  expect summary(tab) == "3,436 specks in 38 stripes, newest on top."
  expect foot(tab)[2].starts_with("It broke away when a stripe was raked out.")

  rake(tab, stripe: 0)
  expect tab.has_text(css(news), "Raked out 48 specks.")
  expect summary(tab) == "3,388 specks in 37 stripes, newest on top."
  expect foot(tab)[2].starts_with("It broke away when the chert weight came out.")
}

test "two like stripes join when the one between them is raked out" {
  tab = open_paused()
  open_clog(tab, "Carters' Lane")
  expect numbers(tab, ".stripes .size")[..5] == [96, 240, 336, 240, 144]
  rake(tab, stripe: 3)
  expect summary(tab) == "6,808 specks in 22 stripes, newest on top."
  expect numbers(tab, ".stripes .size")[..4] == [96, 240, 480, 288]
}
