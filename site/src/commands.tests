import test_tabs { css, role }
import ./visitor { open_paused }

with test_tabs

test "J digs down from the newest stripe, K stops at the top, and Escape steps back out" {
  tab = open_paused()
  tab.press("j")
  tab.click("Read Goat Lane")
  tab.click("Chaff")
  for key in ["j", "j"] { tab.press(key) }
  expect tab.count(css(".picked:nth-last-child(2)")) == 1
  for key in ["k", "k"] { tab.press(key) }
  expect tab.count(css(".picked:last-child")) == 1

  tab.press("escape")
  expect tab.count(css(".picked")) == 0 and tab.is_visible("Shell bangle")
  tab.press("escape")
  expect not tab.is_visible("Shell bangle") and tab.is_visible("Clear the filter")
  tab.press("escape")
  expect not tab.is_visible("Clear the filter")
}

test "P plays and pauses, but not from a field, and Escape closes the dialog" {
  tab = open_paused()
  tab.press("p")
  expect tab.attribute("Play", "aria-pressed") == "true"
  tab.press("p")
  tab.press_in("Filter by house", "p")
  tab.click("About")
  expect tab.has_text(role(:dialog), "Everything else here is invented")
  tab.press("escape")
  expect tab.count(role(:dialog)) == 0 and tab.attribute("Pause", "aria-pressed") == "true"
}

test "holding P counts as one press, and holding J goes on digging" {
  tab = open_paused()
  tab.click("Read Goat Lane")
  for speed in ["Play", "Pause"] {
    tab.key_down("p")
    for _ in 0..3 {
      tab.key_repeat("p")
      expect tab.attribute(speed, "aria-pressed") == "true"
    }

    tab.key_up("p")
  }

  tab.key_down("j")
  tab.key_repeat("j")
  expect tab.count(css(".picked:nth-last-child(2)")) == 1
}
