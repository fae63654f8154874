import test_tabs { css, open_tab, wait }
import ./first_ford { quickest }
import ./helpers { explanation, hop, spot, spots_with, tally, traced_route }

with test_tabs

test "the letters hop the way that they point, and do nothing where there's no spot" {
  tab = open_tab("/")
  for key in ["x", "q", "q", "w", "w", "c"] { tab.press(key) }
  expect tally(tab) == ["5", "1/2"] and spots_with(tab, ".ring") == [5, 12]
}

test "the keys in README.md's first trip get her home at par" {
  tab = open_tab("/?map=first-ford")
  tab.resize(1280, 800)
  for key in "q q w w c c e z c c z z".words() { tab.press(key) }
  wait(1s)
  expect traced_route(tab) == quickest
  expect tab.is_visible("Home in 12 minutes") and tab.count(css(".award .earned")) == 3
}

test "the letters follow the map when it's turned upright" {
  tab = open_tab("/")
  tab.resize(390, 800)
  for key in ["e", "e", "d", "a"] { tab.press(key) }
  expect tally(tab) == ["4", "1/2"] and spots_with(tab, ".ring") == [10, 11, 16]
}

test "keys move the slider as far as its ends, undo, and start over" {
  tab = open_tab("/")
  for key in ["left", "q", "q", "left"] { tab.press(key) }
  expect tally(tab) == ["1", "0/2"]
  tab.press_in("Time", "right")
  expect tally(tab) == ["2", "1/2"]
  for _ in 0..25 { tab.press("right") }
  expect tally(tab)[0] == "21"
  tab.press("ctrl+z")
  expect tally(tab)[0] == "1"
  tab.press("r")
  expect tally(tab)[0] == "0"
}

test "Start over is no step for Undo when she's in camp with no pencil line" {
  tab = open_tab("/")
  hop(tab, [16, 7])
  for key in ["r", "r"] { tab.press(key) }
  tab.click("Undo")
  expect traced_route(tab) == [16, 7] and tally(tab)[0] == "2"
}

test "Tab goes through the spots next to her, and Enter hops" {
  tab = open_tab("/")
  tab.press_in(spot(16), "tab")
  expect tab.is_focused(spot(21))
  tab.press("enter")
  expect spots_with(tab, ".ring") == [15, 19]
}

test "G previews a gate that she isn't next to" {
  tab = open_tab("/")
  tab.press("g")
  expect tab.texts(css(".gain")) == ["+21", "−21", "+21", "−8", "−5"]
  expect tab.is_focused(spot(11)) and tally(tab) == ["0", "0/2"]
}

test "all that pointing at the map shows can be found with the keyboard, without a hop" {
  set_time_limit(120s)
  tab = open_tab("/?map={each("first-ford", "plover-flats", "2027-01-08")}")
  spot_count = tab.count(css(".spot"))
  var found = Set.of([explanation(tab)])
  for key in ["tab", "g", "s"] {
    for _ in 0..spot_count {
      tab.press(key)
      found.add(explanation(tab))
    }
  }

  expect tally(tab)[0] == "0"
  for number in 0..spot_count {
    tab.hover(spot(number))
    expect found.has(explanation(tab))
  }
}
