import test_tabs { css, open_tab }
import ./helpers { countdowns, hop, points_left, spot, spots_with, tally, units, water_widths }

with test_tabs

test "each running channel shows its units" { expect units(open_tab("/")) == "6 3 3 3 2 1 5 1 5 1" }

test "the map shows what's under water, how long the rest has, and where the markers are" {
  tab = open_tab("/")
  expect spots_with(tab, ".sunk") == [13, 18]
  expect countdowns(tab) == "2:8 4:5 6:0 8:3 10:9 16:9"
  expect spots_with(tab, ".marker") == [7, 18]
  expect spots_with(tab, ".wheel") == [11]
}

test "pointing at the gate shows the minutes that each stone would gain or lose" {
  tab = open_tab("/")
  tab.hover(spot(11))
  expect spots_with(tab, ".gain") == [13, 14, 18, 20, 21]
  expect tab.texts(css(".gain")) == ["+21", "−21", "+21", "−8", "−5"]
  expect tab.has_text(css(".caption"), "Sluice gate.")
  tab.hover(spot(7))
  expect spots_with(tab, ".gain") == []
}

test "each spot says what it is" {
  tab = open_tab("/")
  expect [15, 7, 8, 18].map(number => tab.name_of(spot(number))) == [
    "The camp",
    "Gravel with a marker",
    "Stone, dry for 3 more minutes. The water is at 2, and covers it at 3.",
    "Stone with a marker, under water. The water is at 5, and covers it at 1.",
  ]
}

test "the first survey teaches one thing at a time" {
  tab = open_tab("/")
  for (number, word) in [(16, "number"), (7, "gate"), (11, "slider")] {
    hop(tab, [number])
    expect tab.has_text(css("#tip"), word)
  }
}

test "the keys do nothing while the help is open" {
  tab = open_tab("/")
  tab.click("How to play")
  expect tab.is_visible("Landing on a gate flips it.")
  for key in ["q", "escape", "q"] { tab.press(key) }
  expect tally(tab) == ["1", "0/2"]
}

test "the help explains the pencil line and Rejoin" {
  tab = open_tab("/")
  tab.click("How to play")
  expect tab.is_visible("Repair a route.") and tab.is_visible("Rejoin the pencil line.")
}

test "the help explains turned maps" {
  tab = open_tab("/")
  tab.click("How to play")
  expect tab.is_visible("Play it again, turned.") and tab.has_text(css("dialog"), "Turn the gates")
}

test "the page fits a phone either way up, and a long message doesn't move the map" {
  set_time_limit(120s)
  tab = open_tab("/")
  (width, height) = each((360, 640), (844, 390), (640, 360))
  tab.resize(width, height)
  before = tab.bounding_box(css("#map"))
  hop(tab, [7, 11])
  expect tab.bounding_box(css("#map")) == before
  expect not tab.overflows_horizontally(css("html, header, footer"))
  footer = tab.bounding_box(css("footer"))
  expect footer.y + footer.height <= F64(height) + 0.5
}

test "the page survives being used at random" {
  set_time_limit(180s)
  open_tab("/").run_random_steps(40)
}

test "a channel is drawn as wide as its water, and the gate's arrow points down the open branch" {
  tab = open_tab("/")

  // The gate's branches are the seventh and eighth stretches. Nine units are 4 + 8 × 3 wide.
  tab.type("Time", "6")
  expect water_widths(tab, [7, 8]) == "28.0 0.0"
  expect points_left(tab, 11, ".wheel") and not points_left(tab, 11, ".door")

  hop(tab, [7, 5, 12])
  expect water_widths(tab, [7, 8]) == "0.0 28.0"
  expect points_left(tab, 11, ".door") and not points_left(tab, 11, ".wheel")
}
