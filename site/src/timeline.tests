import test_tabs { css, open_tab, role, wait }
import ./first_ford { quickest }
import ./helpers { finish, hop, message, spot, spots_with, tally, units }

with test_tabs

test "sliding back shows the water, gates and markers as they were, and keeps the route" {
  tab = open_tab("/")
  hop(tab, [7, 5])
  expect tab.value("Time") == "4"
  tab.type("Time", "1")
  expect tally(tab) == ["1", "0/2"] and units(tab) == "7 4 3 4 2 1 6 1 6 1"
  expect spots_with(tab, ".sunk") == [6, 13, 18] and spots_with(tab, ".marker") == [7, 18]
  expect tab.count(css(".hop")) == 4 and tab.count(css(".hop.ahead")) == 3
  expect message(tab)
    == "Looking back at minute 1. The same hop moves the slider on. A new one replaces the rest, and leaves a pencil line to rejoin."
}

test "sliding past the route's end forecasts the water with the gates as she left them" {
  tab = open_tab("/")
  hop(tab, [7, 5])
  tab.type("Time", "14")
  expect units(tab) == "20 10 10 10 5 5 15 5 10 10"
  expect spots_with(tab, ".sunk") == [2, 4, 6, 8, 10, 14, 16, 20]
  expect spots_with(tab, ".ring") == [] and tab.count(css(".flood.risen")) == 0
  tab.type("Time", "21")
  expect spots_with(tab, ".sunk").size == 11 and tab.count(css(".flood.risen")) == 1
}

test "a hop during a forecast goes on from the route's end" {
  tab = open_tab("/")
  hop(tab, [7])
  tab.type("Time", "14")
  hop(tab, [10])
  expect tally(tab) == ["3", "1/2"]
}

test "a hop from an earlier minute replaces the rest, and Undo brings that back" {
  tab = open_tab("/")
  hop(tab, [7, 5, 12])
  tab.type("Time", "2")
  hop(tab, [14])
  expect tab.count(css(".hop")) == 3
  tab.click("Undo")
  expect tab.count(css(".hop")) == 6 and tally(tab) == ["6", "1/2"]
}

test "a pick that repeats the route's next hop or two only moves the slider on" {
  tab = open_tab("/")
  finish(tab, quickest)
  tab.press("escape")
  (from, pick, landing) = each(("2", 11, "3"), ("2", 5, "4"), ("10", 15, "12"), ("11", 16, "12"))
  tab.type("Time", from)
  finish(tab, [pick])
  expect tab.value("Time") == landing and tab.count(css(".hop")) == 12
  expect tab.count(role(:dialog)) == 0 and tab.count(css(".pencil")) == 0
  tab.click("Undo")
  expect tally(tab)[0] == "11" and spots_with(tab, ".ring") == [15, 19]
}

test "the slider marks par, the melt, each flip and the first call at each marker" {
  tab = open_tab("/")
  hop(tab, [7, 11, 7])
  expect tab.texts(css(".par, .deadline")) == ["Par 12", "Melt at 21"]
  for (part, style) in [
    (".found", "9.5%"), (".flipped", "14.3%"), (".traced", "19%"), (".par", "57.1%"),
  ] {
    expect (tab.attribute(css(part), "style") else "").contains(style)
  }
}

test "Play runs on to the flood, unless it's paused or she hops" {
  tab = open_tab("/")
  tab.click("Play")
  wait(1s)
  tab.click("Pause")
  wait(1s)
  expect tally(tab)[0] == "2"
  tab.click("Play")
  hop(tab, [16])
  wait(1s)
  expect tally(tab)[0] == "1"
  tab.click("Play")
  expect tally(tab)[0] == "0"
  wait(12s)
  expect tally(tab)[0] == "21" and tab.is_visible("Play")
}

test "at the melt, a stone in an empty channel is said to be under the melt" {
  tab = open_tab("/")
  tab.type("Time", "21")
  expect tab.name_of(spot(14)) == "Stone, under water. The melt covers everything."
}
