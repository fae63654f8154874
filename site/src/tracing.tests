// Hops, how the route is drawn, and tracing it with the mouse. Fingers are in touch.tests.
import math { pi }
import test_tabs { BrowserTab, css, open_tab }
import ./first_ford { quickest }
import ./helpers { center, countdowns, explanation, hop, message, spot, spots_with, tally, units }

with test_tabs

test "each hop takes a minute, and the water rises" {
  tab = open_tab("/")
  expect spots_with(tab, ".ring") == [16, 21]
  tab.click(spot(16))
  tab.double_click(spot(7))
  expect tally(tab) == ["2", "1/2"] and message(tab) == "1 marker still to fetch."
  expect units(tab) == "8 4 4 4 2 2 6 2 6 1 1"
  expect countdowns(tab) == "2:6 4:3 8:1 10:7 16:7"
  expect spots_with(tab, ".sunk") == [6, 13, 18] and spots_with(tab, ".marker") == [18]
  expect spots_with(tab, ".ring") == [8, 10, 11, 14, 16]
}

test "passing the gate saves two stones and drowns another, and passing it again swaps them back" {
  tab = open_tab("/")
  hop(tab, [16, 7, 11])
  expect units(tab) == "9 5 4 5 2 2 7 2 5 4"
  expect spots_with(tab, ".sunk") == [6, 14]
  expect message(tab) == "The gate swings over. 2 stones gain time, and 3 lose it."
  hop(tab, [5, 11])
  expect spots_with(tab, ".sunk") == [6, 8, 13, 18]
}

test "rising water can strand her, and a drowned stone is refused with the reason" {
  tab = open_tab("/")
  hop(tab, [16, 7, 8, 1, 4, 3])
  expect spots_with(tab, ".ring") == []
  expect message(tab) == "She’s stranded, with nowhere dry to hop. Undo, or start over."
  hop(tab, [4])
  expect tally(tab) == ["6", "1/2"] and spots_with(tab, ".refused") == [4]
  expect message(tab)
    == "That stone is under water at minute 7. It takes 6 units to cover it, and its channel carries 6."
}

test "a press two hops away takes both or neither, and one farther off takes none" {
  tab = open_tab("/")
  hop(tab, [12])
  expect message(tab) == "That’s too far to hop. Pick one of the ringed spots."
  hop(tab, [7, 7, 14])
  expect tally(tab) == ["3", "1/2"]
  hop(tab, [18])
  expect tally(tab) == ["3", "1/2"]
    and message(tab).starts_with("That stone is under water at minute 5.")
}

test "Undo takes back a hop with its flip, and it takes back Start over too" {
  tab = open_tab("/")
  expect tab.is_disabled("Undo") and tab.is_disabled("Start over")
  hop(tab, [16, 7, 11])
  tab.click("Undo")
  expect tally(tab) == ["2", "1/2"] and spots_with(tab, ".sunk") == [6, 13, 18]
  tab.click("Start over")
  expect tally(tab) == ["0", "0/2"] and tab.count(css(".hop")) == 0
  tab.click("Undo")
  expect tally(tab) == ["2", "1/2"] and tab.count(css(".hop")) == 2
}

test "Undo takes back a press of two hops one at a time" {
  tab = open_tab("/")
  hop(tab, [7])
  tab.click("Undo")
  expect tally(tab) == ["1", "0/2"]
  tab.click("Undo")
  expect tally(tab) == ["0", "0/2"] and tab.is_disabled("Undo")
}

test "dawdling until the flood strands her" {
  tab = open_tab("/")
  for _ in 0..10 { hop(tab, [21, 15]) }
  hop(tab, [21])
  expect tally(tab) == ["20", "0/2"]
  expect message(tab) == "The melt covers everything at minute 21. Undo, or start over."
}

test "the route is drawn from spot to spot, and she stands at its end" {
  tab = open_tab("/")
  hop(tab, [16, 7])
  ((x0, y0), (x1, y1)) = (center(tab, 16), center(tab, 7))
  path = tab.attribute(css("#hop-2"), "d") else ""
  expect path.starts_with("M {x0.to_fixed(1)} {y0.to_fixed(1)} ")
  expect path.ends_with(" {x1.to_fixed(1)} {y1.to_fixed(1)}")
  expect (tab.attribute(css("#walker"), "style") else "").contains(
    "{x1.to_fixed(0)}px {y1.to_fixed(0)}px"
  )
}

// The x, y and degrees of a hop's arrowhead, whose transform is "translate(X Y) rotate(DEGREES)".
fn arrowhead(tab: BrowserTab, minute: Int) -> List<F64> {
  transform = tab.attribute(css(".hop:has(#hop-{minute}) .arrow"), "transform") else return []
  transform.replace("(", " ").replace(")", " ").words().list().filter_map(word => word.to_float())
}

test "each hop has an arrowhead on her left that points her way, whichever way up the map is" {
  tab = open_tab("/")
  tab.resize(each(1280, 360), 640)
  hop(tab, quickest)
  route = [15] + quickest
  for minute in 1..route.size {
    ((x0, y0), (x1, y1)) = (center(tab, route[minute - 1]), center(tab, route[minute]))
    [x, y, degrees] = arrowhead(tab, minute) else panic("a hop has no arrowhead")
    (across, down, angle) = (x1 - x0, y1 - y0, degrees * pi / 180.0)
    length = (across * across + down * down).sqrt()
    expect (across * angle.cos() + down * angle.sin()) / length > 0.95
    expect 20.0 < (across * (x - x0) + down * (y - y0)) / length < length - 20.0

    // That's over half its width, so it's clear of the arrowhead of a hop back.
    expect (down * (x - x0) - across * (y - y0)) / length >= 9.0
  }
}

test "a hop is darker if she first took its trail the other way" {
  tab = open_tab("/")
  hop(tab, [16, 7, 10, 7, 10, 7, 16, 15, 21])
  for minute in 1..=9 {
    expect (tab.count(css(".back #hop-{minute}")) == 1) == [4, 6, 7, 8].has(minute)
  }
}

fn point_at(tab: BrowserTab, numbers: [Int]) {
  for number in numbers {
    (x, y) = center(tab, number)
    tab.point_at(css("#map"), x, y)
    tab.point_at(css("#map"), x + 5.0, y + 5.0)
  }
}

test "a drag traces a route until the button is let go, in a window of any shape" {
  tab = open_tab("/")
  tab.resize(each(1900, 500), 700)
  point_at(tab, [15])
  tab.pointer_down()
  point_at(tab, [16, 7, 11, 7])
  tab.point_at(css("#map"), 100.0, -20.0)
  tab.pointer_up()
  point_at(tab, [10])
  expect tally(tab) == ["4", "1/2"]
}

test "a drag along the route only moves the slider, until it turns off" {
  tab = open_tab("/")
  hop(tab, quickest[..5])
  tab.type("Time", "0")
  point_at(tab, [15])
  tab.pointer_down()
  point_at(tab, [16, 7])
  expect tally(tab)[0] == "2" and tab.count(css(".hop")) == 5 and tab.count(css(".sketched")) == 0
  point_at(tab, [10])
  expect tally(tab)[0] == "3" and tab.count(css(".hop")) == 3 and tab.count(css(".sketched")) == 5
}

test "the tent stands by the camp, and a press on it takes her there" {
  tab = open_tab("/")
  expect tab.bounding_box(css("#tent")).overlaps(tab.bounding_box(spot(15)))
  hop(tab, [7])
  tab.click(css("#tent"))
  expect tally(tab) == ["4", "1/2"] and tab.count(css(".carried")) == 1
}

test "a stone that shows 1 can still be hopped to, and one that shows 0 can't" {
  tab = open_tab("/")
  hop(tab, [7])
  expect tab.texts(spot(8, ".countdown")) == ["1"] and spots_with(tab, ".ring").has(8)
  hop(tab, [1, 0, 1])
  expect tab.texts(spot(2, ".countdown")) == ["0"] and spots_with(tab, ".ring") == []
  hop(tab, [2])
  expect message(tab)
    .ends_with("minute 9. It takes 8 units to cover it, and its channel carries 8.")
}

test "a right click doesn't move her" {
  tab = open_tab("/")
  tab.right_click(spot(21))
  expect tally(tab) == ["0", "0/2"]
}

test "a drag can start from her head" {
  tab = open_tab("/")
  (x, y) = center(tab, 15)
  tab.point_at(css("#map"), x, y - 38.0)
  tab.pointer_down()
  point_at(tab, [16])
  expect tally(tab) == ["1", "0/2"]
}

test "a drag can start from every part of her, whatever she stands on and either way up" {
  set_time_limit(120s)
  tab = open_tab("/")
  tab.set_reduced_motion(true)
  tab.resize(each(1280, 390), 800)
  (minutes, next) = each((1, 7), (2, 11), (3, 5))
  hop(tab, quickest[..minutes])
  parts = tab.bounding_boxes(css("#walker .jump > :not(.carried)"))
  expect not parts.is_empty()
  for part in parts {
    tab.point_at(css("main"), part.x + part.width / 2.0, part.y + 1.0)
    tab.pointer_down()
    expect tally(tab)[0] == "{minutes}"
    point_at(tab, [next])
    tab.pointer_up()
    expect tally(tab)[0] == "{minutes + 1}"
    tab.press("ctrl+z")
  }
}

test "a drag from a gate doesn't leave that gate's preview on the stones" {
  tab = open_tab("/")
  hop(tab, [7, 11])
  point_at(tab, [11])
  tab.pointer_down()
  point_at(tab, [5, 13])
  expect tally(tab)[0] == "5" and spots_with(tab, ".gain") == []
}

test "during a drag, the caption and the preview are those of the spot that's pointed at" {
  set_time_limit(120s)
  tab = open_tab("/")

  // These start from a stone, gravel and the gate. Stone 13 is under water until the gate is
  // flipped, and 14 afterward. The second ends on a gate that's too far away.
  path = each<List<Int>>([16, 7, 14, 12, 13], [15, 21, 19, 11], [11, 7, 14], [16, 7])
  if path[0] == 11 { hop(tab, [7]) }
  point_at(tab, path[..1])
  tab.pointer_down()
  point_at(tab, path[1..])
  while_dragging = explanation(tab)
  tab.pointer_up()
  point_at(tab, [0, path[path.size - 1]])
  expect while_dragging == explanation(tab)
}
