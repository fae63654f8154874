// The second survey, where one gate feeds another. The answers were worked out by hand from this.
//
// The melt is 6 units and the minute, and the flood comes at minute 27. At first both gates send
// their water right, which is down in this sketch. The lower gate always gets the water that passes
// stones 2 and 6, and once the upper gate is flipped, it gets the rest of the stream too.
//
//     0                    5                      18
//       2(7)        6(8)       14(20)      19(22)
//             1           12, lower    13
//       4(11)      10(4)       15(15)      21(1)
//     3       8, upper     9                      20
//                  11(1)       17(1)       22(1)
//             7, camp                  16
import test_tabs { BrowserTab, css, open_tab }
import ./first_ford { countdowns, hop, message, spot, spots_with, units }

with test_tabs

const upper = 8
const lower = 12

// She flips the upper gate at minute 1, the lower at 5, and the upper again at 9.
const route: List<Int> = [upper, 1, 6, 5, lower, 5, 6, 1, upper]

// Gets to that minute either by hopping, or by sliding back from the route's end.
fn open_at(minute: Size, slides_back: Bool) -> BrowserTab {
  tab = open_tab("/?map=plover-flats")
  hop(tab, if slides_back { route[..] } else { route[..minute] })
  if slides_back { tab.type("Time", "{minute}") }
  tab
}

// Points at a gate, and returns each stone that gets a tag, and what the tag says.
fn preview(tab: BrowserTab, gate: Int) -> Text {
  tab.hover(spot(gate))
  spots_with(tab, ".gain").map(number => "{number}:{tab.texts(spot(number, ".gain"))[0]}").join(" ")
}

fn gates_pointing_left(tab: BrowserTab) -> List<Int> {
  [upper, lower].filter(
    gate => (tab.attribute(spot(gate, ".wheel"), "style") else panic("it isn't turned")).contains(
      "-"
    )
  )
}

// How wide the gates' branches are drawn: the upper's left and right, and then the lower's.
fn branch_widths(tab: BrowserTab) -> Text {
  [5, 6, 7, 8]
    .filter_map(nth => tab.attribute(css(".water path:nth-child({nth})"), "stroke-width"))
    .join(" ")
}

test "with neither gate flipped, the upper one's preview reaches past the lower" {
  tab = open_at(0, each(false, true))
  expect units(tab) == "6 3 3 3 3 3 3 3 3" and branch_widths(tab) == "0.0 17.9 0.0 17.9"
  expect spots_with(tab, ".sunk") == [11, 17, 21, 22] and countdowns(tab) == "2:6 4:15 6:8 15:22"
  expect gates_pointing_left(tab) == []
  expect preview(tab, upper) == "10:−25 11:+27 15:−14 17:+27"
    and spots_with(tab, ".loss") == [10, 15]
  expect preview(tab, lower) == "15:+4"
}

test "once the upper gate feeds it the whole stream, the lower one can drain two more stones" {
  tab = open_at(3, each(false, true))
  expect units(tab) == "9 5 4 5 4 9 5 4" and branch_widths(tab) == "20.0 0.0 0.0 28.0"
  expect spots_with(tab, ".sunk") == [10, 21, 22] and countdowns(tab) == "2:3 4:12 6:5 15:5"
  expect gates_pointing_left(tab) == [upper]
  expect preview(tab, upper) == "10:+24 11:−24 15:+14 17:−24"
  expect preview(tab, lower) == "14:−13 15:+18 19:−11 21:+24 22:+24"
}

test "with both gates flipped, the whole stream runs down the left bank" {
  tab = open_at(5, each(false, true))
  expect units(tab) == "11 6 5 6 5 11 11" and branch_widths(tab) == "21.9 0.0 30.5 0.0"
  expect spots_with(tab, ".sunk") == [10] and countdowns(tab) == "2:1 4:10 6:3 14:8 19:10"
  expect gates_pointing_left(tab) == [upper, lower]
  expect preview(tab, upper) == "10:+22 11:−22 14:+13 17:−22 19:+11 21:−22 22:−22"
}

test "flipping the upper gate back leaves the lower one flipped, with half the stream" {
  tab = open_at(5, false)
  expect message(tab) == "The gate swings over. 3 stones gain time, and 2 lose it."
  hop(tab, route[5..])
  expect message(tab) == "The gate swings over. 3 stones gain time, and 4 lose it."
  expect units(tab) == "15 8 7 8 7 8 7 8 4 3" and branch_widths(tab) == "0.0 25.2 26.6 0.0"
  expect spots_with(tab, ".sunk") == [2, 6, 11, 17, 21, 22] and countdowns(tab) == "4:6"
  expect gates_pointing_left(tab) == [lower]
}

test "a forecast runs the water through both gates as she left them" {
  tab = open_at(5, false)
  tab.type("Time", "14")
  expect units(tab) == "20 10 10 10 10 20 20"
  expect spots_with(tab, ".sunk") == [2, 6, 10, 14] and countdowns(tab) == "4:1 19:1"
  expect preview(tab, upper) == "10:+13 11:−13 14:+13 17:−13 19:+11 21:−13 22:−13"
}
