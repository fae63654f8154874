// The second survey, where one gate feeds another. The answers were worked out by hand from this.
//
// The melt is 6 units and the minute, and the flood comes at minute 27. At first both gates send
// their water right, which is down in this sketch. The lower gate always gets the water that passes
// stones 2 and 6, and once the upper gate is flipped, it gets the rest of the stream too.
//
//     0                    5                      18
//       2(7)        6(8)       14(20)      19(22)
//             1           12, lower    13
//       4(11)      10(4)       15(15)      21(1)
//     3       8, upper     9                      20
//                  11(1)       17(1)       22(1)
//             7, camp                  16
import test_tabs { BrowserTab, open_tab }
import ./helpers {
  countdowns, hop, message, points_left, preview, spot, spots_with, units, water_widths,
}

with test_tabs

const upper = 8
const lower = 12

// She flips the upper gate at minute 1, the lower at 5, and the upper again at 9.
const route: List<Int> = [upper, 1, 6, 5, lower, 5, 6, 1, upper]

// Gets to that minute either by hopping, or by sliding back from the route's end.
fn open_at(minute: Size, slides_back: Bool) -> BrowserTab {
  tab = open_tab("/?map=plover-flats")
  hop(tab, if slides_back { route[..] } else { route[..minute] })
  if slides_back { tab.type("Time", "{minute}") }
  tab
}

fn preview_of(tab: BrowserTab, gate: Int) -> Text {
  tab.hover(spot(gate))
  preview(tab)
}

fn gates_pointing_left(tab: BrowserTab) -> List<Int> {
  [upper, lower].filter(gate => points_left(tab, gate, ".wheel"))
}

// The gates' stretches of water: the upper's left and right, and then the lower's.
const branches: List<Int> = [5, 6, 7, 8]

test "with neither gate flipped, the upper one's preview reaches past the lower" {
  tab = open_at(0, each(false, true))
  expect units(tab) == "6 3 3 3 3 3 3 3 3" and water_widths(tab, branches) == "0.0 17.9 0.0 17.9"
  expect spots_with(tab, ".sunk") == [11, 17, 21, 22] and countdowns(tab) == "2:6 4:15 6:8 15:22"
  expect gates_pointing_left(tab) == []
  expect preview_of(tab, upper) == "10:−25 11:+27 15:−14 17:+27"
    and spots_with(tab, ".loss") == [10, 15]
  expect preview_of(tab, lower) == "15:+4"
}

test "once the upper gate feeds it the whole stream, the lower one can drain two more stones" {
  tab = open_at(3, each(false, true))
  expect units(tab) == "9 5 4 5 4 9 5 4" and water_widths(tab, branches) == "20.0 0.0 0.0 28.0"
  expect spots_with(tab, ".sunk") == [10, 21, 22] and countdowns(tab) == "2:3 4:12 6:5 15:5"
  expect gates_pointing_left(tab) == [upper]
  expect preview_of(tab, upper) == "10:+24 11:−24 15:+14 17:−24"
  expect preview_of(tab, lower) == "14:−13 15:+18 19:−11 21:+24 22:+24"
}

test "with both gates flipped, the whole stream runs down the left bank" {
  tab = open_at(5, each(false, true))
  expect units(tab) == "11 6 5 6 5 11 11" and water_widths(tab, branches) == "21.9 0.0 30.5 0.0"
  expect spots_with(tab, ".sunk") == [10] and countdowns(tab) == "2:1 4:10 6:3 14:8 19:10"
  expect gates_pointing_left(tab) == [upper, lower]
  expect preview_of(tab, upper) == "10:+22 11:−22 14:+13 17:−22 19:+11 21:−22 22:−22"
}

test "flipping the upper gate back leaves the lower one flipped, with half the stream" {
  tab = open_at(5, false)
  expect message(tab) == "The gate swings over. 3 stones gain time, and 2 lose it."
  hop(tab, route[5..])
  expect message(tab) == "The gate swings over. 3 stones gain time, and 4 lose it."
  expect units(tab) == "15 8 7 8 7 8 7 8 4 3" and water_widths(tab, branches) == "0.0 25.2 26.6 0.0"
  expect spots_with(tab, ".sunk") == [2, 6, 11, 17, 21, 22] and countdowns(tab) == "4:6"
  expect gates_pointing_left(tab) == [lower]
}

test "a forecast runs the water through both gates as she left them" {
  tab = open_at(5, false)
  tab.type("Time", "14")
  expect units(tab) == "20 10 10 10 10 20 20"
  expect spots_with(tab, ".sunk") == [2, 6, 10, 14] and countdowns(tab) == "4:1 19:1"
  expect preview_of(tab, upper) == "10:+13 11:−13 14:+13 17:−13 19:+11 21:−13 22:−13"
}
