// The first survey, which most page tests play. Their answers were worked out by hand from this.
//
// The melt is 6 units and the minute, and the flood comes at minute 21. At first the gate sends its
// water left, over stones 13 and 18. Here the stream runs to the right, each spot has its number,
// and a stone's height is in brackets.
//
//     0                 5                   17
//       2(8)      6(4)     13(1)     18(1), marker
//            1       11, gate    12
//       4(6)      8(3)     14(1)     20(10)
//     3              7, marker              19
//                10(4)     16(4)     21(11)
//            9                15, camp
import json
import test_tabs { BrowserTab }

// The hops of the quickest trip, and that trip from camp as the browser saves it.
pub const quickest: List<Int> = [16, 7, 11, 5, 13, 12, 18, 12, 20, 19, 21, 15]
pub const quickest_as_saved = json.encode([15] + quickest)

// Where each hop of the saved route lands.
pub fn saved_hops(tab: BrowserTab) -> List<Int> {
  route = json.decode<List<Int>>(tab.stored(:local, "route/first-ford") else "[15]")
  expect route[0] == 15
  route[1..]
}
