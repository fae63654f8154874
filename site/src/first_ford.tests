// The first survey, which most page tests play. Their answers were worked out by hand from this.
//
// The melt is 6 units and the minute, and the flood comes at minute 21. At first the gate sends its
// water left, over stones 13 and 18. Here the stream runs to the right, each spot has its number,
// and a stone's height is in brackets.
//
//     0                 5                   17
//       2(8)      6(4)     13(1)     18(1), marker
//            1       11, gate    12
//       4(6)      8(3)     14(1)     20(10)
//     3              7, marker              19
//                10(4)     16(4)     21(11)
//            9                15, camp
import test_tabs { BrowserTab, css, wait }

pub const quickest: List<Int> = [16, 7, 11, 5, 13, 12, 18, 12, 20, 19, 21, 15]

pub fn spot(number: Int, part: Str = "") -> Text { css("#spot-{number} {part}") }

// The numbers of the spots that are drawn with this part.
pub fn spots_with(tab: BrowserTab, part: Str) -> List<Int> {
  List
    .filled_by(tab.count(css(".spot")), number => number)
    .filter(number => tab.count(spot(number, part)) > 0)
}

// The units in each running channel, from the glacier down.
pub fn units(tab: BrowserTab) -> Text { tab.texts(css("#map .units")).join(" ") }

// Each stone that shows a number, and that number.
pub fn countdowns(tab: BrowserTab) -> Text {
  spots_with(tab, ".countdown")
    .map(number => "{number}:{tab.texts(spot(number, ".countdown"))[0]}")
    .join(" ")
}

// This uses the keyboard, since a press of the pointer needs Chromium, which is far slower.
pub fn hop(tab: BrowserTab, numbers: [Int]) {
  for number in numbers { tab.press_in(spot(number), "enter") }
}

// Hops, and then waits for the score.
pub fn finish(tab: BrowserTab, numbers: [Int]) {
  hop(tab, numbers)
  wait(1s)
}

// Opens a map from the list.
pub fn choose(tab: BrowserTab, name: Str) {
  tab.click("Maps")
  tab.click(css(".cards a", showing: name))
}

pub fn title(tab: BrowserTab) -> Text { tab.texts(css("#map-title"))[0] }
pub fn message(tab: BrowserTab) -> Text { tab.texts(css("#message"))[0] }

// The minute that's showing, and the markers that she has by then.
pub fn tally(tab: BrowserTab) -> List<Text> { tab.texts(css(".tally dd"))[..2] }

// Where a spot is drawn. Its transform is "translate(X Y)".
pub fn center(tab: BrowserTab, number: Int) -> (F64, F64) {
  transform = tab.attribute(spot(number), "transform") else panic("a spot has no transform")
  numbers = transform
    .replace("translate(", "")
    .replace(")", "")
    .split(' ')
    .list()
    .filter_map(word => word.to_float())
  (numbers[0], numbers[1])
}

// The spots that the route's hops are drawn to, and the same for the pencil line.
pub fn traced_route(tab: BrowserTab) -> List<Int> { hop_ends(tab, ".hop", "hop") }
pub fn pencil_line(tab: BrowserTab) -> List<Int> { hop_ends(tab, ".sketched", "pencil") }

fn hop_ends(tab: BrowserTab, hops: Str, id: Str) -> List<Int> {
  if tab.count(css(hops)) == 0 { return [] }
  centers = List.filled_by(tab.count(css(".spot")), number => center(tab, number))
  List.filled_by(tab.count(css(hops)), at => {
    path = tab.attribute(css("#{id}-{at + 1}"), "d") else panic("a hop has no path")
    end = centers.find_where(((x, y)) => path.ends_with(" {x.to_fixed(1)} {y.to_fixed(1)}"))
    end else panic("a hop ends at no spot")
  })
}
