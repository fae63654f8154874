// What the page tests share, on any map: opening it, the player's steps, and what it shows.
import test_tabs { BrowserTab, css, open_blank_tab, wait }

// `is_still` turns off the page's animations, so that nothing is measured on its way.
pub data Device { window: (Int, Int)? = none, is_touch: Bool = false, is_still: Bool = false }

pub const phone = Device { window: (360, 640), is_touch: true }

// Like `open_tab`, but on any device, and with these texts already saved. The route and the pencil
// line are those of the address's map, or First Ford's if it names none.
pub fn open_game(
  address: Str,
  device: Device = Device {},
  route: Str? = none,
  pencil: Str? = none,
  logbook: Str? = none,
  browser: Str = "tab",
) -> BrowserTab {
  tab = open_blank_tab(browser: browser)
  if device.is_touch { tab.add_touch_screen() }
  if device.window is some((width, height)) { tab.resize(width, height) }
  if device.is_still { tab.set_reduced_motion(true) }

  // Every frame has to run, so waits are quicker with few.
  tab.set_frame_rate(4)
  slug = address.strip_prefix("/?map=") else "first-ford"
  if route is not none { tab.store(:local, "route/{slug}", route) }
  if pencil is not none { tab.store(:local, "pencil/{slug}", pencil) }
  if logbook is not none { tab.store(:local, "logbook", logbook) }
  tab.visit(address)
  tab
}

pub fn spot(number: Int, part: Str = "") -> Text { css("#spot-{number} {part}") }

// This uses the keyboard, since a press of the pointer needs Chromium, which is far slower.
pub fn hop(tab: BrowserTab, numbers: [Int]) {
  for number in numbers { tab.press_in(spot(number), "enter") }
}

// Hops, and then waits for the score.
pub fn finish(tab: BrowserTab, numbers: [Int]) {
  hop(tab, numbers)
  wait(1s)
}

// Opens a map from the list.
pub fn choose(tab: BrowserTab, name: Str) {
  tab.click("Maps")
  tab.click(css(".cards a", showing: name))
}

// The map ignores presses for a moment after one in a dialog.
pub fn wait_after_dialog() { wait(500ms) }

// These put a finger on a spot, and slide it to another.
pub fn land(tab: BrowserTab, number: Int, finger: Int = 1) {
  (x, y) = center(tab, number)
  tab.finger_down(css("#map"), x, y, finger: finger)
}

pub fn slide(tab: BrowserTab, number: Int, finger: Int = 1) {
  (x, y) = center(tab, number)
  tab.finger_move(css("#map"), x, y, finger: finger)
}

// Where a spot is drawn. Its transform is "translate(X Y)".
pub fn center(tab: BrowserTab, number: Int) -> (F64, F64) {
  transform = tab.attribute(spot(number), "transform") else panic("a spot has no transform")
  numbers = transform
    .replace("translate(", "")
    .replace(")", "")
    .split(' ')
    .list()
    .filter_map(word => word.to_float())
  (numbers[0], numbers[1])
}

pub fn title(tab: BrowserTab) -> Text { tab.texts(css("#map-title"))[0] }
pub fn message(tab: BrowserTab) -> Text { tab.texts(css("#message"))[0] }

// The minute that's showing, and the markers that she has by then.
pub fn tally(tab: BrowserTab) -> List<Text> { tab.texts(css(".tally dd"))[..2] }

// The numbers of the spots that are drawn with this part.
pub fn spots_with(tab: BrowserTab, part: Str) -> List<Int> {
  List
    .filled_by(tab.count(css(".spot")), number => number)
    .filter(number => tab.count(spot(number, part)) > 0)
}

// Each stone that shows a number, and that number.
pub fn countdowns(tab: BrowserTab) -> Text { labels(tab, ".countdown") }

// Each stone that shows what a flip would do, and what that is.
pub fn preview(tab: BrowserTab) -> Text { labels(tab, ".gain") }

fn labels(tab: BrowserTab, part: Str) -> Text {
  spots_with(tab, part).map(number => "{number}:{tab.texts(spot(number, part))[0]}").join(" ")
}

// All that pointing at a spot shows.
pub fn explanation(tab: BrowserTab) -> List<Text> { tab.texts(css(".caption, .gain")) }

// The units in each running channel, from the glacier down.
pub fn units(tab: BrowserTab) -> Text { tab.texts(css("#map .units")).join(" ") }

// How wide these stretches of water are drawn, counting from 1 at the glacier.
pub fn water_widths(tab: BrowserTab, stretches: [Int]) -> Text {
  stretches
    .map(
      nth => tab.attribute(css(".water path:nth-child({nth})"), "stroke-width")
        else panic("it has no width")
    )
    .join(" ")
}

// Whether a part of a gate points to the stream's left, which is up in a wide window.
pub fn points_left(tab: BrowserTab, gate: Int, part: Str) -> Bool {
  (tab.attribute(spot(gate, part), "style") else panic("it isn't rotated")).contains("-")
}

// The spots that the route's hops are drawn to, and the same for the pencil line.
pub fn traced_route(tab: BrowserTab) -> List<Int> { hop_ends(tab, ".hop", "hop") }
pub fn pencil_line(tab: BrowserTab) -> List<Int> { hop_ends(tab, ".sketched", "pencil") }

fn hop_ends(tab: BrowserTab, hops: Str, id: Str) -> List<Int> {
  if tab.count(css(hops)) == 0 { return [] }
  centers = List.filled_by(tab.count(css(".spot")), number => center(tab, number))
  List.filled_by(tab.count(css(hops)), at => {
    path = tab.attribute(css("#{id}-{at + 1}"), "d") else panic("a hop has no path")
    end = centers.find_where(((x, y)) => path.ends_with(" {x.to_fixed(1)} {y.to_fixed(1)}"))
    end else panic("a hop ends at no spot")
  })
}
