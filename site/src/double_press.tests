import test_tabs { BrowserTab, css, open_blank_tab, wait }
import ./first_ford { finish, message, pencil_line, quickest, spot, tally, traced_route }

with test_tabs

fn open_phone() -> BrowserTab {
  tab = open_blank_tab()
  tab.add_touch_screen()
  tab.resize(360, 640)
  tab.set_frame_rate(4)
  tab.visit("/?map=first-ford")
  tab
}

fn middle(tab: BrowserTab, target: Str) -> (F64, F64) {
  box = tab.bounding_box(target)
  (box.x + box.width / 2.0, box.y + box.height / 2.0)
}

fn double_tap(tab: BrowserTab, target: Str) {
  (x, y) = middle(tab, target)
  tab.tap(target)
  wait(150ms)
  tab.finger_down(css("main"), x, y)
  tab.finger_up()
}

test "a double tap on Watch the trip plays it to the end, and leaves the route alone" {
  set_time_limit(120s)
  tab = open_phone()
  finish(tab, quickest)
  double_tap(tab, "Watch the trip")
  wait(6s)
  expect tally(tab) == ["12", "2/2"] and traced_route(tab) == quickest and pencil_line(tab) == []
}

test "a double tap on Try again leaves her in camp, and a later tap hops" {
  set_time_limit(120s)
  tab = open_phone()
  finish(tab, quickest)
  double_tap(tab, "Try again")
  expect traced_route(tab) == [] and message(tab).starts_with("Fetch the 2 pink markers")
  wait(600ms)
  tab.tap(spot(16))
  expect traced_route(tab) == [16]
}
