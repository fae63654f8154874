import test_tabs { BrowserTab, css, open_blank_tab }
import ./first_ford { spot, tally }

with test_tabs

const advice = "Turn your phone upright for a larger map."

fn open_on(slug: Str, window: (Int, Int), is_touch: Bool = true) -> BrowserTab {
  tab = open_blank_tab()
  if is_touch { tab.add_touch_screen() }
  tab.resize(window.0, window.1)
  tab.set_frame_rate(4)
  tab.visit("/?map={slug}")
  tab
}

test "on a phone's side, Last Light asks for it to be turned upright, and can still be played" {
  set_time_limit(120s)
  tab = open_on("last-light", each((640, 360), (844, 390)))
  expect tab.is_visible(advice)
  tab.tap(spot(21, ".target"))
  expect tally(tab)[0] == "1" and tab.is_visible(advice)
  tab.resize(360, 640)
  expect not tab.is_visible(advice)
}

test "First Ford doesn't ask at 844 by 390, and with a mouse nor does Last Light" {
  set_time_limit(120s)
  (slug, window, is_touch) =
    each(("first-ford", (844, 390), true), ("last-light", (640, 360), false))
  expect not open_on(slug, window, is_touch: is_touch).is_visible(advice)
}
