import test_tabs { BrowserTab, css, wait }
import ./helpers { Device, choose, open_game, phone, spot, tally }

with test_tabs

const advice = "Turn your phone upright for a larger map."

test "on a phone's side, Last Light asks for it to be turned upright, and can still be played" {
  set_time_limit(120s)
  window = each((640, 360), (844, 390))
  tab = open_game("/?map=last-light", device: Device { window, is_touch: true })
  expect tab.is_visible(advice)
  tab.tap(spot(21, ".wheel"))
  expect tally(tab)[0] == "1" and tab.is_visible(advice)
  tab.resize(360, 640)
  expect not tab.is_visible(advice)
}

test "First Ford doesn't ask at 844 by 390, and with a mouse nor does Last Light" {
  set_time_limit(120s)
  (slug, window, is_touch) =
    each(("first-ford", (844, 390), true), ("last-light", (640, 360), false))
  expect not open_game("/?map={slug}", device: Device { window, is_touch }).is_visible(advice)
}

// A stone's number is 19 of the picture's units, and a spot's target is 68 across.
fn number_pixels(tab: BrowserTab) -> F64 {
  tab.bounding_box(spot(0, ".target")).width * 19.0 / 68.0
}

fn expect_advice_if_due(tab: BrowserTab, is_wide: Bool) {
  wait(1s)
  expect tab.is_visible(advice) == (is_wide and number_pixels(tab) < 8.0)
  if not tab.is_visible(advice) { return }
  box = tab.bounding_box(css("p", text: advice))
  others = tab.bounding_boxes(css("#map, button, input, #message, #map-title"))
  expect box.x >= 0.0 and box.y >= 0.0 and not others.any(other => other.overlaps(box))
  expect not tab.overflows_horizontally(css("html, header, header p"))
}

// They're phones and tablets either way up, a square, and both sides of the header's two layouts.
const windows: List<(Int, Int)> = [
  (480, 320), (568, 320), (640, 360), (360, 640), (760, 340), (761, 340), (844, 390), (844, 405),
  (844, 420), (932, 430), (500, 500), (501, 500), (320, 480), (360, 320), (1024, 768),
]

test "any map asks just when its numbers are too small on a wide touch screen, and hides nothing" {
  set_time_limit(180s)
  slug = each("first-ford", "milkwater", "last-light", "4294967295-turned")
  tab = open_game("/?map={slug}", device: Device { window: windows[0], is_touch: true })
  desk = open_game("/?map={slug}", device: Device { window: windows[0] }, browser: "desk")
  for (width, height) in windows {
    for page in [tab, desk] { page.resize(width, height) }
    expect_advice_if_due(tab, width > height)
    expect not desk.is_visible(advice)
  }
}

test "the advice follows the map that's open, and takes no room from it" {
  set_time_limit(120s)
  window = each((844, 390), (720, 420))
  tab = open_game("/?map=first-ford", device: Device { window, is_touch: true })
  room = tab.bounding_box(css("#map"))
  choose(tab, "Last Light")
  expect tab.is_visible(advice) and tab.bounding_box(css("#map")) == room
  tab.back()
  expect not tab.is_visible(advice)
}
