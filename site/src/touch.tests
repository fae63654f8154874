import test_tabs { BrowserTab, css, open_blank_tab, wait }
import ./first_ford { center, hop, spot, spots_with, tally }

with test_tabs

fn open_phone() -> BrowserTab {
  tab = open_blank_tab()
  tab.add_touch_screen()
  tab.resize(360, 640)
  tab.set_frame_rate(4)
  tab.visit("/")
  tab
}

fn land(tab: BrowserTab, number: Int) {
  tab.finger_down(css("#map"), center(tab, number).0, center(tab, number).1)
}

fn hold(tab: BrowserTab, number: Int) {
  land(tab, number)
  wait(1s)
}

// Each stone that shows what a flip would do, and what that is.
fn preview(tab: BrowserTab) -> Text {
  spots_with(tab, ".gain").map(number => "{number}:{tab.texts(spot(number, ".gain"))[0]}").join(" ")
}

const preview_at_2 = "13:+19 14:−19 18:+19 20:−8 21:−5"

test "a finger that's held on the gate previews it, and a tap then takes her there" {
  tab = open_phone()
  hop(tab, [16, 7])
  hold(tab, 11)
  expect tally(tab) == ["2", "1/2"] and preview(tab) == preview_at_2
  tab.finger_up()
  expect tally(tab) == ["2", "1/2"] and preview(tab) == preview_at_2
  tab.tap(spot(11, ".wheel"))
  expect tally(tab) == ["3", "1/2"] and preview(tab) == ""
}
