import test_tabs { BrowserTab, css, open_tab, wait }
import ./first_ford { quickest, quickest_as_saved }
import ./helpers {
  explanation, finish, hop, land, message, open_game, pencil_line, phone, slide, spot, tally,
  traced_route, wait_after_dialog,
}

with test_tabs

fn middle(tab: BrowserTab, target: Str) -> (F64, F64) {
  box = tab.bounding_box(target)
  (box.x + box.width / 2.0, box.y + box.height / 2.0)
}

fn double_tap(tab: BrowserTab, target: Str) {
  (x, y) = middle(tab, target)
  tab.tap(target)
  wait(150ms)
  tab.finger_down(css("main"), x, y)
  tab.finger_up()
}

test "a double tap on Watch the trip plays it to the end, and leaves the route alone" {
  set_time_limit(120s)
  tab = open_game("/?map=first-ford", device: phone)
  finish(tab, quickest)
  double_tap(tab, "Watch the trip")
  wait(6s)
  expect tally(tab) == ["12", "2/2"] and traced_route(tab) == quickest and pencil_line(tab) == []
}

test "a double tap on Try again leaves her in camp, and a later tap hops" {
  set_time_limit(120s)
  tab = open_game("/?map=first-ford", device: phone)
  finish(tab, quickest)
  double_tap(tab, "Try again")
  expect traced_route(tab) == [] and message(tab).starts_with("Fetch the 2 pink markers")
  wait(600ms)
  tab.tap(spot(16))
  expect traced_route(tab) == [16]
}

type Pointer = finger | mouse

// The place is in the window's pixels, and `within` is whatever can be pressed at the moment.
fn Pointer.press(self, tab: BrowserTab, within: Str, place: (F64, F64)) {
  box = tab.bounding_box(css(within))
  (x, y) = (place.0 - box.x, place.1 - box.y)
  match self {
    :finger => {
      tab.finger_down(css(within), x, y)
      tab.finger_up()
    }
    :mouse => {
      tab.point_at(css(within), x, y)
      tab.pointer_down()
      tab.pointer_up()
    }
  }
}

// It leaves out what the mouse shows just by pointing.
fn state(tab: BrowserTab) -> (List<Text>, List<Int>, List<Int>, Int) {
  (tab.texts(css("footer")), traced_route(tab), pencil_line(tab), tab.count(css("dialog")))
}

test "a spot or a button behind a dialog ignores a double press's second half, but no later one" {
  set_time_limit(180s)
  pointer = Pointer.all[each(0..Pointer.all.size)]
  tab = open_tab("/")
  tab.set_frame_rate(4)

  // This leaves room beside and below the help.
  tab.resize(1280, 1200)
  hop(tab, quickest[..4])
  tab.type("Time", "2")
  hop(tab, [16])
  for target in [spot(0, ".target"), "Rejoin", "Undo", "Start over", "Play"] {
    (place, before) = (middle(tab, target), state(tab))
    tab.click("How to play")
    match pointer {
      :finger => {
        pointer.press(tab, "dialog", place)
        wait(150ms)
        pointer.press(tab, "main", (place.0 + 6.0, place.1 - 6.0))
      }
      :mouse => {
        box = tab.bounding_box(css("dialog"))
        tab.point_at(css("dialog"), place.0 - box.x, place.1 - box.y)
        tab.double_click(css("dialog"))
        wait(150ms)
      }
    }

    expect state(tab) == before
    wait(350ms)
    pointer.press(tab, "main", place)
    expect state(tab) != before
  }
}

test "whichever press closes a dialog, the whole map ignores presses for half a second" {
  set_time_limit(180s)
  (opener, closer) = each(
    ("Score", "Close"),
    ("Score", "Watch the trip"),
    ("Score", "Try again"),
    ("Score", "Next map"),
    ("Maps", "Close"),
    ("Maps", css(".cards a", showing: "Plover Flats")),
    ("How to play", "Close"),
  )
  tab = open_game("/?map=first-ford", device: phone)
  tab.store(:local, "route/first-ford", quickest_as_saved)
  tab.tap(opener)
  tab.tap(closer)
  before = state(tab)
  wait(150ms)
  for target in [spot(16, ".target"), spot(11, ".target"), css("#tent")] {
    for pointer in Pointer.all {
      pointer.press(tab, "main", middle(tab, target))
      expect state(tab) == before
    }
  }
}

test "a second tap that stays down neither looks nor drags, even after the half second" {
  set_time_limit(120s)
  tab = open_game("/?map=first-ford", device: phone)
  tab.tap("Maps")
  tab.tap("Close")
  wait(150ms)
  first = each(15, 11)
  land(tab, first)
  wait(1s)
  slide(tab, 16)
  tab.finger_up()
  expect traced_route(tab) == [] and explanation(tab) == []
}

test "a key that's pressed twice or held in a dialog doesn't hop to the spot that gets the focus" {
  (key, is_held) = each(("enter", false), ("space", false), ("enter", true))
  tab = open_tab("/")

  // She stops in camp, and the focus stays on stone 16.
  finish(tab, quickest[..11] + [16])
  tab.focus("Try again")
  if is_held {
    tab.key_down(key)
    wait(700ms)
    tab.key_repeat(key)
    tab.key_up(key)
  } else {
    tab.press(key)
    wait(150ms)
    tab.press(key)
  }

  expect tab.is_focused(spot(16)) and tally(tab)[0] == "0"
  wait(350ms)
  tab.press(key)
  expect traced_route(tab) == [16]
}

test "what can't be a double press counts at once: a key, a far button, or a tap after Escape" {
  set_time_limit(120s)
  tab = open_game("/?map=first-ford", device: phone)
  for label in ["Maps", "Close"] { tab.tap(label) }
  hop(tab, [16, 7])
  tab.tap("Undo")
  expect traced_route(tab) == [16]
  wait_after_dialog()
  tab.tap("Maps")
  tab.press("escape")
  tab.tap(spot(7))
  expect traced_route(tab) == [16, 7]
}
