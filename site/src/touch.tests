import test_tabs { BrowserTab, css, open_tab, wait }
import ./first_ford { quickest, saved_hops }
import ./helpers {
  center, choose, explanation, hop, land, message, open_game, phone, preview, slide, spot, tally,
  wait_after_dialog,
}

with test_tabs

fn hold(tab: BrowserTab, number: Int) {
  land(tab, number)
  wait(1s)
}

fn caption(tab: BrowserTab) -> Text { tab.texts(css(".caption")).join("") }

const preview_at_2 = "13:+19 14:−19 18:+19 20:−8 21:−5"

test "a finger that's held on the gate previews it, and a tap then takes her there" {
  tab = open_game("/", device: phone)
  hop(tab, [16, 7])
  hold(tab, 11)
  expect tally(tab) == ["2", "1/2"] and preview(tab) == preview_at_2
  tab.finger_up()
  expect tally(tab) == ["2", "1/2"] and preview(tab) == preview_at_2
  tab.tap(spot(11, ".wheel"))
  expect tally(tab) == ["3", "1/2"] and preview(tab) == ""
}

test "a held finger shows what a mouse does, on any spot at any minute, and changes nothing" {
  set_time_limit(180s)
  (handset, desk) = (open_game("/", device: phone), open_tab("/", browser: "desk"))
  (minute, here) = each(("0", 15), ("2", 7), ("9", 7))
  for tab in [handset, desk] {
    hop(tab, [16, 7])
    tab.type("Time", minute)
  }

  for number in 0..handset.count(css(".spot")) {
    if number == here { continue }
    desk.point_at(css("#map"), center(desk, number).0, center(desk, number).1)
    hold(handset, number)
    expect explanation(handset) == explanation(desk)
    handset.finger_up()
    expect explanation(handset) == explanation(desk) and message(handset) == message(desk)
    expect saved_hops(handset) == [16, 7] and handset.value("Time") == minute
  }

  handset.tap("Undo")
  expect saved_hops(handset) == [16]
}

test "a finger that's looking slides on to look at a stone, and lifts without a hop" {
  tab = open_game("/", device: phone)
  hop(tab, [16, 7])
  hold(tab, 11)
  slide(tab, 10)
  tab.finger_up()
  expect preview(tab) == "" and saved_hops(tab) == [16, 7]
  expect caption(tab) == "Stone, dry for 7 more minutes. The water is at 2, and covers it at 4."
  tab.tap("Undo")
  expect saved_hops(tab) == [16] and tally(tab)[0] == "1"
}

test "a look is at the slider's minute, and keeps the rest of the route" {
  tab = open_game("/", device: phone)
  hop(tab, [16, 7])
  tab.type("Time", "0")
  hold(tab, 16)
  tab.finger_up()
  expect caption(tab) == "Stone, dry for 9 more minutes. The water is at 1, and covers it at 4."
  expect tab.value("Time") == "0" and tab.count(css(".hop")) == 2
  tab.type("Time", "2")
  expect caption(tab) == "Stone, dry for 7 more minutes. The water is at 2, and covers it at 4."
}

test "a touch that begins on the surveyor is a drag, however long it rests" {
  tab = open_game("/", device: phone)
  tab.finger_down(css("#map"), center(tab, 15).0, center(tab, 15).1 - each(0.0, 42.0))
  wait(2s)
  slide(tab, 16)
  wait(2s)
  slide(tab, 7)
  expect saved_hops(tab) == [16, 7] and tally(tab)[0] == "2"
}

test "a finger that slides off a spot at once traces from that spot, even after a pause" {
  tab = open_game("/", device: phone)
  land(tab, 16)
  expect saved_hops(tab) == []
  if each(false, true) {
    tab.finger_move(css("#map"), center(tab, 16).0 - 45.0, center(tab, 16).1 - 20.0)
    expect saved_hops(tab) == [16]
    wait(1s)
  }

  slide(tab, 7)
  tab.finger_up()
  expect saved_hops(tab) == [16, 7] and tally(tab)[0] == "2"
}

test "a touch that's interrupted does nothing, then or later" {
  tab = open_game("/", device: phone)
  land(tab, 16)
  wait(200ms)
  tab.cancel_touch()
  wait(1s)
  expect saved_hops(tab) == [] and tally(tab)[0] == "0" and caption(tab) == ""
}

test "half a second parts a tap from a look, wherever on a spot the finger lands and wobbles" {
  set_time_limit(120s)
  tab = open_game("/", device: phone)
  hop(tab, [16, 7])

  // An earlier touch doesn't shorten this one's half second.
  land(tab, 10)
  wait(200ms)
  tab.cancel_touch()

  // The gate's deck reaches beyond the circle that every spot has.
  (x, y) = center(tab, 11)
  (from, to) = each((0.0, 30.0), (38.0, 43.0))
  (time, expected) =
    each<(Duration, (List<Int>, Str))>((450ms, ([16, 7, 11], "")), (550ms, ([16, 7], preview_at_2)))
  tab.finger_down(css("#map"), x + from, y)
  tab.finger_move(css("#map"), x + to, y)
  wait(time)
  expect saved_hops(tab) == [16, 7]
  tab.finger_up()
  expect saved_hops(tab) == expected.0 and preview(tab) == expected.1
}

test "a finger that's held on the tent is looking, even while she's in camp" {
  tab = open_game("/", device: phone)
  tab.type("Time", "5")
  tent = tab.bounding_box(css("#tent"))
  (x, y) = (tent.x + tent.width / 2.0, tent.y + tent.height / 2.0)
  tab.finger_down(css("main"), x, y)
  tab.finger_move(css("main"), x, y + 14.0)
  wait(1s)
  slide(tab, 16)
  tab.finger_up()
  expect saved_hops(tab) == [] and tab.value("Time") == "5" and caption(tab).starts_with("Stone")
}

type Ending = touch_on_land | touch_on_spot | hop | undo | other_map

test "what was shown stays until the map is touched, the route changes or another map opens" {
  set_time_limit(120s)
  tab = open_game("/", device: phone)
  hop(tab, [16, 7])
  hold(tab, 11)
  tab.finger_up()
  tab.tap("Hint")
  wait(5s)
  expect preview(tab) == preview_at_2 and caption(tab).starts_with("Sluice gate.")
  match Ending.all[each(0..Ending.all.size)] {
    :touch_on_land => tab.finger_down(css("#map"), 10.0, 150.0)
    :touch_on_spot => land(tab, 10)
    :hop => tab.press("q")
    :undo => tab.press("ctrl+z")
    :other_map => choose(tab, "Plover Flats")
  }

  expect explanation(tab) == []
}

test "a second finger changes nothing for one that's about to tap, or is looking" {
  set_time_limit(120s)
  tab = open_game("/", device: phone)
  hop(tab, [16, 7])
  (time, shown, ending) =
    each<(Duration, Str, List<Int>)>((100ms, "", [16, 7, 11]), (1s, preview_at_2, [16, 7]))
  land(tab, 11)
  wait(time)
  for (x, y) in [center(tab, 10), center(tab, 7), (10.0, 150.0)] {
    tab.finger_down(css("#map"), x, y, finger: 2)
    slide(tab, 16, finger: 2)
    tab.finger_up(finger: 2)
    expect preview(tab) == shown and saved_hops(tab) == [16, 7]
  }

  tab.finger_up()
  expect preview(tab) == shown and saved_hops(tab) == ending
}

test "a touch that outlasts its map neither hops nor looks on the next" {
  tab = open_game("/", device: phone)
  choose(tab, "Plover Flats")
  wait_after_dialog()
  land(tab, 16)
  tab.back()
  wait(each(100ms, 1s))
  tab.finger_up()
  expect tally(tab) == ["0", "0/2"] and caption(tab) == ""
}

test "the mouse and the keys take over from a finger's look, and a mouse still hops as it presses" {
  tab = open_tab("/")
  hold(tab, 11)
  tab.finger_up()
  if each(false, true) { tab.press("s") } else { tab.hover(spot(13)) }
  expect explanation(tab) == ["Stone, under water. The water is at 5, and covers it at 1."]
  tab.hover(spot(16))
  tab.pointer_down()
  expect saved_hops(tab) == [16]
}

test "a drag leaves no preview behind, whether it began on her, the tent or a stone" {
  tab = open_game("/", device: phone)
  start = tab.bounding_box(each(spot(15, ".target"), css("#tent"), spot(21, ".target")))
  tab.finger_down(css("main"), start.x + start.width / 2.0, start.y + start.height / 2.0)
  for (x, y) in [(10.0, 600.0), (420.0, 600.0), (420.0, center(tab, 11).1)] {
    tab.finger_move(css("#map"), x, y)
  }

  slide(tab, 11)
  expect preview(tab) != ""
  tab.finger_up()
  expect preview(tab) == ""
}

test "the tip beside the gate and the help both tell of holding, and the tip fits a phone" {
  tab = open_game("/", device: phone)
  hop(tab, [16, 7])
  expect tab.has_text(css("#tip"), "hold a finger")
  for (width, height) in [(844, 390), (768, 1024), (360, 640)] {
    tab.resize(width, height)
    (tip, room) = (tab.bounding_box(css("#tip")), tab.bounding_box(css(".news > p")))
    expect tip.y + tip.height <= room.y + room.height + 1.0
  }

  tab.tap("How to play")
  expect tab.has_text(css("dialog"), "hold a finger")
}

test "the caption that a finger leaves hides no stone, on a phone either way up" {
  set_time_limit(120s)
  tab = open_game("/", device: phone)
  (slug, gate) = each(("first-ford", 11), ("last-light", 2))
  tab.visit("/?map={slug}")
  hold(tab, gate)
  tab.finger_up()
  for (width, height) in [(360, 640), (640, 360), (844, 390)] {
    tab.resize(width, height)
    box = tab.bounding_box(css(".caption"))
    expect not tab.bounding_boxes(css(".rock, .gain")).any(other => other.overlaps(box))
  }
}

test "a finger traces a route, and an interrupted touch keeps what it traced" {
  tab = open_tab("/")
  tab.resize(390, 800)
  land(tab, 15)
  slide(tab, 7)
  tab.cancel_touch()
  expect tally(tab) == ["2", "1/2"]
  tab.tap(spot(11, ".wheel"))
  expect tally(tab) == ["3", "1/2"]
}

test "a second finger that lands on a stone doesn't take her there" {
  tab = open_tab("/")
  land(tab, 15)
  land(tab, 21, finger: 2)
  expect tally(tab) == ["0", "0/2"]
}

test "wherever a second finger comes and goes, the route is what the first one traces" {
  set_time_limit(120s)
  tab = open_tab("/")
  land(tab, 15)
  slide(tab, 16)
  for number in 0..tab.count(css(".spot")) {
    (x, y) = center(tab, number)
    tab.finger_down(css("#map"), x + 10.0, y, finger: 2)
    tab.finger_up(finger: 2)
    expect tally(tab) == ["1", "0/2"] and message(tab) == "2 markers still to fetch."
  }

  slide(tab, 7)
  expect tally(tab) == ["2", "1/2"]
}

test "a touch that outlasts its map doesn't shut out the next finger" {
  tab = open_tab("/")
  choose(tab, "Milkwater")
  wait_after_dialog()
  land(tab, 30)
  tab.back()
  tab.finger_move(css("footer"), 5.0, 5.0)
  tab.finger_up()
  expect tally(tab) == ["0", "0/2"]
  tab.tap(spot(16))
  expect tally(tab) == ["1", "0/2"]
}

test "a touch that the score interrupts doesn't shut out the next finger" {
  set_time_limit(120s)
  tab = open_tab("/")
  hop(tab, quickest[..quickest.size - 1])
  land(tab, 21)
  slide(tab, 15)
  wait(1s)
  tab.finger_up()
  tab.tap("Try again")
  wait_after_dialog()
  tab.tap(spot(16))
  expect tally(tab) == ["1", "0/2"]
}

test "a stray second finger doesn't move her" {
  tab = open_tab("/")
  land(tab, 15)
  (x, y) = center(tab, 16)
  tab.finger_down(css("#map"), x - 70.0, y + 50.0, finger: 2)
  slide(tab, 16, finger: 2)
  expect tally(tab) == ["0", "0/2"]
}
