import json
import test_tabs { BrowserTab, css, open_blank_tab, open_tab, role, wait }
import ./first_ford { quickest }
import ./helpers { center, choose, finish, hop, land, message, slide, spot, tally }

with test_tabs

test "the quickest trip earns three stars" {
  tab = open_tab("/")
  finish(tab, quickest)
  expect tab.is_visible("Home in 12 minutes") and tab.count(css(".award .earned")) == 3
  expect tab.is_visible("That’s par. No trip across this stream is quicker.")
  expect tab.count(css("#repair")) == 0
}

test "a slower trip earns fewer, and doesn't replace the best time" {
  tab = open_tab("/")
  finish(tab, quickest)
  tab.click("Try again")
  finish(tab, [21, 15] + quickest)
  expect tab.is_visible("Home in 14 minutes") and tab.count(css(".award .earned")) == 2
  expect tab.texts(css("#verdict"))
    == ["Dry boots and every marker, but it can be done in 12. Your best is 12."]
  expect tab.has_text(css("#repair"), "You can repair this trip: move the slider back")
}

test "coming back with a marker missing isn't a finish" {
  tab = open_tab("/")
  finish(tab, [7, 15])
  expect tab.count(role(:dialog)) == 0 and message(tab) == "1 marker still to fetch."
}

test "a last hop that's undone at once shows no score" {
  tab = open_tab("/")
  hop(tab, quickest)
  tab.click("Undo")
  wait(2s)
  expect tab.count(role(:dialog)) == 0
    and message(tab) == "That’s every marker. Now get back to the tent."
}

test "the trip can be watched from the start, and its score opened again" {
  tab = open_tab("/")
  finish(tab, quickest)
  tab.click("Watch the trip")
  expect tally(tab) == ["0", "0/2"]
  wait(8s)
  expect tally(tab) == ["12", "2/2"]
  tab.click("Score")
  expect tab.is_visible("Home in 12 minutes")
}

test "Close does what Escape does, and the focus still starts at Next map" {
  (tab, escaped) = (open_tab("/"), open_tab("/", browser: "other"))
  for page in [tab, escaped] { finish(page, [21, 15] + quickest) }
  expect tab.is_focused("Next map")
  tab.click("Close")
  escaped.press("escape")
  expect tab.count(role(:dialog)) == 0 and tab.screen() == escaped.screen()
  expect tally(tab) == ["14", "2/2"] and tab.count(css(".hop")) == 14

  // The keys work again, and so does the slider.
  tab.press("ctrl+z")
  expect tally(tab) == ["13", "2/2"]
  tab.type("Time", "3")
  expect message(tab).starts_with("Looking back at minute 3.")
}

test "a drag that the score interrupts doesn't go on afterward" {
  set_time_limit(120s)
  tab = open_tab("/")
  hop(tab, quickest[..quickest.size - 1])
  tab.point_at(css("#map"), center(tab, 15).0, center(tab, 15).1)
  tab.pointer_down()
  wait(1s)
  tab.pointer_up()
  tab.click("Try again")
  tab.point_at(css("#map"), center(tab, 16).0, center(tab, 16).1)
  expect tally(tab) == ["0", "0/2"]
}

test "a press just beyond the camp stops her there, if that finishes the trip" {
  tab = open_tab("/")
  finish(tab, quickest[..quickest.size - 1] + [16])
  expect tab.is_visible("Home in 12 minutes")
}

test "the score doesn't open over Maps, and the finish still counts" {
  tab = open_tab("/")
  hop(tab, quickest)
  tab.click("Maps")
  wait(2s)
  expect tab.count(css("dialog")) == 1 and tab.name_of(css("dialog")) == "Choose a map"
  expect tab.texts(css(".cards a"))[0] == "1. First Ford 1 gate, 2 markers 12 min"
  expect tab.count(css(".cards .earned")) == 3
  tab.click("Close")
  wait(2s)
  expect tab.count(css("dialog")) == 0
  tab.click("Score")
  expect tab.is_visible("Home in 12 minutes")
}

// What a player can do between her last hop and the score.
type Meanwhile =
  | nothing
  | refused_hop
  | press_on_her
  | open(button: Str)
  | open_and_close(button: Str)
  | play
  | play_and_pause
  | slide(minute: Str)
  | slide_and_return
  | key(Str)
  | back_to_a_finished_map

fn Meanwhile.perform(self, tab: BrowserTab) {
  match self {
    :nothing => {}
    :refused_hop => hop(tab, [16])
    :press_on_her => hop(tab, [15])
    :open(button) => tab.click(button)
    :open_and_close(button) => for label in [button, "Close"] { tab.click(label) }
    :play => tab.click("Play")
    :play_and_pause => for label in ["Play", "Pause"] { tab.click(label) }
    :slide(minute) => tab.type("Time", minute)
    :slide_and_return => for minute in ["3", "12"] { tab.type("Time", minute) }
    :key(key) => tab.press(key)
    :back_to_a_finished_map => tab.back()
  }
}

fn dialogs(tab: BrowserTab) -> List<Text> {
  ["Your score", "Choose a map", "How to play"]
    .filter(name => tab.count(css("dialog[aria-label='{name}']")) > 0)
    .map(name => Text(name))
}

test "the score opens by itself just when the player has turned to nothing else" {
  set_time_limit(180s)
  (meanwhile, left_open) = each<(Meanwhile, List<Text>)>(
    (:nothing, ["Your score"]),
    (:refused_hop, ["Your score"]),
    (:press_on_her, ["Your score"]),
    (:open("Score"), ["Your score"]),
    (:open("Maps"), ["Choose a map"]),
    (:open("How to play"), ["How to play"]),
    (:open_and_close("Score"), []),
    (:open_and_close("Maps"), []),
    (:open_and_close("How to play"), []),
    (:play, []),
    (:play_and_pause, []),
    (:slide("3"), []),
    (:slide("15"), []),
    (:slide_and_return, []),
    (:key("p"), []),
    (:key("left"), []),
    (:key("right"), []),
    (:back_to_a_finished_map, []),
  )
  tab = open_blank_tab()
  tab.store(:local, "route/first-ford", json.encode([15] + quickest[..11]))
  tab.store(:local, "route/first-ford-turned", "[15,16,7,16,15,21,19,20,12,18,12,20,19,21,15]")
  tab.visit("/?map=first-ford-turned")
  choose(tab, "First Ford")
  hop(tab, [15])
  wait(300ms)
  meanwhile.perform(tab)
  wait(2s)
  expect dialogs(tab) == left_open
  expect tab.stored(:local, "logbook") == `{"best":{"first-ford":{"minutes":12,"par":12}}}`
  if left_open.is_empty() {
    tab.click("Score")
    expect dialogs(tab) == ["Your score"]
  }
}

test "a finish that comes while a dialog is open leaves that dialog alone" {
  set_time_limit(120s)
  (button, name) = each(("Maps", "Choose a map"), ("How to play", "How to play"))
  tab = open_tab("/")
  hop(tab, quickest[..11])
  land(tab, 21)
  camp = tab.bounding_box(spot(15, ".target"))
  tab.press_in(button, "enter")
  box = tab.bounding_box(css("dialog"))
  (x, y) = (camp.x + camp.width / 2.0 - box.x, camp.y + camp.height / 2.0 - box.y)
  tab.finger_move(css("dialog"), x, y)
  tab.finger_up()
  wait(2s)
  expect tally(tab)[0] == "12" and dialogs(tab) == [name]
}
