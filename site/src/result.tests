import test_tabs { css, open_tab, role, wait }
import ./first_ford { center, finish, hop, message, quickest, tally }

with test_tabs

test "the quickest trip earns three stars" {
  tab = open_tab("/")
  finish(tab, quickest)
  expect tab.is_visible("Home in 12 minutes") and tab.count(css(".award .earned")) == 3
  expect tab.is_visible("That’s par. No trip across this stream is quicker.")
  expect tab.count(css("#repair")) == 0
}

test "a slower trip earns fewer, and doesn't replace the best time" {
  tab = open_tab("/")
  finish(tab, quickest)
  tab.click("Try again")
  finish(tab, [21, 15] + quickest)
  expect tab.is_visible("Home in 14 minutes") and tab.count(css(".award .earned")) == 2
  expect tab.texts(css("#verdict"))
    == ["Dry boots and every marker, but it can be done in 12. Your best is 12."]
  expect tab.has_text(css("#repair"), "You can repair this trip: move the slider back")
}

test "coming back with a marker missing isn't a finish" {
  tab = open_tab("/")
  finish(tab, [7, 15])
  expect tab.count(role(:dialog)) == 0 and message(tab) == "1 marker still to fetch."
}

test "a last hop that's undone at once shows no score" {
  tab = open_tab("/")
  hop(tab, quickest)
  tab.click("Undo")
  wait(2s)
  expect tab.count(role(:dialog)) == 0
    and message(tab) == "That’s every marker. Now get back to the tent."
}

test "the trip can be watched from the start, and its score opened again" {
  tab = open_tab("/")
  finish(tab, quickest)
  tab.click("Watch the trip")
  expect tally(tab) == ["0", "0/2"]
  wait(8s)
  expect tally(tab) == ["12", "2/2"]
  tab.click("Score")
  expect tab.is_visible("Home in 12 minutes")
}

test "Close does what Escape does, and the focus still starts at Next map" {
  (tab, escaped) = (open_tab("/"), open_tab("/", browser: "other"))
  for page in [tab, escaped] { finish(page, [21, 15] + quickest) }
  expect tab.is_focused("Next map")
  tab.click("Close")
  escaped.press("escape")
  expect tab.count(role(:dialog)) == 0 and tab.screen() == escaped.screen()
  expect tally(tab) == ["14", "2/2"] and tab.count(css(".hop")) == 14

  // The keys work again, and so does the slider.
  tab.press("ctrl+z")
  expect tally(tab) == ["13", "2/2"]
  tab.type("Time", "3")
  expect message(tab).starts_with("Looking back at minute 3.")
}

test "a drag that the score interrupts doesn't go on afterward" {
  set_time_limit(120s)
  tab = open_tab("/")
  hop(tab, quickest[..quickest.size - 1])
  tab.point_at(css("#map"), center(tab, 15).0, center(tab, 15).1)
  tab.pointer_down()
  wait(1s)
  tab.pointer_up()
  tab.click("Try again")
  tab.point_at(css("#map"), center(tab, 16).0, center(tab, 16).1)
  expect tally(tab) == ["0", "0/2"]
}

test "a press just beyond the camp stops her there, if that finishes the trip" {
  tab = open_tab("/")
  finish(tab, quickest[..quickest.size - 1] + [16])
  expect tab.is_visible("Home in 12 minutes")
}

test "the score doesn't open over Maps, and the finish still counts" {
  tab = open_tab("/")
  hop(tab, quickest)
  tab.click("Maps")
  wait(2s)
  expect tab.count(css("dialog")) == 1 and tab.name_of(css("dialog")) == "Choose a map"
  expect tab.texts(css(".cards a"))[0] == "1. First Ford 1 gate, 2 markers 12 min"
  expect tab.count(css(".cards .earned")) == 3
  tab.click("Close")
  wait(2s)
  expect tab.count(css("dialog")) == 0
  tab.click("Score")
  expect tab.is_visible("Home in 12 minutes")
}
