import test_tabs { css, open_blank_tab, open_tab, role, wait }
import ./first_ford { quickest }
import ./helpers { choose, finish, hop, tally, title }
import ./maps/atlas { MapId }

with test_tabs

test "another map starts afresh, with nothing to undo or left playing, and Back leaves it" {
  tab = open_tab("/")
  hop(tab, [7])
  tab.click("Play")
  choose(tab, "Milkwater")
  wait(1s)
  expect title(tab) == "4. Milkwater" and tab.address() == "/?map=milkwater"
  expect tally(tab) == ["0", "0/3"] and tab.is_disabled("Undo") and tab.is_visible("Par 24")
  expect tab.count(role(:dialog)) == 0
  tab.back()
  expect title(tab) == "1. First Ford"
}

test "a finish leads on to the next survey, and so does the next visit" {
  tab = open_tab("/")
  finish(tab, quickest)
  tab.click("Next map")
  expect title(tab) == "2. Plover Flats" and tab.count(role(:dialog)) == 0
  tab.back()
  expect title(tab) == "1. First Ford"
  expect title(open_tab("/")) == "2. Plover Flats"
}

test "the last survey leads on to an uncharted stream" {
  set_time_limit(120s)
  tab = open_tab("/?map=last-light")
  finish(tab, MapId.survey(:last_light).build().best.route[1..].map(to => Int(to)))
  tab.click("Next map")
  expect title(tab).starts_with("Uncharted stream") and tally(tab) == ["0", "0/4"]
  expect tab.count(role(:dialog)) == 0
}

test "today's stream goes by the player's own date" {
  tab = open_blank_tab()
  tab.set_time_zone("Pacific/Honolulu")
  tab.visit("/")
  choose(tab, "Today")
  expect title(tab) == "The stream on 2027-02-28"
}

test "the page builds the largest survey just as the atlas's tests do" {
  expect open_tab("/?map=last-light").texts(css(".par, .deadline")) == ["Par 42", "Melt at 51"]
}
