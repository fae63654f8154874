import test_tabs { css, open_blank_tab, open_tab, role, wait }
import ./first_ford { quickest }
import ./helpers { choose, finish, hop, open_game, tally, title }
import ./maps/atlas { MapId, Survey }

with test_tabs

test "another map starts afresh, with nothing to undo or left playing, and Back leaves it" {
  tab = open_tab("/")
  hop(tab, [7])
  tab.click("Play")
  choose(tab, "Milkwater")
  wait(1s)
  expect title(tab) == "4. Milkwater" and tab.address() == "/?map=milkwater"
  expect tally(tab) == ["0", "0/3"] and tab.is_disabled("Undo") and tab.is_visible("Par 24")
  expect tab.count(role(:dialog)) == 0
  tab.back()
  expect title(tab) == "1. First Ford"
}

test "a finish leads on to the next survey, and so does the next visit" {
  tab = open_tab("/")
  finish(tab, quickest)
  tab.click("Next map")
  expect title(tab) == "2. Plover Flats" and tab.count(role(:dialog)) == 0
  tab.back()
  expect title(tab) == "1. First Ford"
  expect title(open_tab("/")) == "2. Plover Flats"
}

test "the last survey leads on to an uncharted stream" {
  set_time_limit(120s)
  tab = open_tab("/?map=last-light")
  finish(tab, MapId.survey(:last_light).build().best.route[1..].map(to => Int(to)))
  tab.click("Next map")
  expect title(tab).starts_with("Uncharted stream") and tally(tab) == ["0", "0/4"]
  expect tab.count(role(:dialog)) == 0
}

test "the bare address opens the first survey with no best time, or else First Ford" {
  (unfinished, opened) = each<(Survey?, Str)>((:driftwood, "5. Driftwood"), (none, "1. First Ford"))
  times = Survey.all
    .filter(survey => survey != unfinished)
    .map(survey => `"` + MapId.survey(survey).slug() + `":{"minutes":50,"par":42}`)
  tab = open_game("/", logbook: `{"best":{` + times.join(",") + `}}`)
  expect title(tab) == opened
}

test "the list keeps the best of two tabs' trips, even after a reload" {
  (one, other) = (open_tab("/"), open_tab("/"))
  finish(one, quickest)
  other.click("Start over")
  finish(other, [21, 15] + quickest)
  expect other.is_visible("Home in 14 minutes")
  other.reload()
  other.click("Maps")
  expect other.texts(css(".cards a"))[..2]
    == ["1. First Ford 1 gate, 2 markers 12 min", "2. Plover Flats 2 gates, 3 markers"]
  expect other.count(css(".cards .earned")) == 3
}

test "today's stream goes by the player's own date" {
  tab = open_blank_tab()
  tab.set_time_zone("Pacific/Honolulu")
  tab.visit("/")
  choose(tab, "Today")
  expect title(tab) == "The stream on 2027-02-28"
}

test "a friend who's sent an uncharted map's address gets the same map" {
  tab = open_tab("/")
  choose(tab, "Uncharted")
  friend = open_tab(tab.address(), browser: "friend")
  expect title(tab).starts_with("Uncharted stream")
  expect friend.texts(css("main")) == tab.texts(css("main"))
}

test "another spelling of a map's name opens that map as it was left, and is put right" {
  tab = open_tab("/?map=first-ford")
  hop(tab, [16, 7])
  tab.visit("/?map=first_ford")
  expect tab.address() == "/?map=first-ford" and tally(tab)[0] == "2"
  expect tab.texts(css(".toasts")).join("") == ""
  tab.visit("/?map=007-turned")
  expect tab.address() == "/?map=7-turned" and title(tab) == "Uncharted stream 7, turned"
  expect tab.texts(css(".toasts")).join("") == ""
}

test "a link to no map says so, and opens the season" {
  tab = open_tab("/?map=atlantis")
  expect title(tab) == "1. First Ford" and tab.is_visible("That link doesn’t lead to a map.")
  expect tab.has_text(css(".toasts"), "That link")
}

test "a logbook that can't be read doesn't stop the game" {
  tab = open_game("/", logbook: "[oops")
  finish(tab, quickest)
  expect tab.count(css("#map-title .earned")) == 3
  expect tab.stored(:local, "logbook.unread") == "[oops"
}

test "the page builds the largest survey just as the atlas's tests do" {
  expect open_tab("/?map=last-light").texts(css(".par, .deadline")) == ["Par 42", "Melt at 51"]
}

test "a best time is saved for its own map alone, and only for a finish" {
  earlier = `"2027-01-08":{"minutes":30,"par":28}`
  tab = open_game("/?map=milkwater", logbook: `{"best":{` + earlier + `}}`)
  choose(tab, "First Ford")
  finish(tab, [21, 15])
  expect tab.stored(:local, "logbook") == `{"best":{` + earlier + `}}`

  // She gets home, and the map changes before her score has had time to show.
  hop(tab, quickest)
  tab.back()
  wait(1s)
  expect title(tab) == "4. Milkwater" and tab.count(role(:dialog)) == 0
  expect tab.count(css("#map-title .earned")) == 0
  expect tab.stored(:local, "logbook")
    == `{"best":{` + earlier + `,"first-ford":{"minutes":14,"par":12}}}`
}

test "an absurd score in the logbook doesn't take the header away" {
  absurd = `{"minutes":-9223372036854775807,"par":-9223372036854775808}`
  tab = open_game("/?map=first-ford", logbook: `{"best":{"first-ford":` + absurd + `}}`)
  choose(tab, "Milkwater")
  expect title(tab) == "4. Milkwater"
}
