import test_tabs { css, open_tab }
import ./helpers { choose, hop, open_game, tally, title }
import ./maps/atlas { MapId }

with test_tabs

test "the bare address opens the first survey with no best time, or else First Ford" {
  (unfinished, opened) = each<(Survey?, Str)>((:driftwood, "5. Driftwood"), (none, "1. First Ford"))
  times = Survey.all
    .filter(survey => survey != unfinished)
    .map(survey => `"` + MapId.survey(survey).slug() + `":{"minutes":50,"par":42}`)
  tab = open_game("/", logbook: `{"best":{` + times.join(",") + `}}`)
  expect title(tab) == opened
}

test "a friend who's sent an uncharted map's address gets the same map" {
  tab = open_tab("/")
  choose(tab, "Uncharted")
  friend = open_tab(tab.address(), browser: "friend")
  expect title(tab).starts_with("Uncharted stream")
  expect friend.texts(css("main")) == tab.texts(css("main"))
}

test "another spelling of a map's name opens that map as it was left, and is put right" {
  tab = open_tab("/?map=first-ford")
  hop(tab, [16, 7])
  tab.visit("/?map=first_ford")
  expect tab.address() == "/?map=first-ford" and tally(tab)[0] == "2"
  expect tab.texts(css(".toasts")).join("") == ""
  tab.visit("/?map=007-turned")
  expect tab.address() == "/?map=7-turned" and title(tab) == "Uncharted stream 7, turned"
  expect tab.texts(css(".toasts")).join("") == ""
}

test "a link to no map says so, and opens the season" {
  tab = open_tab("/?map=atlantis")
  expect title(tab) == "1. First Ford" and tab.is_visible("That link doesn’t lead to a map.")
  expect tab.has_text(css(".toasts"), "That link")
}
