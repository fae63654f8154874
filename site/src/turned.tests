// First Ford's diagram is in first_ford.tests. Turned, its gate starts by drowning stone 14.
import test_tabs { BrowserTab, css, open_tab, role }
import ./first_ford { quickest }
import ./helpers { choose, countdowns, finish, hop, message, pencil_line, spots_with, tally, title }

with test_tabs

const quickest_turned: List<Int> = [16, 7, 11, 5, 11, 5, 13, 12, 18, 12, 20, 19, 21, 15]

fn par_and_melt(tab: BrowserTab) -> List<Text> { tab.texts(css(".par, .deadline")) }

test "a turned address opens the map with its own title, par and water" {
  tab = open_tab("/?map=first-ford-turned")
  expect tab.address() == "/?map=first-ford-turned" and title(tab) == "1. First Ford, turned"
  expect par_and_melt(tab) == ["Par 14", "Melt at 21"] and spots_with(tab, ".sunk") == [14]
  expect countdowns(tab) == "2:8 4:5 6:0 8:3 10:9 16:9 20:12 21:15"
  tab.click("Hint")
  expect message(tab) == "Hop to the green ring, and she can be home at minute 14."
}

test "the turned First Ford has no tips, and its gate drowns stone 13" {
  tab = open_tab("/?map=first-ford-turned")
  for number in [16, 7, 11, 5] {
    hop(tab, [number])
    expect tab.count(css("#tip")) == 0
  }

  hop(tab, [13])
  expect tally(tab) == ["4", "1/2"]
  expect message(tab)
    == "That stone is under water at minute 5. It takes 1 unit to cover it, and its channel carries 9."
}

test "surveys, daily maps and uncharted ones all turn" {
  set_time_limit(120s)
  (name, par, melt) = each(
    ("plover-flats", 18, 27),
    ("lupine-bar", 26, 31),
    ("last-light", 32, 51),
    ("2027-01-08", 22, 39),
    ("7", 30, 33),
  )
  expect par_and_melt(open_tab("/?map={name}-turned")) == ["Par {par}", "Melt at {melt}"]
}

test "a turned link to no map is like any other bad link" {
  tab = open_tab("/?map={each("first-ford-turned-turned", "-turned", "nowhere-turned")}")
  expect tab.is_visible("That link doesn’t lead to a map.")
  expect title(tab) == "1. First Ford" and tab.address() == "/?map=first-ford"
}

test "a link to a turned map that can't be finished says so, and opens the ordinary one as it was" {
  set_time_limit(120s)
  name = each("five-gates", "2027-01-10", "4")
  tab = open_tab("/?map={name}")
  tab.click("Hint")
  hop(tab, spots_with(tab, ".hinted"))
  route = tab.stored(:local, "route/{name}")
  tab.visit("/?map={name}-turned")
  expect tab.is_visible(
    "That map has no way home with its gates turned, so this is the ordinary one."
  )
  expect tab.address() == "/?map={name}" and not title(tab).contains("turned")
  expect tally(tab)[0] == "1" and tab.stored(:local, "route/{name}") == route
}

test "two tabs play a map's two versions at once, and neither changes what the other keeps" {
  (ordinary, turned) = (open_tab("/?map=first-ford"), open_tab("/?map=first-ford-turned"))
  for at in 0..quickest.size {
    hop(ordinary, [quickest[at]])
    hop(turned, [quickest_turned[at]])
  }

  finish(turned, quickest_turned[quickest.size..])
  for (tab, minute, number) in [(ordinary, "2", 10), (turned, "0", 21)] {
    tab.click("Close")
    tab.type("Time", minute)
    hop(tab, [number])
  }

  for tab in [ordinary, turned] { tab.reload() }
  expect tally(ordinary) == ["3", "1/2"] and pencil_line(ordinary) == quickest
  expect tally(turned) == ["1", "0/2"] and pencil_line(turned) == quickest_turned
  turned.click("Start over")
  ordinary.reload()
  expect tally(ordinary) == ["3", "1/2"] and pencil_line(ordinary) == quickest
  expect ordinary.stored(:local, "logbook")
    == `{"best":{"first-ford":{"minutes":12,"par":12},"first-ford-turned":{"minutes":14,"par":14}}}`
}

const last_card = css("h3 + .cards > :last-child")

// The card's words, and how many stars it has.
fn card(tab: BrowserTab) -> (Text, Int) {
  tab.click("Maps")
  shown = (tab.texts(last_card)[0], tab.count(css("h3 + .cards > :last-child .earned")))
  tab.click("Close")
  shown
}

test "a card turns the gates of the map that's open, and turns them back" {
  tab = open_tab("/")
  expect card(tab) == ("Turn the gates Each starts the other way", 0)
  choose(tab, "Turn the gates")
  expect tab.address() == "/?map=first-ford-turned" and title(tab) == "1. First Ford, turned"
  expect par_and_melt(tab) == ["Par 14", "Melt at 21"] and tab.count(role(:dialog)) == 0
  choose(tab, "Turn the gates back")
  expect tab.address() == "/?map=first-ford" and title(tab) == "1. First Ford"
  expect par_and_melt(tab) == ["Par 12", "Melt at 21"] and spots_with(tab, ".sunk") == [13, 18]
  tab.back()
  expect title(tab) == "1. First Ford, turned"
}

test "the card turns a daily or an uncharted map too" {
  set_time_limit(120s)
  name = each("2027-01-08", "7")
  tab = open_tab("/?map={name}")
  choose(tab, "Turn the gates")
  expect tab.address() == "/?map={name}-turned" and title(tab).ends_with("{name}, turned")
}

test "the card isn't a link if the turned map couldn't be finished" {
  set_time_limit(120s)
  tab = open_tab("/?map={each("five-gates", "2027-01-10")}")
  expect card(tab) == ("Turn the gates Not on this map, since she’d have no way home.", 0)
  tab.click("Maps")
  expect tab.count(css(".cards a")) == 11
  tab.click(css(".cards a", showing: "First Ford"))
  choose(tab, "Turn the gates")
  expect title(tab) == "1. First Ford, turned"
}

test "a turned map is scored and repaired by itself, and the season goes on without it" {
  tab = open_tab("/?map=first-ford-turned")
  finish(tab, [16, 7, 16, 15, 21, 19, 20, 12, 18, 12, 20, 19, 21, 19, 21, 15])
  expect tab.is_visible("Home in 16 minutes") and tab.count(css(".award .earned")) == 2
  expect tab.attribute("Next map", "href") == "?map=plover-flats"
  tab.click("Close")
  expect tab.count(role(:dialog)) == 0 and tab.count(css(".hop")) == 16
  tab.type("Time", "13")
  finish(tab, [15])
  expect tab.is_visible("Home in 14 minutes") and tab.count(css(".award .earned")) == 3
  tab.click("Close")
  expect tab.count(css("#map-title .earned")) == 3
  expect card(tab) == ("Turn the gates back This map as it was", 0)

  tab.visit("/")
  expect title(tab) == "1. First Ford" and tab.count(css("#map-title .earned")) == 0
  expect card(tab) == ("Turn the gates Each starts the other way 14 min", 3)
  tab.click("Maps")
  expect tab.texts(css(".cards a"))[0] == "1. First Ford 1 gate, 2 markers"
}

test "each version keeps its own route, pencil line and best time" {
  tab = open_tab("/")
  finish(tab, quickest)
  tab.click("Close")
  choose(tab, "Turn the gates")
  expect tally(tab) == ["0", "0/2"] and tab.is_disabled("Undo")
  finish(tab, quickest_turned)
  tab.click("Close")
  tab.type("Time", "2")
  hop(tab, [16])
  for _ in 0..2 {
    expect message(tab) == "Rejoin, and the water stops her at minute 12."
    expect spots_with(tab, ".cross") == [20]
    tab.reload()
  }

  expect card(tab) == ("Turn the gates back This map as it was 12 min", 3)
  choose(tab, "Turn the gates back")
  expect tally(tab) == ["12", "2/2"] and pencil_line(tab) == []
  expect card(tab) == ("Turn the gates Each starts the other way 14 min", 3)

  choose(tab, "Turn the gates")
  tab.click("Rejoin")
  expect tally(tab)[0] == "12" and pencil_line(tab) == quickest_turned
}
