import json
import test_tabs { BoundingBox, BrowserTab, css, wait }
import ./helpers { Device, finish, hop, message, open_game, title, wait_after_dialog }
import ./maps/atlas { MapId, Survey }
import ./rules/scene { Scene }

with test_tabs

fn quickest_on(survey: Survey) -> List<Size> { MapId.survey(survey).build().best.route }

fn open_traced(survey: Survey, route: List<Size>, window: (Int, Int) = (360, 640)) -> BrowserTab {
  address = "/?map={MapId.survey(survey).slug()}"
  open_game(address, device: Device { window, is_still: true }, route: json.encode(route))
}

fn overlaps(tab: BrowserTab, these: Str, those: Str) -> List<BoundingBox> {
  others = tab.bounding_boxes(css(those))
  tab.bounding_boxes(css(these)).filter(box => others.any(other => other.overlaps(box)))
}

test "on a phone, Last Light's par is clear of the melt" {
  expect overlaps(open_traced(:last_light, quickest_on(:last_light)), ".par", ".deadline") == []
}

test "on a phone, no flag on Last Light's slider covers a gate's mark" {
  expect overlaps(open_traced(:last_light, quickest_on(:last_light)), ".found", ".flipped") == []
}

const windows: List<(Int, Int)> = [(320, 568), (360, 640), (844, 390), (1280, 800)]

test "the slider's par, gates and flags each have a row, so no route can make them collide" {
  set_time_limit(120s)
  survey = Survey.all[each(0..Survey.all.size)]
  tab = open_traced(survey, quickest_on(survey))
  for (width, height) in windows {
    tab.resize(width, height)
    for (upper, lower) in [
      (".buttons, .tally", ".par"), (".par", ".deadline, .event"), (".flipped", ".found"),
    ] {
      bottom = tab.bounding_boxes(css(upper)).map(box => box.y + box.height)
      expect tab.bounding_boxes(css(lower)).all(box => bottom.all(edge => edge <= box.y))
    }
  }
}

// The height of a line of 11-pixel text.
const legible_height = 12.5

test "on a phone, Last Light's units of water are large enough to read" {
  tab = open_traced(:last_light, quickest_on(:last_light))
  for box in tab.bounding_boxes(css(".units")) { expect box.height >= legible_height }
}

test "on a phone, every survey's units are legible, and nothing lies over them" {
  set_time_limit(120s)
  survey = Survey.all[each(0..Survey.all.size)]
  route = quickest_on(survey)
  tab = open_traced(survey, route)
  for minute in [0, route.size / 2, route.size - 1] {
    tab.type("Time", "{minute}")
    boxes = tab.bounding_boxes(css(".units"))
    for box in boxes {
      expect box.height >= legible_height and boxes.count(other => other.overlaps(box)) == 1
    }

    // Only invisible targets are drawn after them.
    expect tab.count(css("#map > :is(.units, :has(.units)) ~ :not(.units, .target)")) == 0
  }
}

const her_parts = "#walker .jump > *"

test "the surveyor doesn't hide the 4 on stone 21" {
  tab = open_traced(:first_ford, quickest_on(:first_ford)[..12], window: (1280, 800))
  expect tab.texts(css("#spot-21 .countdown")) == ["4"]
  expect overlaps(tab, "#spot-21 .countdown", her_parts) == []
}

test "whichever stone she's on, and either way up, she hides neither its number nor another's" {
  set_time_limit(120s)
  survey = each(Survey.plover_flats, :last_light)
  best = MapId.survey(survey).build().best
  tab = open_traced(survey, best.route, window: each((360, 640), (1280, 800)))
  for minute, spot in best.route {
    if Scene(best, minute).outlook(spot) is not :dry_for(_) { continue }
    tab.type("Time", "{minute}")
    expect overlaps(tab, "#spot-{spot} .countdown", her_parts) == []
    expect overlaps(tab, ".countdown", "{her_parts}:not(.carried)") == []
  }
}

test "on a phone, Last Light is repaired from 44 minutes to 42 by two taps" {
  set_time_limit(120s)
  slow = quickest_on(:last_light)[..4] + quickest_on(:last_light)[2..]
  expect slow[1..7] == [21, 10, 11, 10, 11, 3]
  tab = open_traced(:last_light, slow[..44])
  finish(tab, [slow[44]])
  expect tab.is_visible("Home in 44 minutes")

  // A tap beside the score closes it.
  tab.finger_down(css("dialog"), 20.0, -40.0)
  tab.finger_up()
  wait_after_dialog()
  tab.type("Time", "3")
  before = tab.bounding_box(css("#map"))
  tab.tap(css("#spot-3"))
  expect message(tab) == "Rejoin, and she’s home at minute 42."
  expect tab.count(css(".sketched")) == 44 and tab.bounding_box(css("#map")) == before
  tab.tap("Rejoin")
  wait(1s)
  expect tab.is_visible("Home in 42 minutes") and tab.count(css(".award .earned")) == 3
  expect tab.count(css(".hop .arrow")) == 42 and tab.bounding_box(css("#map")) == before
}

fn expect_bar_fits(tab: BrowserTab, map: BoundingBox) {
  expect tab.bounding_box(css("#map")) == map
    and not tab.overflows_horizontally(css("html, footer"))
  expect overlaps(tab, "#message", "#map, .tally, footer button, .par") == []
  expect overlaps(tab, ".news > *", "#map, .tally, .buttons") == []
}

test "in any window, a repair's messages fit beside the buttons, and don't move the map" {
  set_time_limit(120s)
  tab = open_traced(:first_ford, quickest_on(:first_ford), window: windows[each(0..windows.size)])
  map = tab.bounding_box(css("#map"))
  tab.type("Time", "4")
  expect_bar_fits(tab, map)

  // The first of these brings an offer, and the second a refusal beside its button.
  for number in [11, 13] {
    hop(tab, [number])
    expect_bar_fits(tab, map)
  }

  tab.click("Rejoin")
  expect_bar_fits(tab, map)

  // The keys still work, though the button that had the focus has gone.
  tab.press("ctrl+z")
  expect tab.is_visible("Rejoin")
}

fn three_stars_on(slug: Str) -> Text { `{"best":{"` + slug + `":{"minutes":22,"par":22}}}` }

test "in any window, the longest titles and their stars can be read in full" {
  set_time_limit(120s)
  slug = each("2027-01-08-turned", "4294967295-turned")
  tab = open_game("/?map={slug}", logbook: three_stars_on(slug))
  expect title(tab).ends_with(", turned") and tab.count(css("#map-title .earned")) == 3

  // The last is the narrowest window whose header has just one row.
  for (width, height) in windows + [(761, 600)] {
    tab.resize(width, height)
    expect not tab.overflows_horizontally(css("html, header, #map-title"))
    expect overlaps(tab, "#map-title, #map-title .stars", "h1, nav, #map") == []
  }
}

test "on a phone, a long title's first stars don't move the map" {
  tab = open_game("/?map=2027-01-08-turned", device: Device { window: (360, 640) })
  before = tab.bounding_box(css("#map"))
  tab.store(:local, "logbook", three_stars_on("2027-01-08-turned"))
  expect tab.count(css("#map-title .earned")) == 3 and tab.bounding_box(css("#map")) == before
}

test "on a phone, the card that turns the gates fits, whatever it says" {
  set_time_limit(120s)
  (slug, other) = each(("7", "7-turned"), ("7-turned", "7"), ("4", "4-turned"))
  tab = open_game(
    "/?map={slug}",
    device: Device { window: (360, 640) },
    logbook: three_stars_on(other),
  )
  tab.click("Maps")
  tab.scroll_by(css("dialog"), 0.0, 1000.0)
  card = tab.bounding_box(css(".cards > *", showing: "Turn the gates"))
  expect card.x >= 0.0 and card.x + card.width <= 360.0
  expect card.y >= 0.0 and card.y + card.height <= 640.0
  expect not tab.overflows_horizontally(css("dialog, .cards > *, .record"))
}
