import json
import test_tabs { becomes_true, css, open_tab, role, wait }
import ./first_ford { quickest, quickest_as_saved }
import ./helpers {
  choose, finish, hop, message, open_game, pencil_line, spots_with, tally, traced_route,
}
import ./outing { Outing }

with test_tabs

test "a reload keeps the route, with its marker and its flip" {
  tab = open_tab("/")
  hop(tab, [16, 7, 11])
  tab.reload()
  expect tally(tab) == ["3", "1/2"] and spots_with(tab, ".sunk") == [6, 14]
}

type Change = hop | hop_from_earlier | undo | start_over | finish
type Absence = reload | closed_tab | typed_address | back_and_forward | other_map

test "whatever was last done to a route, and however its map is left, it's there on coming back" {
  set_time_limit(180s)
  var tab = open_tab("/?map=plover-flats")
  choose(tab, "First Ford")
  hop(tab, quickest[..3])
  match Change.all[each(0..Change.all.size)] {
    :hop => hop(tab, [5])
    :hop_from_earlier => {
      tab.type("Time", "0")
      hop(tab, [21])
    }
    :undo => tab.click("Undo")
    :start_over => tab.click("Start over")
    :finish => hop(tab, quickest[3..])
  }

  (traced, line) = (traced_route(tab), pencil_line(tab))
  match Absence.all[each(0..Absence.all.size)] {
    :reload => tab.reload()
    :closed_tab => {
      tab.close()
      tab = open_tab("/?map=first-ford")
    }
    :typed_address => {
      tab.visit("/?map=plover-flats")
      tab.visit("/?map=first-ford")
    }
    :back_and_forward => {
      tab.back()
      expect traced_route(tab) == [] and pencil_line(tab) == []
      tab.forward()
    }
    :other_map => {
      choose(tab, "Plover Flats")
      hop(tab, [8])
      choose(tab, "First Ford")
    }
  }

  expect traced_route(tab) == traced and tally(tab)[0] == "{traced.size}"
  expect pencil_line(tab) == line
}

test "a route that's brought back can be undone a hop at a time, and then finished" {
  tab = open_tab("/")
  hop(tab, quickest[..3])
  tab.reload()
  tab.click("Undo")
  expect tally(tab) == ["2", "1/2"]
  finish(tab, quickest[2..])
  expect tab.is_visible("Home in 12 minutes") and tab.count(css("#map-title .earned")) == 3
}

test "tabs on one map take turns with its surveyor, and don't move another map's" {
  (one, twin, other) = (open_tab("/"), open_tab("/"), open_tab("/?map=plover-flats"))
  hop(one, [16])
  hop(twin, [7])
  hop(other, [8])
  hop(one, [11])
  hop(other, [1])
  expect [one, twin, other].map(tab => tally(tab)[0]) == ["3", "3", "2"]
  for tab in [twin, one, other] { tab.reload() }
  expect [one, twin, other].map(tab => tally(tab)[0]) == ["3", "3", "2"]
}

test "a kept route that has been edited is followed only as far as the rules allow" {
  (text, minute) = each(
    ("[oops", "0"),
    ("[]", "0"),
    ("[15,-1]", "0"),
    ("[15,16,999,7]", "1"),
    ("[15,16,7,14,12,18,12]", "4"),
  )
  tab = open_game("/", route: text)
  expect tally(tab)[0] == minute
}

test "if the route can't be saved, the page says so once and the game goes on" {
  tab = open_tab("/")
  tab.set_storage_full(true)
  hop(tab, [16, 7, 11])
  expect tally(tab) == ["3", "1/2"]
  expect tab.screen().split_text("This browser couldn’t save the route.").list().size == 2
}

test "the warning comes again only once a save has worked, which saves the hops that were missed" {
  warning = "This browser couldn’t save the route."
  tab = open_tab("/")
  hop(tab, [16])
  tab.set_storage_full(true)
  hop(tab, [7])
  expect tab.is_visible(warning)
  expect becomes_true(30s, () => not tab.is_visible(warning))
  hop(tab, [11])
  expect not tab.is_visible(warning)
  tab.set_storage_full(false)
  hop(tab, [5])
  expect tab.stored(:local, "route/first-ford") == "[15,16,7,11,5]"
  tab.set_storage_full(true)
  hop(tab, [13])
  expect tab.is_visible(warning)
  tab.reload()
  expect traced_route(tab) == [16, 7, 11, 5] and tally(tab)[0] == "4"
}

test "a kept line earns no score, and outlasts Undo all the way to camp, but not Start over" {
  tab = open_game("/", route: "[15,21,19]", pencil: quickest_as_saved)
  for minute in ["1", "0"] {
    tab.click("Undo")
    expect tally(tab) == [minute, "0/2"] and pencil_line(tab) == quickest
  }

  tab.reload()
  expect tab.is_disabled("Undo") and pencil_line(tab) == quickest
  expect tab.stored(:local, "logbook") is none
  tab.click("Start over")
  expect pencil_line(tab) == [] and tab.stored(:local, "pencil/first-ford") is none
  tab.click("Undo")
  expect pencil_line(tab) == quickest
    and tab.stored(:local, "pencil/first-ford") == quickest_as_saved
}

test "a kept line that can't be read or isn't allowed is dropped whole, and the route isn't" {
  line = each(
    "[oops",
    "[]",
    "[15]",
    "[15,-1]",
    "[15,16,999]",
    "[7,16,7]",
    "[15,16,11]",
    "[15,16,7,14,12,18]",
    quickest_as_saved.replace("]", ",16]"),
  )
  tab = open_game("/", route: "[15,16,7]", pencil: line)
  expect tally(tab) == ["2", "1/2"] and tab.count(css(".pencil")) == 0
}

test "a finished route opens with no pencil line, whatever was kept" {
  tab = open_game("/", route: quickest_as_saved, pencil: "[15,21]")
  expect tally(tab)[0] == "12" and pencil_line(tab) == []
  tab.click("Undo")
  expect tally(tab)[0] == "11" and pencil_line(tab) == []
}

test "a tab keeps the line that another left, and clears it for both" {
  (one, twin) = (open_tab("/"), open_tab("/"))
  hop(one, [21, 19])
  one.type("Time", "0")
  hop(one, [16])
  hop(twin, [7])
  one.reload()
  expect tally(one) == ["2", "1/2"] and pencil_line(one) == [21, 19]
  twin.click("Start over")
  for tab in [one, open_tab("/")] { expect traced_route(tab) == [] and pencil_line(tab) == [] }
}

test "a page that missed a finish shows it on coming back, with no score, and a hop can't spoil it" {
  tab = open_tab("/?map=first-ford")
  tab.hide()
  tab.store(:local, "route/first-ford", quickest_as_saved, is_heard: false)
  tab.show()
  wait(2s)
  expect tally(tab) == ["12", "2/2"] and tab.count(role(:dialog)) == 0
  hop(tab, [16])
  expect message(tab) == "She’s already home. Undo, or start over to try for a quicker trip."
  tab.reload()
  expect tally(tab) == ["12", "2/2"]
}

test "two tabs on one map follow each other's route and pencil line" {
  (one, twin) = (open_tab("/"), open_tab("/"))
  hop(one, [16, 7, 11, 5])
  one.type("Time", "2")
  hop(one, [16])
  expect tally(twin)[0] == "3"
  expect message(twin) == "Rejoin, and the pencil line runs out at minute 6."
  twin.click("Rejoin")
  for _ in 0..2 {
    for tab in [one, twin] {
      expect traced_route(tab) == [16, 7, 16, 7, 11, 5] and pencil_line(tab) == [16, 7, 11, 5]
      tab.reload()
    }
  }
}

test "play on another map, or just opening this one, leaves the slider and Undo alone" {
  tab = open_tab("/")
  finish(tab, quickest)
  tab.click("Try again")
  tab.hide()
  hop(open_tab("/?map=first-ford-turned"), [16, 7])
  tab.show()
  expect tally(tab) == ["0", "0/2"]
  tab.type("Time", "5")
  tab.hide()
  _ = open_tab("/?map=first-ford")
  tab.show()
  expect tab.value("Time") == "5"
  tab.click("Undo")
  expect tally(tab) == ["12", "2/2"] and traced_route(tab) == quickest
}

test "a route that couldn't be saved is still there on coming back, until another is saved" {
  tab = open_tab("/")
  tab.set_storage_full(true)
  hop(tab, [16, 7])
  tab.hide()
  tab.show()
  expect traced_route(tab) == [16, 7] and tally(tab)[0] == "2"
  tab.set_storage_full(false)
  tab.store(:local, "route/first-ford", "[15,21]")
  expect traced_route(tab) == [21]
}

// Whether a page was told of a save at once, came back into view after it, or was never told.
type News = heard | came_back | missed
type Edit = hop | undo | start_over | rejoin

// The third differs from the second only in its line.
const saved_elsewhere: List<Sketch> = [
  Sketch { route: ([15] + quickest).map(to => Size(to)) },
  Sketch { route: [15, 16, 7], pencil: [15, 21, 15, 16, 7, 11, 5] },
  Sketch { route: [15, 16, 7], pencil: [15, 16, 7, 10] },
  Sketch { route: [15] },
]

fn drawing(outing: Outing) -> (List<Int>, List<Int>) {
  line = outing.pencil?.route else []
  (outing.trip.route[1..].map(to => Int(to)), line[min(1, line.size)..].map(to => Int(to)))
}

test "whatever was saved elsewhere, and heard of or not, every change starts from it" {
  set_time_limit(180s)
  (news, change) = (News.all[each(0..News.all.size)], Edit.all[each(0..Edit.all.size)])
  tab = open_game("/", route: "[15,21]", pencil: "[15,21,19]")
  for saved in saved_elsewhere {
    if news is :came_back { tab.hide() }
    tab.store(:local, "route/first-ford", json.encode(saved.route), is_heard: news is :heard)
    tab.store(
      :local,
      "pencil/first-ford",
      json.encode(saved.pencil else []),
      is_heard: news is :heard,
    )
    if news is :came_back { tab.show() }

    // This is what a reload would open.
    var model = Outing.start(Version.ordinary(:survey(:first_ford))) else panic("it opens")
    model.take_up(saved)
    if news is not :missed {
      expect (traced_route(tab), pencil_line(tab)) == drawing(model)
    }

    match change {
      :hop => {
        hop(tab, [16])
        _ = model.go_to(16, model.trip.minutes()) catch _ {}
      }
      :undo => {
        tab.press("ctrl+z")
        _ = model.take_back()
      }
      :start_over => {
        tab.press("r")
        model.start_over()
      }
      :rejoin => {
        tab.press("j")
        _ = model.rejoin(model.trip.minutes())
      }
    }

    expect (traced_route(tab), pencil_line(tab)) == drawing(model)
    expect (tab.stored(:local, "route/first-ford") else "[15]") == json.encode(model.trip.route)
    expect (tab.stored(:local, "pencil/first-ford") else "[]")
      == json.encode(model.pencil?.route else [])
  }
}

test "a page that has heard only half of a save writes nothing back" {
  tab = open_game("/", route: quickest_as_saved, pencil: "[]")
  tab.store(:local, "pencil/first-ford", quickest_as_saved)
  tab.store(:local, "route/first-ford", "[15,21]")
  expect traced_route(tab) == [21] and pencil_line(tab) == quickest
}

test "another tab's finish neither opens the score, nor is shown in one that's open or due" {
  tab = open_tab("/")
  hop(tab, quickest)
  wait(each(100ms, 1s))
  tab.store(:local, "route/first-ford", quickest_as_saved.replace("[15,", "[15,21,15,"))
  wait(1s)
  expect tally(tab)[0] == "14" and tab.count(role(:dialog)) == 0
}

test "another tab's finish leaves Maps or the help open, and Maps shows its best time" {
  (button, name) = each(("Maps", "Choose a map"), ("How to play", "How to play"))
  (one, twin) = (open_tab("/?map=first-ford"), open_tab("/?map=first-ford"))
  one.click(button)
  finish(twin, quickest)
  expect one.count(css("dialog")) == 1 and one.name_of(css("dialog")) == name
  if button == "Maps" {
    expect one.texts(css(".cards a"))[0] == "1. First Ford 1 gate, 2 markers 12 min"
    expect one.count(css(".cards .earned")) == 3
  }

  one.click("Close")
  wait(2s)
  expect tally(one) == ["12", "2/2"] and message(one) == "Home and dry, with every marker."
  expect one.count(css("dialog")) == 0
}

test "another tab's hop stops Play" {
  (one, twin) = (open_tab("/?map=first-ford"), open_tab("/?map=first-ford"))
  one.click("Play")
  wait(2s)
  expect one.is_visible("Pause")
  hop(twin, [16])
  wait(2s)
  expect one.is_visible("Play") and tally(one)[0] == "1"
}

test "another tab's hop makes Start over final, and the best time stays" {
  one = open_tab("/?map=first-ford")
  finish(one, quickest)
  one.click("Try again")
  twin = open_tab("/?map=first-ford")
  hop(twin, [21])
  one.click("Undo")
  for tab in [one, twin] {
    expect tally(tab) == ["0", "0/2"] and traced_route(tab) == []
  }

  expect one.is_disabled("Undo") and one.count(css("#map-title .earned")) == 3
}
