import test_tabs { BrowserTab, css, open_blank_tab, open_tab }
import ./first_ford { choose, finish, hop, pencil_line, quickest, spots_with, tally }

with test_tabs

test "a reload keeps the route, with its marker and its flip" {
  tab = open_tab("/")
  hop(tab, [16, 7, 11])
  tab.reload()
  expect tally(tab) == ["3", "1/2"] and spots_with(tab, ".sunk") == [6, 14]
}

type Change = hop | hop_from_earlier | undo | start_over | finish
type Absence = reload | closed_tab | typed_address | back_and_forward | other_map

fn drawn_route(tab: BrowserTab) -> List<Text?> {
  List.filled_by(tab.count(css(".hop")), at => tab.attribute(css("#hop-{at + 1}"), "d"))
}

test "whatever was last done to a route, and however its map is left, it's there on coming back" {
  set_time_limit(180s)
  var tab = open_tab("/?map=plover-flats")
  choose(tab, "First Ford")
  hop(tab, quickest[..3])
  match Change.all[each(0..Change.all.size)] {
    :hop => hop(tab, [5])
    :hop_from_earlier => {
      tab.type("Time", "0")
      hop(tab, [21])
    }
    :undo => tab.click("Undo")
    :start_over => tab.click("Start over")
    :finish => hop(tab, quickest[3..])
  }

  (traced, line) = (drawn_route(tab), pencil_line(tab))
  match Absence.all[each(0..Absence.all.size)] {
    :reload => tab.reload()
    :closed_tab => {
      tab.close()
      tab = open_tab("/?map=first-ford")
    }
    :typed_address => {
      tab.visit("/?map=plover-flats")
      tab.visit("/?map=first-ford")
    }
    :back_and_forward => {
      tab.back()
      expect drawn_route(tab) == [] and pencil_line(tab) == []
      tab.forward()
    }
    :other_map => {
      choose(tab, "Plover Flats")
      hop(tab, [8])
      choose(tab, "First Ford")
    }
  }

  expect drawn_route(tab) == traced and tally(tab)[0] == "{traced.size}"
  expect pencil_line(tab) == line
}

test "a route that's brought back can be undone a hop at a time, and then finished" {
  tab = open_tab("/")
  hop(tab, quickest[..3])
  tab.reload()
  tab.click("Undo")
  expect tally(tab) == ["2", "1/2"]
  finish(tab, quickest[2..])
  expect tab.is_visible("Home in 12 minutes") and tab.count(css("#map-title .earned")) == 3
}

test "tabs don't move each other's surveyor, and each map keeps its latest route" {
  (one, twin, other) = (open_tab("/"), open_tab("/"), open_tab("/?map=plover-flats"))
  hop(one, [16])
  hop(twin, [21])
  hop(other, [8])
  hop(one, [7, 11])
  hop(other, [1])
  expect [one, twin, other].map(tab => tally(tab)[0]) == ["3", "1", "2"]
  for tab in [twin, one, other] { tab.reload() }
  expect [one, twin, other].map(tab => tally(tab)[0]) == ["3", "3", "2"]
}

test "a kept route that has been edited is followed only as far as the rules allow" {
  (text, minute) = each(
    ("[oops", "0"),
    ("[]", "0"),
    ("[15,-1]", "0"),
    ("[15,16,999,7]", "1"),
    ("[15,16,7,14,12,18,12]", "4"),
  )
  tab = open_blank_tab()
  tab.store(:local, "route/first-ford", text)
  tab.visit("/")
  expect tally(tab)[0] == minute
}

test "if the route can't be saved, the page says so once and the game goes on" {
  tab = open_tab("/")
  tab.set_storage_full(true)
  hop(tab, [16, 7, 11])
  expect tally(tab) == ["3", "1/2"]
  expect tab.screen().split_text("This browser couldn’t save the route.").list().size == 2
}

fn open_saved(route: Str, line: Str) -> BrowserTab {
  tab = open_blank_tab()
  tab.store(:local, "route/first-ford", route)
  tab.store(:local, "pencil/first-ford", line)
  tab.visit("/")
  tab
}

const finished = "[15,16,7,11,5,13,12,18,12,20,19,21,15]"

test "a kept line earns no score, and outlasts Undo all the way to camp, but not Start over" {
  tab = open_saved("[15,21,19]", finished)
  for minute in ["1", "0"] {
    tab.click("Undo")
    expect tally(tab) == [minute, "0/2"] and pencil_line(tab) == quickest
  }

  tab.reload()
  expect tab.is_disabled("Undo") and pencil_line(tab) == quickest
  expect tab.stored(:local, "logbook") is none
  tab.click("Start over")
  expect pencil_line(tab) == [] and tab.stored(:local, "pencil/first-ford") is none
  tab.click("Undo")
  expect pencil_line(tab) == quickest and tab.stored(:local, "pencil/first-ford") == finished
}

test "a kept line that can't be read or isn't allowed is dropped whole, and the route isn't" {
  line = each(
    "[oops",
    "[]",
    "[15]",
    "[15,-1]",
    "[15,16,999]",
    "[7,16,7]",
    "[15,16,11]",
    "[15,16,7,14,12,18]",
    finished.replace("]", ",16]"),
  )
  tab = open_saved("[15,16,7]", line)
  expect tally(tab) == ["2", "1/2"] and tab.count(css(".pencil")) == 0
}

test "a finished route opens with no pencil line, whatever was kept" {
  tab = open_saved(finished, "[15,21]")
  expect tally(tab)[0] == "12" and pencil_line(tab) == []
  tab.click("Undo")
  expect tally(tab)[0] == "11" and pencil_line(tab) == []
}

test "of two tabs on one map, the route that changed last is kept with its own line" {
  (one, twin) = (open_tab("/"), open_tab("/"))
  hop(one, [21, 19])
  one.type("Time", "0")
  hop(one, [16])
  hop(twin, [21])
  expect pencil_line(open_tab("/")) == []
  hop(one, [7])
  twin.reload()
  expect tally(twin) == ["2", "1/2"] and pencil_line(twin) == [21, 19]
}
