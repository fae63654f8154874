import json
import test_tabs { BrowserTab, css, open_tab, wait }
import ./first_ford { quickest, saved_hops }
import ./helpers { choose, finish, hop, message, pencil_line, spots_with, tally }
import ./rules/score { Logbook }

with test_tabs

// The message, if there's a Rejoin button.
fn offer(tab: BrowserTab) -> Text? {
  if tab.is_visible("Rejoin") { message(tab) } else { none }
}

fn hop_from(tab: BrowserTab, minute: Int, numbers: [Int]) {
  tab.type("Time", "{minute}")
  hop(tab, numbers)
}

fn best_time(tab: BrowserTab) -> Int? {
  json.decode<Logbook>(try tab.stored(:local, "logbook")).best.get("first-ford")?.minutes
}

test "a slow trip is repaired and scored, and Undo takes back the Rejoin and then the repair" {
  tab = open_tab("/")
  finish(tab, [21, 15] + quickest)
  tab.press("escape")
  hop_from(tab, 0, [16])
  expect offer(tab) == "Rejoin, and she’s home at minute 12." and best_time(tab) == 14
  expect tab.count(css("#tip, .cross")) == 0
  tab.click("Rejoin")
  wait(1s)
  expect tab.is_visible("Home in 12 minutes")
  tab.press("escape")
  expect saved_hops(tab) == quickest and tab.value("Time") == "12"
  expect best_time(tab) == 12 and pencil_line(tab) == [] and offer(tab) is none
  tab.click("Undo")
  expect saved_hops(tab) == [16] and tally(tab) == ["1", "0/2"]
  expect offer(tab) == "Rejoin, and she’s home at minute 12."
  tab.click("Undo")
  expect saved_hops(tab) == [21, 15] + quickest and pencil_line(tab) == []
}

test "J takes her as far as the water allows, where a later visit with no hops wins the tie" {
  tab = open_tab("/")
  hop(tab, quickest)
  hop_from(tab, 2, [10])
  expect pencil_line(tab) == quickest and offer(tab) is none
  hop(tab, [9, 10, 7])
  expect offer(tab) == "Rejoin, and the water stops her at minute 12."
  expect spots_with(tab, ".cross") == [20]
  tab.press("j")
  expect saved_hops(tab) == [16, 7, 10, 9, 10, 7, 11, 5, 13, 12, 18, 12]
  expect tally(tab) == ["12", "2/2"] and pencil_line(tab) == quickest
  expect offer(tab) is none and spots_with(tab, ".cross") == []
}

test "the best visit is offered at each hop, but only with the slider at the route's end" {
  tab = open_tab("/")
  hop(tab, [16, 7, 10] + quickest[1..])
  tab.type("Time", "0")
  for (number, outcome) in [
    (21, "the pencil line runs out at minute 2"),
    (15, "the water stops her at minute 12"),
    (16, "the water stops her at minute 12"),
    (7, "she’s home at minute 14"),
  ] {
    hop(tab, [number])
    expect offer(tab) == "Rejoin, and {outcome}."
  }

  for minute in ["3", "5"] {
    tab.type("Time", minute)
    tab.press("j")
    expect offer(tab) is none and message(tab).starts_with("Looking")
    expect saved_hops(tab) == [21, 15, 16, 7] and tab.value("Time") == minute
  }

  tab.type("Time", "4")
  tab.press_in("Time", "j")
  expect saved_hops(tab) == [21, 15] + quickest
}

test "on a line that doesn't get her home, the visit that fetches a marker is chosen" {
  tab = open_tab("/")
  hop(tab, quickest[..10])
  hop_from(tab, 5, [5, 13, 12])
  expect offer(tab) == "Rejoin, and the pencil line runs out at minute 12."
  tab.click("Rejoin")
  expect saved_hops(tab)[8..] == [18, 12, 20, 19] and best_time(tab) is none
}

type Interruption = nothing | reload | other_map | start_over

test "a gate that's flipped back stops her, and that offer outlasts leaving the map" {
  tab = open_tab("/")
  hop(tab, quickest)
  hop_from(tab, 4, [11])
  match Interruption.all[each(0..Interruption.all.size)] {
    :nothing => {}
    :reload => tab.reload()
    :other_map => {
      choose(tab, "Plover Flats")
      expect pencil_line(tab) == [] and offer(tab) is none
      choose(tab, "First Ford")
    }
    :start_over => {
      tab.click("Start over")
      expect saved_hops(tab) == [] and pencil_line(tab) == [] and offer(tab) is none
      tab.click("Undo")
    }
  }

  expect saved_hops(tab) == [16, 7, 11, 5, 11] and pencil_line(tab) == quickest
  expect offer(tab) == "Rejoin, and the water stops her at minute 6."
  expect spots_with(tab, ".cross") == [13]
}

test "a longer line stays, and a route of as many hops replaces it" {
  tab = open_tab("/")
  hop(tab, [16, 7, 10, 9])
  hop_from(tab, 0, [21, 19])
  hop_from(tab, 0, [16])
  expect pencil_line(tab) == [16, 7, 10, 9]
  expect offer(tab) == "Rejoin, and the pencil line runs out at minute 4."
  hop(tab, [7, 11, 5])
  hop_from(tab, 0, [21, 15])
  expect offer(tab) == "Rejoin, and the pencil line runs out at minute 6."
  tab.click("Rejoin")
  expect saved_hops(tab) == [21, 15, 16, 7, 11, 5]
}

test "a hint or a refusal comes before the offer, which can still be taken" {
  tab = open_tab("/")
  hop(tab, quickest)
  hop_from(tab, 0, [21, 15])
  if each(true, false) {
    tab.click("Hint")
    expect offer(tab) == "Hop to the green ring, and she can be home at minute 14."
  } else {
    hop(tab, [12])
    expect offer(tab) == "That’s too far to hop. Pick one of the ringed spots."
  }

  tab.click("Rejoin")
  expect tally(tab) == ["14", "2/2"] and message(tab) == "Home and dry, with every marker."
}

test "the melt counts as water" {
  tab = open_tab("/")
  hop(tab, [21, 19, 21, 15, 21])
  hop_from(tab, 0, [16, 15])
  for _ in 0..8 { hop(tab, [21, 19]) }
  expect offer(tab) == "Rejoin, and the water stops her at minute 20."
  expect spots_with(tab, ".cross") == [21]
}

test "the offer comes as Play passes the route's end, and taking it stops Play" {
  tab = open_tab("/")
  hop(tab, quickest[..4])
  hop_from(tab, 0, [21, 15])
  tab.click("Play")
  expect offer(tab) is none
  wait(1s)
  expect offer(tab) == "Rejoin, and the pencil line runs out at minute 6."
  tab.press("j")
  wait(1s)
  expect tally(tab) == ["6", "1/2"]
}
