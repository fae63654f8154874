import test_tabs { BrowserTab, css, open_blank_tab }
import ./first_ford { finish, quickest }

with test_tabs

fn open_with(logbook: Str) -> BrowserTab {
  tab = open_blank_tab()
  tab.store(:local, "logbook", logbook)
  tab.visit("/?map=first-ford")
  tab
}

fn warnings(tab: BrowserTab) -> Int {
  tab.screen().split_text("Some saved best times couldn’t be read.").list().size - 1
}

// The stars and the best time that the list of maps gives for each of the first four surveys.
fn records(tab: BrowserTab) -> List<(Int, Text)> {
  tab.click("Maps")
  found = List.filled_by(4, at => {
    record = "header + .cards a:nth-child({at + 1}) .record"
    (tab.count(css("{record} .earned")), tab.texts(css("{record} small")).join(""))
  })

  tab.click("Close")
  found
}

test "an entry that can't be read costs no other map its best time" {
  plover_flats = `"plover-flats":{"minutes":18,"par":18}`
  tab = open_with(`{"best":{` + plover_flats + `,"milkwater":{"minutes":"x","par":22}}}`)
  expect records(tab) == [(0, ""), (3, "18 min"), (0, ""), (0, "")]
  expect warnings(tab) == 1
  finish(tab, quickest)
  tab.reload()
  expect tab.stored(:local, "logbook")
    == `{"best":{` + plover_flats + `,"first-ford":{"minutes":12,"par":12}}}`
  expect warnings(tab) == 0
}

test "a time that's under its par isn't believed, so a real one replaces it" {
  tab = open_with(`{"best":{"first-ford":{"minutes":3,"par":12}}}`)
  expect tab.count(css("#map-title .earned")) == 0
  expect warnings(tab) == 1
  finish(tab, [21, 15] + quickest)
  tab.click("Try again")
  expect records(tab)[0] == (2, "14 min")
}
