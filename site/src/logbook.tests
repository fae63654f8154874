import json
import test_tabs { BrowserTab, css, open_tab, role, wait }
import ./first_ford { quickest }
import ./helpers { choose, finish, hop, open_game, title }
import ./rules/score { Logbook }

with test_tabs

fn warnings(tab: BrowserTab) -> Int {
  tab.screen().split_text("Some saved best times couldn’t be read.").list().size - 1
}

// The stars and the best time that the list of maps gives for each of the first four surveys.
fn records(tab: BrowserTab) -> List<(Int, Text)> {
  tab.click("Maps")
  found = List.filled_by(4, at => {
    record = "header + .cards a:nth-child({at + 1}) .record"
    (tab.count(css("{record} .earned")), tab.texts(css("{record} small")).join(""))
  })

  tab.click("Close")
  found
}

test "the list keeps the best of two tabs' trips, even after a reload" {
  (one, other) = (open_tab("/"), open_tab("/"))
  finish(one, quickest)
  other.click("Start over")
  finish(other, [21, 15] + quickest)
  expect other.is_visible("Home in 14 minutes")
  other.reload()
  other.click("Maps")
  expect other.texts(css(".cards a"))[..2]
    == ["1. First Ford 1 gate, 2 markers 12 min", "2. Plover Flats 2 gates, 3 markers"]
  expect other.count(css(".cards .earned")) == 3
}

test "a best time is saved for its own map alone, and only for a finish" {
  earlier = `"2027-01-08":{"minutes":30,"par":28}`
  tab = open_game("/?map=milkwater", logbook: `{"best":{` + earlier + `}}`)
  choose(tab, "First Ford")
  finish(tab, [21, 15])
  expect tab.stored(:local, "logbook") == `{"best":{` + earlier + `}}`

  // She gets home, and the map changes before her score has had time to show.
  hop(tab, quickest)
  tab.back()
  wait(1s)
  expect title(tab) == "4. Milkwater" and tab.count(role(:dialog)) == 0
  expect tab.count(css("#map-title .earned")) == 0
  expect tab.stored(:local, "logbook")
    == `{"best":{` + earlier + `,"first-ford":{"minutes":14,"par":12}}}`
}

test "an entry that can't be read costs no other map its best time" {
  plover_flats = `"plover-flats":{"minutes":18,"par":18}`
  tab = open_game(
    "/?map=first-ford",
    logbook: `{"best":{` + plover_flats + `,"milkwater":{"minutes":"x","par":22}}}`,
  )
  expect records(tab) == [(0, ""), (3, "18 min"), (0, ""), (0, "")]
  expect warnings(tab) == 1
  finish(tab, quickest)
  tab.reload()
  expect tab.stored(:local, "logbook")
    == `{"best":{` + plover_flats + `,"first-ford":{"minutes":12,"par":12}}}`
  expect warnings(tab) == 0
}

test "a time that's under its par isn't believed, so a real one replaces it" {
  tab = open_game("/?map=first-ford", logbook: `{"best":{"first-ford":{"minutes":3,"par":12}}}`)
  expect tab.count(css("#map-title .earned")) == 0
  expect warnings(tab) == 1
  finish(tab, [21, 15] + quickest)
  tab.click("Try again")
  expect records(tab)[0] == (2, "14 min")
}

const unreadable: List<Text> = [
  `null`,
  `7`,
  `"\ud800"`,
  `[12,12]`,
  `{"par":12}`,
  `{"minutes":"x","par":12}`,
  `{"minutes":12.5,"par":12}`,
  `{"minutes":1e999,"par":12}`,
  `{"minutes":9223372036854775808,"par":12}`,
  `{"minutes":12,"minutes":13,"par":12}`,
  "[".repeat(200) + "]".repeat(200),
]

// With so few, entries often name the same map, and fall on either side of each limit.
type Name = milkwater | driftwood | atlantis
type Small = Int where -1 <= it <= 4
type Written = score(minutes: Small, par: Small) | junk(which: u8)

fn Written.json(self) -> Text {
  match self {
    :score(minutes, par) => json.fill(`{"minutes": ?, "par": ?}`, minutes, par)
    :junk(which) => unreadable[which % unreadable.size]
  }
}

fn Written.good_minutes(self) -> Int? {
  if self is :score(minutes, par) and par >= 1 and minutes >= par { minutes } else { none }
}

fn logbook_of(entries: [(Name, Written)]) -> Text {
  members = entries.map(((name, written)) => "\"{name.name}\":{written.json()}")
  `{"best":{` + members.join(",") + `}}`
}

test "whatever the entries, the bad are noticed, and just the good are saved again" (
  entries: List<(Name, Written)>,
) {
  logbook = Logbook.from_text(logbook_of(entries)) else panic("it can't be read at all")
  expect logbook.had_bad_entries == entries.any(entry => entry.1.good_minutes() is none)

  saved = json.encode(logbook)
  expect Logbook.from_text(saved)?.had_bad_entries == false
  for map in Name.all {
    times = entries.filter(entry => entry.0 == map).filter_map(entry => entry.1.good_minutes())
    expect json.parse(saved).at("best").at(map.name).at("minutes").opt_int() == times.min()
  }
}

test "a good time outlasts every kind of unreadable entry, even for its own map" {
  junk = List.filled_by(unreadable.size, which => (Name.milkwater, Written.junk(u8(which))))
  tab = open_game(
    "/?map=first-ford",
    logbook: logbook_of(junk + [(Name.milkwater, Written.score(1, 1))] + junk),
  )
  expect warnings(tab) == 1
  finish(tab, quickest)
  expect tab.stored(:local, "logbook")
    == `{"best":{"milkwater":{"minutes":1,"par":1},"first-ford":{"minutes":12,"par":12}}}`
}

test "the page warns of a logbook that can't be read at all, and not of an empty one" {
  (logbook, expected) = each(
    (`[oops`, 1),
    ("", 1),
    (`null`, 1),
    (`[]`, 1),
    (`{"best":7}`, 1),
    (`{}`, 0),
    (`{"best":null}`, 0),
  )
  expect warnings(open_game("/?map=first-ford", logbook: logbook)) == expected
}

test "the warning comes once for each load, even if the damage is done while the page is open" {
  tab = open_game("/?map=first-ford", logbook: `{"best":{}}`)
  tab.store(:local, "logbook", `{"best":{"milkwater":7}}`)
  expect warnings(tab) == 1
  wait(10s)
  choose(tab, "Plover Flats")
  for logbook in [`{"best":{}}`, `[oops`] { tab.store(:local, "logbook", logbook) }
  expect warnings(tab) == 0
  tab.reload()
  expect warnings(tab) == 1
}

test "the bad entries stay until a finish, which drops them even if it's no best time" {
  first_ford = `"first-ford":{"minutes":3,"par":3}`
  damaged = `{"best":{"milkwater":{"minutes":5,"par":0},` + first_ford + `}}`
  tab = open_game("/?map=first-ford", logbook: damaged)
  expect warnings(tab) == 1 and tab.stored(:local, "logbook") == damaged
  finish(tab, quickest)
  expect tab.stored(:local, "logbook") == `{"best":{` + first_ford + `}}`
}

test "dropping the bad entries keeps a time that another tab has just saved" {
  first_ford = `"first-ford":{"minutes":12,"par":12}`
  both = first_ford + `,"plover-flats":{"minutes":18,"par":18}`
  tab = open_game("/?map=first-ford", logbook: `{"best":{"milkwater":7,` + first_ford + `}}`)
  tab.store(
    :local,
    "logbook",
    `{"best":{` + each(`"milkwater":7,`, "") + both + `}}`,
    is_heard: false,
  )
  finish(tab, quickest)
  expect tab.stored(:local, "logbook") == `{"best":{` + both + `}}`
}

test "a logbook that can't be read doesn't stop the game" {
  tab = open_game("/", logbook: "[oops")
  finish(tab, quickest)
  expect tab.count(css("#map-title .earned")) == 3
  expect tab.stored(:local, "logbook.unread") == "[oops"
}

test "an absurd score in the logbook doesn't take the header away" {
  absurd = `{"minutes":-9223372036854775807,"par":-9223372036854775808}`
  tab = open_game("/?map=first-ford", logbook: `{"best":{"first-ford":` + absurd + `}}`)
  choose(tab, "Milkwater")
  expect title(tab) == "4. Milkwater"
}
