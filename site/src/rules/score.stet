// A finished trip is scored by the minutes that it took.
import json { Json }

// Scores are read from the browser's storage, so they may hold any numbers.
must not panic

pub data Score { minutes: Int, par: Int }
pub Score is Json

pub fn Score.stars(self) -> Int {
  claim 1 <= result <= 3
  claim (result == 3) == (@minutes <= @par) and (result == 1) == (@minutes > @par + 4)

  if @minutes <= @par { 3 } else if i128(@minutes) - 4 <= @par { 2 } else { 1 }
}

// The best score on each map, by the name that the map has in a link. A score gets in only from a
// saved logbook, by `from_text`, or from a new finish, by `record`. `had_bad_entries` says whether
// any were left out when it was read.
pub type Logbook {
  pub readonly best: Map<Text, Score> = Map(),
  pub readonly had_bad_entries: Bool = false,
}

pub Logbook is Json { skip had_bad_entries }

pub fn Logbook.new() -> Logbook { Logbook {} }

// Reads a saved logbook without its bad entries. It's none if the text can't be read at all.
pub fn Logbook.from_text(text: Str) -> Logbook? {
  entries = read_entries(text) catch _ { return none }
  Logbook.from_entries(entries)
}

// What was saved under one name. It has no `score` if that couldn't be read.
data Entry { map: Text, score: Score? }

fn read_entries(text: Str) -> List<Entry> {
  // Reading it as a Logbook is what lets Stet check that old saves still open.
  if json.try_decode<Logbook>(text) is some(whole) {
    return whole.best.map((map, score) => Entry { map, score })
  }

  // Each score is decoded by itself, and a name may come twice, so no entry can spoil another.
  saved = json.parse_with(text, json.Options { allow_duplicates: true, keep_deeper_raw: true })
  var entries = List<Entry>()
  for field in saved.root().entries() {
    if field.name != "best" { continue }
    for entry in field.value.entries() {
      entries.push(Entry { map: entry.name, score: json.try_decode<Score>(entry.value.json()) })
    }
  }

  entries
}

spec fn Entry.is_bad(self) -> Bool {
  score = @score else return true
  score.par < 1 or score.minutes < score.par
}

fn Logbook.from_entries(entries: [Entry]) -> Logbook {
  claim result.had_bad_entries == any entry in entries { entry.is_bad() }

  // Each best time is that of a good entry for its map.
  claim every map, kept in result.best {
    any entry in entries {
      entry.map == map and entry.score == kept and not entry.is_bad()
    }
  }

  // A good time is never lost or made worse, whatever the other entries hold.
  claim every entry in entries {
    if entry.score is some(score) and not entry.is_bad() {
      result.best.get(entry.map) is some(kept) and kept.minutes <= score.minutes
    }
  }

  var logbook = Logbook()
  for entry in entries {
    if entry.score is some(score) and 1 <= score.par <= score.minutes {
      logbook.keep_quicker(entry.map, score)
    } else {
      logbook.had_bad_entries = true
    }
  }

  logbook
}

// Enters a new finish. app.stet lets only `Outing.enter_in` call this, so reading a saved logbook
// can't. That's why the two share `keep_quicker` instead.
pub fn Logbook.record(edit self, map: Str, score: Score) {
  claim @best.get(map) is some(kept) and kept.minutes <= score.minutes
  claim @best.get(map) == score or @best.get(map) == (old @best).get(map)

  // No other map's score is added, changed or removed.
  claim every other: Text { other == map or @best.get(other) == (old @best).get(other) }

  // Playing again never costs anyone a best time.
  claim every name, before in old @best {
    @best.get(name) is some(after) and after.minutes <= before.minutes
  }

  @keep_quicker(map, score)
}

fn Logbook.keep_quicker(edit self, map: Str, score: Score) {
  if @best.get(map) is some(before) and before.minutes <= score.minutes { return }
  @best[map] = score
}
