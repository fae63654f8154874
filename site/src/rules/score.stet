// A finished trip is scored by the minutes that it took.
import json { Json }

// Scores are read from the browser's storage, so they may hold any numbers.
must not panic

pub data Score { minutes: Int, par: Int }
pub Score is Json

pub fn Score.stars(self) -> Int {
  claim 1 <= result <= 3
  claim (result == 3) == (@minutes <= @par) and (result == 1) == (@minutes > @par + 4)

  if @minutes <= @par { 3 } else if i128(@minutes) - 4 <= @par { 2 } else { 1 }
}

// The best score on each map, by the name that the map has in a link. Only `record` can change one.
pub type Logbook { pub readonly best: Map<Text, Score> = Map() }
pub Logbook is Json

pub fn Logbook.new() -> Logbook { Logbook {} }

pub fn Logbook.record(edit self, map: Str, score: Score) {
  claim @best.get(map) is some(kept) and kept.minutes <= score.minutes
  claim @best.get(map) == score or @best.get(map) == (old @best).get(map)

  // No other map's score is added, changed or removed.
  claim every other: Text { other == map or @best.get(other) == (old @best).get(other) }

  // Playing again never costs anyone a best time.
  claim every name, before in old @best {
    @best.get(name) is some(after) and after.minutes <= before.minutes
  }

  if @best.get(map) is some(before) and before.minutes <= score.minutes { return }
  @best[map] = score
}
