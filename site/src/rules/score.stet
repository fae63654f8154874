// A finished trip is scored by the minutes that it took.
import json { Json }

pub data Score { minutes: Int, par: Int }
pub Score is Json

pub fn Score.stars(self) -> Int {
  if @minutes <= @par { 3 } else if @minutes - 4 <= @par { 2 } else { 1 }
}

// The best score on each map, by the name that the map has in a link.
pub data Logbook { best: Map<Text, Score> = Map() }
pub Logbook is Json

pub fn Logbook.record(edit self, map: Str, score: Score) {
  claim @best.get(map) is some(kept) and kept.minutes <= score.minutes
  claim @best.get(map) == score or @best.get(map) == (old @best).get(map)

  // Playing again never costs anyone a best time.
  claim every name, before in old @best {
    @best.get(name) is some(after) and after.minutes <= before.minutes
  }

  if @best.get(map) is some(before) and before.minutes <= score.minutes { return }
  @best[map] = score
}
