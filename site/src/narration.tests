import ./maps/atlas { MapId, Survey }

fn numbers_in(sentence: Str) -> List<Int> {
  sentence.replace(",", "").replace(".", "").words().list().filter_map(word => word.to_int())
}

test "at every minute, a stone's caption says if it's under water, and its reason bears that out" {
  set_time_limit(120s)
  best = MapId.survey(Survey.all[each(0..Survey.all.size)]).build().best
  for minute in 0..=best.valley.flood_minute {
    now = Scene(best, minute)
    for at, spot in best.valley.spots {
      if spot.footing is not :stone(_, _) { continue }
      (state, some(reason)) = describe_spot(now, at).cut('.') else panic("it gives no reason")
      is_covered = match numbers_in(reason) {
        [units, height] => units >= height
        else => reason.contains("melt") and minute == best.valley.flood_minute
      }

      expect state.contains("under water") == is_covered
      expect best.valley.is_dry(at, minute, now.trip.flips()) != is_covered
    }
  }
}
