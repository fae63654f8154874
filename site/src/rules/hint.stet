import ./routes { ends_at_home, finishes, works }
import ./solver { quickest_finish }
import ./trip { Trip }
import ./water { Minute }

// From `minute`, a hop to `spot` begins the quickest way home, which ends at `home_at`.
pub data Hint { minute: Minute, spot: Size, home_at: Minute }

// Advises from the last minute of the trip at which she could still get home. It's none if she's
// home already.
pub fn Hint.for_trip(traced: Trip) -> Hint? {
  claim if result is some(hint) {
    any hops: List<Size> {
      is_quickest_from(traced, hint.minute, hops)
        and hops.first() == hint.spot
        and hint.minute + hops.size == hint.home_at
    }
  }

  // It never gives up a hop of hers after which she could still get home.
  claim if result is some(hint) { is_hopeless_from(traced, hint.minute + 1) }

  // On a map that can be finished, there's a hint until she's home.
  claim every route: List<Size> {
    if works(traced.valley, route) {
      (result is none) == ends_at_home(traced.valley, traced.route)
    }
  }

  // She can get home from each minute before `unsure`, but not from `hopeless` on.
  var unsure = 0, hopeless = traced.route.size, way = List<Size>()
  while unsure < hopeless {
    invariant 0 <= unsure <= hopeless <= traced.route.size
    invariant unsure == 0 or is_quickest_from(traced, unsure - 1, way)
    invariant is_hopeless_from(traced, hopeless)

    middle = (unsure + hopeless) / 2
    if quickest_finish(traced.until(middle)) is some(hops) {
      (unsure, way) = (middle + 1, hops)
    } else {
      hopeless = middle
    }
  }

  minute = try Minute.of(unsure - 1)
  Hint { minute, spot: try way.first(), home_at: minute + way.size }
}

// Whether these hops get her home from that minute of the trip, and no others do so sooner.
spec fn is_quickest_from(traced: Trip, minute: Int, hops: [Size]) -> Bool {
  if minute < 0 or minute >= traced.route.size { return false }
  so_far = traced.route[..minute + 1]
  works(traced.valley, so_far + hops) and every route: List<Size> {
    if finishes(traced.valley, so_far, route) { route.size >= so_far.size + hops.size }
  }
}

// Whether nothing gets her home from that minute of the trip, and so from any later one.
spec fn is_hopeless_from(traced: Trip, minute: Int) -> Bool {
  require minute >= 0

  if minute >= traced.route.size { return true }
  every route: List<Size> {
    not finishes(traced.valley, traced.route[..minute + 1], route)
  }
}
