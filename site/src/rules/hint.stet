import ./solver { quickest_finish }
import ./trip { Trip }
import ./water { Minute }

// From `minute`, a hop to `spot` begins the quickest way home, which ends at `home_at`.
pub data Hint { minute: Minute, spot: Size, home_at: Minute }

// Advises from the last minute of the trip at which she could still get home. It's none if she's
// home already.
pub fn Hint.for_trip(traced: Trip) -> Hint? {
  minutes = List<Minute>.filled_by(traced.route.size, minute => minute)
  first_hopeless =
    minutes.partition_point(minute => quickest_finish(traced.until(minute)) is not none)
  minute = try Minute.of(first_hopeless - 1)
  hops = try quickest_finish(traced.until(minute))
  Hint { minute, spot: try hops.first(), home_at: minute + hops.size }
}
