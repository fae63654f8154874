// The ways on that a pencil line gives from the end of a trip, and the one that Rejoin takes.
import ./routes { ends_at_home }
import ./trip { Trip }
import ./water { Minute }

// `spot` is the one that she couldn't land on.
pub type Ending = home | stopped(spot: Size) | ran_out

// `trip` is hers from camp, with the line's hops after its minute `visit`.
pub data Way { trip: Trip, visit: Minute, ending: Ending }

// Whether a way keeps the trip so far, and then takes the line's hops for as long as it can.
pub spec fn Way.follows(self, start: Trip, line: Trip) -> Bool {
  (valley, route) = (start.valley, @trip.route)
  next = @visit + 1 + route.size - start.route.size
  identical(@trip.valley, valley)
    and @visit < next <= line.route.size
    and line.route[@visit] == start.here()
    and route == start.route + line.route[@visit + 1..next]
    and (@ending is :home) == ends_at_home(valley, route)
    and match @ending {
      :home => true
      :ran_out => next == line.route.size
      :stopped(spot) => line.route.get(next) == spot
        and not valley.stands_clear(spot, route.size, valley.setting(route))
    }
}

fn Way.new(start: Trip, line: Trip, visit: Minute) -> Way {
  proved require identical(line.valley, start.valley) and line.route.get(visit) == start.here()
  claim result.visit == visit and result.follows(start, line)

  var trip = start, next = visit + 1
  while not trip.is_home() {
    spot = line.route.get(next) else return Way { trip, visit, ending: :ran_out }
    trip.hop(spot) catch _ { return Way { trip, visit, ending: :stopped(spot) } }
    next += 1
  }

  Way { trip, visit, ending: :home }
}

// Returns none if the line never visits her spot. The way may have no hops.
pub fn Way.choose(start: Trip, line: Trip) -> Way? {
  proved require identical(line.valley, start.valley)
  claim (result is none) == not line.route.has(start.here())
  claim if result is some(chosen) { chosen.follows(start, line) }
  claim every visit in 0..line.route.size {
    if line.route[visit] == start.here() {
      result is some(chosen) and chosen.is_preferred_to(Way(start, line, visit))
    }
  }

  var best: Way? = none
  for visit, spot in line.route {
    // `best` is one of the ways so far, and none of the others is preferred to it.
    invariant if best is some(chosen) { chosen.visit < visit and chosen.follows(start, line) }
    invariant every tried in 0..visit {
      if line.route[tried] == start.here() {
        best is some(chosen) and chosen.is_preferred_to(Way(start, line, tried))
      }
    }

    if spot != start.here() { continue }
    way = Way(start, line, visit)
    if best is some(earlier) and earlier.beats(way) { continue }
    best = way
  }

  best
}

fn Way.beats(self, later: Way) -> Bool {
  claim if @visit < later.visit { result == @is_preferred_to(later) }

  @cost() < later.cost()
}

fn Way.cost(self) -> (Int, Int) {
  if @ending is :home { (0, @trip.minutes()) } else { (1, @trip.markers_left().size) }
}

// Home soonest comes first, then fewest markers to fetch, and then the latest visit.
spec fn Way.is_preferred_to(self, other: Way) -> Bool {
  if (@ending is :home) != (other.ending is :home) { return @ending is :home }
  lead = if @ending is :home {
    other.trip.route.size - @trip.route.size
  } else {
    other.unfetched() - @unfetched()
  }

  lead > 0 or (lead == 0 and @visit >= other.visit)
}

spec fn Way.unfetched(self) -> Int {
  @trip.valley.markers.count(marker => not @trip.route.has(marker))
}
