// A map that's open, and the trip that's being traced across it.
import extra/undo
import ./maps/atlas { MapId }
import ./rules/puzzle { Puzzle }
import ./rules/routes { can_hop, ends_at_home, is_lawful, works }
import ./rules/score { Logbook, Score }
import ./rules/trip { Refusal, Trip }
import ./rules/water { Minute }

pub type Outing {
  pub readonly map: MapId,
  pub readonly puzzle: Puzzle,
  pub readonly trip: Trip,
  history: undo.History<List<Size>> = undo.History<List<Size>>.new(),
}
  // The trip is on the map that's open.
  claim identical(@puzzle, @map.build())
  claim identical(@trip.valley, @puzzle.best.valley)

// A hop that wasn't allowed, and the trip that led up to it.
pub data Refused { trip: Trip, spot: Size, reason: Refusal }

pub fn Outing.new(map: MapId) -> Outing {
  claim result.map == map and result.trip.route.size == 1 and not result.can_undo()

  built = map.build()
  Outing { map, trip: built.start(), puzzle: built }
}

// Opens a map with a route that was kept. The rules judge each hop again, since it may have been
// edited, and she stops at the first that they refuse.
pub fn Outing.resume(map: MapId, route: [Size]) -> Outing {
  claim result.map == map

  // Any trip across this map comes back whole.
  spec valley = map.build().best.valley
  spec is_trip = is_lawful(valley, route)
    and every size in 1..route.size { not ends_at_home(valley, route[..size]) }
  claim if is_trip { result.trip.route == route }

  var resumed = Outing(map)
  for minute in 1..route.size {
    invariant if is_trip { resumed.trip.route == route[..minute] }

    before = copy resumed.trip.route
    resumed.trip.hop(route[minute]) catch _ { break }
    resumed.history.record(before)
  }

  resumed
}

pub fn Outing.can_undo(self) -> Bool { @history.can_undo() }
pub fn Outing.score(self) -> Score { Score { minutes: @trip.minutes(), par: @puzzle.par() } }

// Hops on from that minute of the trip, to a spot that's one or two hops away. Returns the minute
// at which she lands.
pub fn Outing.go_to(edit self, goal: Size, from: Minute) -> Minute fails Refused {
  claim @map == old @map

  // If either hop is refused, she takes neither.
  claim if fails { identical(self, old self) }
  spec so_far = (old @trip.route)[..min(from + 1, old @trip.route.size)]
  claim if succeeds {
    so_far.is_prefix_of(@trip.route)
      and so_far.size <= result < min(so_far.size + 2, @trip.route.size)
      and (@trip.route[result] == goal or (result == @trip.minutes() and @trip.is_home()))
  }

  // Hops that only repeat the route change nothing, and any others replace the rest of it.
  claim if succeeds {
    if @trip.route[..result + 1].is_prefix_of(old @trip.route) {
      identical(self, old self)
    } else {
      result == @trip.minutes()
    }
  }

  // Until she's home, a dry spot next to her is never refused, and costs her just one minute.
  claim if can_hop(old @trip.valley, so_far, goal) and not ends_at_home(old @trip.valley, so_far) {
    succeeds and result == so_far.size and @trip.route[..result + 1] == so_far + [goal]
  }

  var longer = @trip.until(from), routes: List<List<Size>> = [@trip.route]
  for spot in longer.way_to(goal) {
    longer.hop(spot) catch reason { fail Refused { trip: longer, spot, reason } }
    routes.push(longer.route)
    if longer.is_home() { break }
  }

  if @trip.route.starts_with(longer.route) { return longer.minutes() }

  // Undo takes the hops back one at a time.
  for route in routes[..routes.size - 1] { @history.record(route) }
  @trip = longer
  @trip.minutes()
}

pub fn Outing.start_over(edit self) {
  claim @map == old @map and @trip.route.size == 1

  @history.record(@trip.route)
  @trip = @puzzle.start()
}

// Returns false if there's nothing to undo.
pub fn Outing.take_back(edit self) -> Bool {
  claim @map == old @map and result == old @can_undo()

  var route = copy @trip.route
  if not @history.undo(edit route) { return false }

  // Only routes are kept, so Undo can't bring back another map.
  var earlier = @puzzle.start()
  for spot in route[1..] {
    earlier.hop(spot) catch _ { panic("a route that she has taken is refused") }
  }

  @trip = earlier
  true
}

// Records the trip's score, if she's home.
pub fn Outing.enter_in(self, edit logbook: Logbook) {
  spec valley = @map.build().best.valley
  spec minutes = @trip.route.size - 1

  // Any score that changes is this map's, and becomes that of a finished trip across it.
  claim every name: Text {
    if logbook.best.get(name) != (old logbook).best.get(name) {
      name == @map.slug()
        and works(valley, @trip.route)
        and logbook.best.get(name) is some(saved)
        and saved.minutes == minutes
        and saved.par == @map.build().best.route.size - 1
        and saved.par <= minutes
    }
  }

  // A finish always counts.
  claim if works(valley, @trip.route) {
    logbook.best.get(@map.slug()) is some(saved) and saved.minutes <= minutes
  }

  if @trip.is_home() { logbook.record(@map.slug(), @score()) }
}
