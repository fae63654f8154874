// A map that's open, the trip that's being traced across it, and the pencil line of an earlier one.
import extra/undo
import ./maps/version { Version }
import ./rules/puzzle { Puzzle }
import ./rules/routes { can_hop, ends_at_home, is_trip, works }
import ./rules/score { Logbook, Score }
import ./rules/trip { Refusal, Trip }
import ./rules/water { Minute }
import ./rules/way { Way }

pub type Outing {
  pub readonly map: Version,
  pub readonly puzzle: Puzzle,
  pub readonly trip: Trip,
  pub readonly pencil: Trip? = none,
  history: undo.History<Sketch> = undo.History<Sketch>.new(),
}
  // The trip is on the map that's open.
  claim identical(some(@puzzle), @map.build())
  claim identical(@trip.valley, @puzzle.best.valley)
  // So is any pencil line, and there's none once she's home.
  claim if @pencil is some(line) { identical(line.valley, @trip.valley) and not @trip.is_home() }

// A route and any pencil line, as just their spots from camp. It's what Undo puts back and what the
// notebook saves. It holds no map, so it can't bring back another.
pub data Sketch { route: List<Size>, pencil: List<Size>? = none }

fn Sketch.new(trip: Trip, pencil: Trip?) -> Sketch {
  Sketch { route: trip.route, pencil: pencil?.route }
}

// A hop that wasn't allowed, and the trip that led up to it.
pub data Refused { trip: Trip, spot: Size, reason: Refusal }

// Returns none if the map has no such version.
pub fn Outing.start(map: Version) -> Outing? {
  claim (result is none) == (map.build() is none)
  claim if result is some(fresh) {
    fresh.map == map
      and fresh.trip.route.size == 1
      and not fresh.can_undo()
      and fresh.pencil is none
  }

  built = try map.build()
  Outing { map, trip: built.start(), puzzle: built }
}

// Replaces the route and the pencil line with saved ones. The rules judge each hop again, since it
// may have been edited. She stops at the first that they refuse, but a line with such a hop is
// dropped. Undo then takes the route back a hop at a time.
pub fn Outing.take_up(edit self, saved: Sketch) {
  claim @map == old @map

  // Any trip across this map comes back whole.
  claim if is_trip(@puzzle.best.valley, saved.route) { @trip.route == saved.route }

  // Whatever the line is, she takes no hop that isn't the route's.
  claim every minute in 1..@trip.route.size { saved.route.get(minute) == @trip.route[minute] }

  // The line comes back whole too, or not at all. One with no hops counts as damaged.
  claim if saved.pencil is some(line)
      and line.size > 1
      and is_trip(@puzzle.best.valley, line)
      and not @trip.is_home() {
    @pencil is some(kept) and kept.route == line
  } else {
    @pencil is none
  }

  trip = Trip.as_far_as_allowed(@trip.valley, saved.route)
  pencil = if saved.pencil is some(line) and line.size > 1 {
    Trip.along(trip.valley, line)
  } else {
    none
  }

  @redraw(trip, pencil)
  @history = undo.History<Sketch>.new()
  for minute in 0..trip.minutes() { @history.record(Sketch(trip.until(minute), @pencil)) }
}

pub fn Outing.sketch(self) -> Sketch { Sketch(@trip, @pencil) }
pub fn Outing.can_undo(self) -> Bool { @history.can_undo() }
pub fn Outing.score(self) -> Score { Score { minutes: @trip.minutes(), par: @puzzle.par() } }

// Hops on from that minute of the trip, to a spot that's one or two hops away. Returns the minute
// at which she lands.
pub fn Outing.go_to(edit self, goal: Size, from: Minute) -> Minute fails Refused {
  claim @map == old @map

  // If either hop is refused, she takes neither.
  claim if fails { identical(self, old self) }
  spec so_far = (old @trip.route)[..min(from + 1, old @trip.route.size)]
  claim if succeeds {
    so_far.is_prefix_of(@trip.route)
      and so_far.size <= result < min(so_far.size + 2, @trip.route.size)
      and (@trip.route[result] == goal or (result == @trip.minutes() and @trip.is_home()))
  }

  // Hops that only repeat the route change nothing, and any others replace the rest of it.
  claim if succeeds {
    if @trip.route[..result + 1].is_prefix_of(old @trip.route) {
      identical(self, old self)
    } else {
      result == @trip.minutes()
    }
  }

  // A route that's replaced becomes the pencil line, unless that's a finished trip or a longer one.
  spec keeps_line = so_far == old @trip.route
    or (old @pencil is some(line)
      and (ends_at_home(line.valley, line.route) or line.route.size > old @trip.route.size))
  claim if @trip.route != old @trip.route and not @trip.is_home() {
    identical(@pencil, if keeps_line { old @pencil } else { some(old @trip) })
  }

  // Until she's home, a dry spot next to her is never refused, and costs her just one minute.
  claim if can_hop(old @trip.valley, so_far, goal) and not ends_at_home(old @trip.valley, so_far) {
    succeeds and result == so_far.size and @trip.route[..result + 1] == so_far + [goal]
  }

  var longer = @trip.until(from), routes = List<List<Size>>()
  for spot in longer.way_to(goal) {
    longer.hop(spot) catch reason { fail Refused { trip: longer, spot, reason } }
    routes.push(longer.route)
    if longer.is_home() { break }
  }

  if @trip.route.starts_with(longer.route) { return longer.minutes() }

  @history.record(@sketch())
  pencil = if from >= @trip.minutes() or @has_better_line() { @pencil } else { some(@trip) }

  // Undo takes the hops back one at a time.
  for route in routes[..routes.size - 1] {
    @history.record(Sketch { route, pencil: pencil?.route })
  }

  @redraw(longer, pencil)
  @trip.minutes()
}

fn Outing.has_better_line(self) -> Bool {
  @pencil is some(line) and (line.is_home() or line.minutes() > @trip.minutes())
}

fn Outing.redraw(edit self, take trip: Trip, take pencil: Trip?) {
  proved require identical(trip.valley, @trip.valley)
  proved require if pencil is some(line) { identical(line.valley, @trip.valley) }

  @pencil = if trip.is_home() { none } else { pencil }
  @trip = trip
}

// The way that Rejoin would take with the slider at this minute.
pub fn Outing.offer(self, minute: Minute) -> Way? {
  claim if minute == @trip.route.size - 1
      and @pencil is some(line)
      and Way.choose(@trip, line) is some(chosen)
      and chosen.trip.route != @trip.route {
    identical(result, some(chosen))
  } else {
    result is none
  }

  if minute != @trip.minutes() { return none }
  way = try Way.choose(@trip, try @pencil)
  if way.trip.minutes() > minute { way } else { none }
}

// Returns false if there's no offer.
pub fn Outing.rejoin(edit self, minute: Minute) -> Bool {
  claim @map == old @map and result == (old @offer(minute) is not none)
  claim result or identical(self, old self)

  // It does just what its offer said.
  claim if old @offer(minute) is some(way) {
    @trip.route == way.trip.route and @trip.is_home() == (way.ending is :home)
  }

  // She loses no hop of hers, and keeps the line unless she's home.
  claim (old @trip.route).is_prefix_of(@trip.route)
  claim @trip.is_home() or identical(@pencil, old @pencil)

  offered = @offer(minute) else return false
  @history.record(@sketch())
  @redraw(offered.trip, @pencil)
  true
}

pub fn Outing.start_over(edit self) {
  claim @map == old @map and @trip.route.size == 1 and @pencil is none

  @history.record(@sketch())
  @redraw(@puzzle.start(), none)
}

// Returns false if there's nothing to undo.
pub fn Outing.take_back(edit self) -> Bool {
  claim @map == old @map and result == old @can_undo()

  var earlier = @sketch()
  if not @history.undo(edit earlier) { return false }
  @redraw(@retrace(earlier.route), earlier.pencil.map(line => @retrace(line)))
  true
}

fn Outing.retrace(self, route: [Size]) -> Trip {
  Trip.along(@trip.valley, route) else panic("a route that she has taken is refused")
}

// Records the trip's score, if she's home.
pub fn Outing.enter_in(self, edit logbook: Logbook) {
  spec valley = @puzzle.best.valley
  spec minutes = @trip.route.size - 1

  // Any score that changes is this map's, and becomes that of a finished trip across it.
  claim every name: Text {
    if logbook.best.get(name) != (old logbook).best.get(name) {
      name == @map.slug()
        and works(valley, @trip.route)
        and logbook.best.get(name) is some(saved)
        and saved.minutes == minutes
        and saved.par == @puzzle.best.route.size - 1
        and saved.par <= minutes
    }
  }

  // Playing one version of a map never changes the other's best time.
  claim logbook.best.get(@map.other().slug()) == (old logbook).best.get(@map.other().slug())

  // A finish always counts.
  claim if works(valley, @trip.route) {
    logbook.best.get(@map.slug()) is some(saved) and saved.minutes <= minutes
  }

  if @trip.is_home() { logbook.record(@map.slug(), @score()) }
}
