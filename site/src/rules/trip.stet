// The surveyor's route. Only this file can change one, so every Trip on the page is a lawful one.
import ./routes { can_hop, ends_at_home, is_lawful, is_trip }
import ./valley { Valley }
import ./water { Minute, is_flipped }

pub type Refusal = already_home | out_of_reach | under_water

// `route[minute]` is where she stands at that minute, so each hop takes exactly one.
pub type Trip { pub readonly valley: Valley, pub readonly route: List<Size> }
  claim @route.size >= 1 and @route[0] == @valley.camp
  claim every spot in @route { spot < @valley.spots.size }
  claim every minute in 1..@route.size {
    @valley.spots[@route[minute - 1]].neighbors.has(@route[minute])
  }
  // Every hop lands on something that's dry at that minute, given the gates flipped so far.
  claim every minute in 1..@route.size {
    @valley.is_dry(@route[minute], minute, @valley.flips(@route[..minute]))
  }
  // A trip is over as soon as she's home.
  claim every size in 1..@route.size { not ends_at_home(@valley, @route[..size]) }
  // What's proved of every lawful route is true of every Trip.
  claim is_lawful(@valley, @route)

pub fn Trip.new(take valley: Valley) -> Trip {
  claim identical(result.valley, old valley) and result.route == [(old valley).camp]

  camp = valley.camp
  Trip { valley, route: [camp] }
}

// Sets out from camp on a route's hops, and stops at the first that's refused.
pub fn Trip.as_far_as_allowed(valley: Valley, route: [Size]) -> Trip {
  claim identical(result.valley, valley)
  claim every minute in 1..result.route.size { route.get(minute) == result.route[minute] }
  claim if is_trip(valley, route) { result.route == route }

  var trip = Trip(valley)
  for minute in 1..route.size {
    invariant identical(trip.valley, valley) and trip.route.size == minute
    invariant every done in 1..minute { route.get(done) == trip.route[done] }
    invariant if is_trip(valley, route) { trip.route == route[..minute] }

    trip.hop(route[minute]) catch _ { break }
  }

  trip
}

// Returns none unless the rules allow the whole route, from camp.
pub fn Trip.along(valley: Valley, route: [Size]) -> Trip? {
  claim (result is not none) == is_trip(valley, route)
  claim if result is some(trip) { trip.route == route and identical(trip.valley, valley) }

  trip = Trip.as_far_as_allowed(valley, route)
  if trip.route == route { trip } else { none }
}

pub fn Trip.minutes(self) -> Minute { @route.size - 1 }
pub fn Trip.here(self) -> Size { @route[@minutes()] }
pub fn Trip.flips(self) -> List<Size> { @valley.flips(@route) }
pub fn Trip.neighbors(self) -> List<Size> { @valley.spots[@here()].neighbors }

pub fn Trip.is_home(self) -> Bool {
  claim result == (@here() == @route[0] and every marker in @valley.markers { @route.has(marker) })

  @valley.is_round_trip(@route)
}

pub fn Trip.markers_left(self) -> List<Size> {
  @valley.markers.filter(marker => not @route.has(marker))
}

pub fn Trip.markers_found(self) -> Int { @valley.markers.size - @markers_left().size }

pub fn Trip.finds_marker(self, minute: Minute) -> Bool {
  @valley.markers.has(@route[minute]) and not @route[..minute].has(@route[minute])
}

// Why she can't hop there next, or none if she can.
pub fn Trip.refusal(self, to: Size) -> Refusal? {
  claim (result is none) == (not ends_at_home(@valley, @route) and can_hop(@valley, @route, to))

  if @is_home() { return :already_home }
  if not @neighbors().has(to) { return :out_of_reach }
  if not @valley.is_dry(to, @minutes() + 1, @flips()) { return :under_water }
  none
}

pub fn Trip.is_stranded(self) -> Bool { @neighbors().all(to => @refusal(to) == :under_water) }

// The hops to try for a spot that the player picks. If it's two away, they include the one between.
pub fn Trip.way_to(self, goal: Size) -> List<Size> {
  if @neighbors().has(goal) { return [goal] }
  between = @neighbors().first_where(spot => @valley.spots[spot].neighbors.has(goal))
  if between is some(spot) { [spot, goal] } else { [goal] }
}

pub fn Trip.hop(edit self, to: Size) {
  spec is_dry = (old @valley).is_dry(to, old @route.size, old @flips())
  claim succeeds == (not old @is_home() and old @neighbors().has(to) and is_dry)
  claim if fails { identical(self, old self) } else { @route == old @route + [to] }
  claim identical(@valley, old @valley)

  // Landing on a gate flips it, and nothing else flips one.
  claim every junction: Size {
    (is_flipped(junction, @flips()) != is_flipped(junction, old @flips()))
      == (succeeds and @valley.spots[to].footing == :gate(junction))
  }

  if @refusal(to) is some(reason) { fail reason }
  @route.push(to)
}

// The trip as it stood at that minute. After its last hop, that's the whole of it.
pub fn Trip.until(self, minute: Minute) -> Trip {
  claim result.route == @route[..min(minute + 1, @route.size)]
  claim identical(result.valley, @valley)

  Trip { valley: @valley, route: @route[..min(minute, @minutes()) + 1] }
}

// Whatever the player does, she's never out in the flood, and never lands in the water.
pub proof fn boots_stay_dry(trip: Trip, minute: Minute) {
  require 1 <= minute < trip.route.size

  spec flow = trip.valley.stream.flow(minute, trip.valley.flips(trip.route[..minute]))
  claim minute < trip.valley.flood_minute
  claim if trip.valley.spots[trip.route[minute]].footing is :stone(channel, height) {
    flow[channel.from].on(channel.side) < height
  }
}

// Nor is she ever told that a spot is under water when it isn't.
pub proof fn no_false_alarms(trip: Trip, to: Size) {
  require trip.refusal(to) == :under_water and trip.route.size < trip.valley.flood_minute

  spec flow = trip.valley.stream.flow(trip.route.size, trip.flips())
  claim trip.valley.spots[to].footing is :stone(channel, height)
    and flow[channel.from].on(channel.side) >= height
}
