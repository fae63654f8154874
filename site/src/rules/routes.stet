// How claims speak of every route that she could take. None of this is ever run.
import ./valley { Spot, Valley }
import ./water { Stream }

// Whether she can hop on from the end of a route: the spot is next to her, and dry when she lands.
pub spec fn can_hop(valley: Valley, route: [Size], to: Size) -> Bool {
  route.last() is some(here)
    and here < valley.spots.size
    and valley.spots[here].neighbors.has(to)
    and valley.stands_clear(to, route.size, valley.setting(route))
}

// Whether each spot of a route is next to the one before, whatever the water does.
pub spec fn is_joined(spots: [Spot], route: [Size]) -> Bool {
  every minute in 1..route.size {
    spots.get(route[minute - 1]) is some(spot) and spot.neighbors.has(route[minute])
  }
}

pub spec fn is_lawful(valley: Valley, route: [Size]) -> Bool {
  route.first() == valley.camp
    and every minute in 1..route.size { can_hop(valley, route[..minute], route[minute]) }
}

pub spec fn ends_at_home(valley: Valley, route: [Size]) -> Bool {
  route.last() == valley.camp and every marker in valley.markers { route.has(marker) }
}

// Whether a route is lawful, and doesn't go on once she's home.
pub spec fn is_trip(valley: Valley, route: [Size]) -> Bool {
  is_lawful(valley, route)
    and every size in 1..route.size { not ends_at_home(valley, route[..size]) }
}

// Whether a route gets her home dry, with every marker.
pub spec fn works(valley: Valley, route: [Size]) -> Bool {
  is_lawful(valley, route) and ends_at_home(valley, route)
}

pub spec fn finishes(valley: Valley, start: [Size], route: [Size]) -> Bool {
  start.is_prefix_of(route) and works(valley, route)
}

// She loses nothing by getting somewhere early, since what's dry later is dry then too.
pub proof fn early_is_no_worse(spot: Spot, stream: Stream, early: Int, late: Int, setting: [Bool]) {
  require early <= late and spot.clears(stream, late, setting)
  claim spot.clears(stream, early, setting)

  if spot.footing is :stone(channel, _) {
    water.carried_only_rises(stream, channel.from, channel.side, early, late, setting)
  }
}
