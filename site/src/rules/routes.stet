// How claims speak of every route that she could take. None of this is ever run.
import ./valley { Valley }
import ./water

// Whether she can hop on from the end of a route: the spot is next to her, and dry when she lands.
pub spec fn can_hop(valley: Valley, route: [Size], to: Size) -> Bool {
  route.last() is some(here)
    and here < valley.spots.size
    and valley.spots[here].neighbors.has(to)
    and valley.stands_clear(to, route.size, valley.setting(route))
}

pub spec fn is_lawful(valley: Valley, route: [Size]) -> Bool {
  route.first() == valley.camp
    and every minute in 1..route.size { can_hop(valley, route[..minute], route[minute]) }
}

pub spec fn ends_at_home(valley: Valley, route: [Size]) -> Bool {
  route.last() == valley.camp and every marker in valley.markers { route.has(marker) }
}

// Whether a route begins with `start`, and gets her home dry with every marker.
pub spec fn finishes(valley: Valley, start: [Size], route: [Size]) -> Bool {
  start.is_prefix_of(route) and is_lawful(valley, route) and ends_at_home(valley, route)
}

// Whether two routes leave her on the same spot, with the same gates flipped and markers found.
pub spec fn are_alike(valley: Valley, one: [Size], other: [Size]) -> Bool {
  one.last() == other.last()
    and valley.setting(one) == valley.setting(other)
    and every marker in valley.markers { one.has(marker) == other.has(marker) }
}

// She loses nothing by getting somewhere early, since any hop that's open later is open then too.
pub proof fn early_is_no_worse(valley: Valley, early: [Size], late: [Size], to: Size) {
  require are_alike(valley, early, late) and early.size <= late.size and can_hop(valley, late, to)
  claim can_hop(valley, early, to)
  claim are_alike(valley, early + [to], late + [to])

  if valley.spots[to].footing is :stone(channel, _) {
    water.carried_only_rises(valley.stream, channel.from, channel.side, early.size, late.size, valley.setting(late))
  }
}
