// Lays out a braided stream, and the spots where the surveyor can land.
//
// Junctions and gravel bars take turns, like the squares of a chessboard, at the places where both
// numbers are even. Channels run diagonally between junctions, and each has a stone at its middle.
//
//     bar     +     bar
//         o       o
//      +     bar     +      → downstream
//         o       o
//     bar     +     bar
import random { Rng }
import ../rules/place { Place }
import ../rules/valley { Footing, Spot }
import ../rules/water { Channel, Junction, Outlet, Side }

// A reach is `length` channels long, and fans out until it's `width` channels wide.
pub data Reach { length: Size, width: Size }

// How often a junction that could fork keeps its water together instead.
const bend_chance = 0.12

pub fn lay_junctions(reach: Reach, gate_count: Size, edit rng: Rng) -> List<Junction> {
  var places: List<Place> = [Place { across: reach.width / 2 * 2 }]
  var junctions = List<Junction>()
  while junctions.size < places.size {
    place = places[junctions.size]
    junctions.push(Junction { place, outlet: choose_outlet(reach, place, edit places, edit rng) })
  }

  add_gates(edit junctions, reach, gate_count, edit rng)
  junctions
}

fn choose_outlet(reach: Reach, place: Place, edit places: List<Place>, edit rng: Rng) -> Outlet {
  if place.along > reach.length * 2 { return :mouth }
  if bend_at(reach, place, edit rng) is some(side) {
    return :bend(side, next_junction(edit places, place, side))
  }

  left = next_junction(edit places, place, :left)
  :fork(left, next_junction(edit places, place, :right))
}

// The valley's walls turn the stream back. Near the glacier it always forks, so that it fans out.
fn bend_at(reach: Reach, place: Place, edit rng: Rng) -> Side? {
  if place.across == 0 { return :right }
  if place.across == reach.width * 2 { return :left }
  if place.along > reach.width and rng.chance(bend_chance) { any_side(edit rng) } else { none }
}

fn any_side(edit rng: Rng) -> Side {
  if rng.chance(0.5) { :left } else { :right }
}

// Returns the number of the junction that's next downstream on one side, and adds it if it's new.
fn next_junction(edit places: List<Place>, from: Place, side: Side) -> Size {
  place = from.moved(2, 2 * side.across)
  if places.find(place) is some(known) { return known }
  places.push(place)
  places.size - 1
}

fn add_gates(edit junctions: List<Junction>, reach: Reach, count: Size, edit rng: Rng) {
  var forks = List<Size>()
  for at, junction in junctions {
    if junction.outlet is :fork(_, _) and junction.place.along < reach.length * 2 { forks.push(at) }
  }

  for at in rng.sample(forks, count) {
    if junctions[at].outlet is :fork(left, right) {
      junctions[at].outlet = :gate(left, right, any_side(edit rng))
    }
  }
}

// Every stone starts with no height, so it has yet to be raised out of the water.
pub fn lay_spots(reach: Reach, junctions: [Junction]) -> List<Spot> {
  var spots = List<Spot>()
  for from, junction in junctions {
    place = junction.place
    if place.along >= reach.length * 2 { continue }
    if junction.outlet is :gate(_, _, _) {
      add_crossing(edit spots, :gate(from), place.moved(0, -2), place.moved(0, 2))
    }

    for side in Side.all {
      beside = place.moved(0, 2 * side.across)
      if beside.across < 0 or beside.across > reach.width * 2 { continue }
      footing: Footing = if junction.leads_to(side) is none {
        :gravel
      } else {
        :stone(Channel { from, side }, 0)
      }

      add_crossing(edit spots, footing, beside, place.moved(2, 0))
    }
  }

  spots
}

// Adds a spot halfway between two gravel bars, and joins it to both.
fn add_crossing(edit spots: List<Spot>, footing: Footing, one: Place, other: Place) {
  var neighbors = List<Size>()
  for end in [one, other] { neighbors.push(bar_at(edit spots, end)) }
  crossing = spots.size
  for bar in neighbors { spots[bar].neighbors.push(crossing) }
  place = Place { along: (one.along + other.along) / 2, across: (one.across + other.across) / 2 }
  spots.push(Spot { footing, neighbors, place })
}

fn bar_at(edit spots: List<Spot>, place: Place) -> Size {
  if spots.find_where(spot => spot.place == place) is some(known) { return known }
  spots.push(Spot { footing: :gravel, place })
  spots.size - 1
}
