// Builds a map around a trip: the trip comes first, and then its stones are raised to keep it dry.
import random { Rng }
import ../rules/puzzle { Puzzle }
import ../rules/routes { ends_at_home, is_joined, works }
import ../rules/trip { Trip }
import ../rules/valley { Spot, Valley }
import ../rules/water { Split, Stream }
import ./braid { Reach }
import ./plan { Plan }

// `rescues` and `least_par` are aims. Drafts are made until the quickest trip across one uses that
// many stones that only a flipped gate kept dry, and takes that many minutes.
pub data Recipe { reach: Reach, gates: Size, markers: Size, rescues: Size = 0, least_par: Size = 0 }

const most_drafts = 40

// The planned trip gets home this long before the flood.
const spare_minutes = 9

// The same recipe and seed always give the same map.
pub fn build(recipe: Recipe, seed: Int) -> Puzzle {
  var rng = random.new(seed)
  var best = solved_draft(recipe, edit rng), least = shortfall(best, recipe)
  for _ in 1..most_drafts {
    if least == 0 { break }
    next = solved_draft(recipe, edit rng)
    short = shortfall(next, recipe)
    if short < least { (best, least) = (next, short) }
  }

  best
}

// A first plan tends to wander. So the map is built again around the quickest trip across it, which
// leaves little time to spare.
fn solved_draft(recipe: Recipe, edit rng: Rng) -> Puzzle {
  (bare, route) = lay_out(recipe, edit rng)
  loose = Puzzle.solve(build_around(bare, route, edit rng)) else no_trip_works()
  Puzzle.solve(build_around(bare, loose.best.route, edit rng)) else no_trip_works()
}

fn no_trip_works() -> never {
  // Every map is built around a trip that works, so it's proved that this is never called.
  proved require false

  panic("the trip that a map was built around doesn't work")
}

// Whether a route would get her home with every marker, if it weren't for the water.
spec fn is_round(bare: Valley, route: [Size]) -> Bool {
  route.first() == bare.camp and is_joined(bare.spots, route) and ends_at_home(bare, route)
}

// Returns a valley whose stones have no height yet, and a route to build it around.
fn lay_out(recipe: Recipe, edit rng: Rng) -> (Valley, List<Size>) {
  claim is_round(result.0, result.1)

  junctions = braid.lay_junctions(recipe.reach, recipe.gates, edit rng)

  // allow(slow-guard): it's checked once for each draft.
  stream = Stream { junctions, first_melt: recipe.reach.width * 2 }
  spots = braid.lay_spots(recipe.reach, stream.junctions)
  Plan { route, markers } = Plan(spots, recipe.markers, edit rng)

  // allow(slow-guard): it's checked once for each draft.
  (Valley { stream, spots, camp: route[0], markers, flood_minute: 0 }, route)
}

fn build_around(bare: Valley, route: [Size], edit rng: Rng) -> Valley {
  proved require is_round(bare, route)
  claim works(result, route)
  claim result.camp == bare.camp
    and result.markers == bare.markers
    and are_raised(bare.spots, result.spots)

  var spots = bare.spots

  // Every stone gets a height that would do at some time, so that the route's don't stand out.
  for edit spot in spots {
    flips = bare.flips(route[..rng.below(route.size)])
    raise(edit spot, bare.stream.flow(rng.below(route.size), flips))
  }

  for minute, spot in route {
    invariant every earlier in 0..minute {
      route[earlier] < spots.size
        and spots[route[earlier]].clears(bare.stream, earlier, bare.setting(route[..earlier]))
    }

    grace = rng.between(2, spare_minutes)
    raise(edit spots[spot], bare.stream.flow(minute + grace, bare.flips(route[..minute])))
    proof routes.early_is_no_worse(
      spots[spot],
      bare.stream,
      minute,
      minute + grace,
      bare.setting(route[..minute]),
    )
  }

  // allow(slow-guard): it's checked twice for each draft.
  built = Valley { ..bare, spots, flood_minute: route.size - 1 + spare_minutes }
  prove every minute in 0..route.size {
    built.setting(route[..minute]) == bare.setting(route[..minute])
  } by {
    raising_moves_no_gate(bare, built, route[..minute])
  }

  built
}

// Whether the spots are as they were, but for stones that have been made higher.
spec fn are_raised(before: [Spot], after: [Spot]) -> Bool {
  before.size == after.size and every at, spot in after { is_raised(before[at], spot) }
}

spec fn is_raised(before: Spot, after: Spot) -> Bool {
  after.neighbors == before.neighbors and match before.footing {
    :stone(channel, low) => after.footing is :stone(same, high) and same == channel and high >= low
    else => after.footing == before.footing
  }
}

proof fn raising_moves_no_gate(bare: Valley, built: Valley, route: [Size]) {
  require are_raised(bare.spots, built.spots) and identical(bare.stream, built.stream)
  claim built.setting(route) == bare.setting(route)
}

// Makes a stone just high enough to stand clear of that flow, unless it already does.
fn raise(edit spot: Spot, flow: [Split]) {
  claim is_raised(old spot, spot) and spot.is_above(flow)

  if spot.footing is :stone(channel, height) {
    spot.footing = :stone(channel, max(height, flow[channel.from].on(channel.side) + 1))
  }
}

// How far a map is from its recipe's aims, where 0 meets them.
fn shortfall(drafted: Puzzle, recipe: Recipe) -> Int {
  too_short = max(0, recipe.least_par - drafted.par())
  too_plain = max(0, recipe.rescues - count_rescues(drafted.best))
  has_idle_gates = recipe.gates > 0 and not needs_gates(drafted.best.valley)
  too_short + 4 * too_plain + (if has_idle_gates { 20 } else { 0 })
}

// Counts the stones on a trip that would have been under water if no gate had been flipped.
fn count_rescues(best: Trip) -> Size {
  var rescued = Set<Size>()
  for minute, spot in best.route {
    if not best.valley.is_dry(spot, minute, []) { rescued.add(spot) }
  }

  rescued.size
}

// Whether there would be no way home if the gates were rusted solid.
pub fn needs_gates(drafted: Valley) -> Bool {
  spots = drafted.spots.map(spot => if spot.gate() is none {
    spot
  } else {
    Spot { ..spot, footing: :gravel }
  })

  // allow(slow-guard): it's checked once for each draft.
  Puzzle.solve(Valley { ..drafted, spots }) is none
}
