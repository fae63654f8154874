// Builds a map around a trip: the trip comes first, and then its stones are raised to keep it dry.
import random { Rng }
import ../rules/puzzle { Puzzle }
import ../rules/trip { Trip }
import ../rules/valley { Spot, Valley }
import ../rules/water { Split, Stream }
import ./braid { Reach }
import ./plan { Plan }

// `rescues` and `least_par` are aims. Drafts are made until the quickest trip across one uses that
// many stones that only a flipped gate kept dry, and takes that many minutes.
pub data Recipe { reach: Reach, gates: Size, markers: Size, rescues: Size = 0, least_par: Size = 0 }

const most_drafts = 40

// The planned trip gets home this long before the flood.
const spare_minutes = 9

// The same recipe and seed always give the same map.
pub fn build(recipe: Recipe, seed: Int) -> Puzzle {
  var rng = random.new(seed)
  var best = solved_draft(recipe, edit rng), least = shortfall(best, recipe)
  for _ in 1..most_drafts {
    if least == 0 { break }
    next = solved_draft(recipe, edit rng)
    short = shortfall(next, recipe)
    if short < least { (best, least) = (next, short) }
  }

  best
}

// A first plan tends to wander. So the map is built again around the quickest trip across it, which
// leaves little time to spare.
fn solved_draft(recipe: Recipe, edit rng: Rng) -> Puzzle {
  (bare, route) = lay_out(recipe, edit rng)
  loose = solve(build_around(bare, route, edit rng))
  solve(build_around(bare, loose.best.route, edit rng))
}

fn solve(take built: Valley) -> Puzzle {
  Puzzle.solve(built) else panic("the trip that a map was built around doesn't work")
}

// Returns a valley whose stones have no height yet, and a route to build it around.
fn lay_out(recipe: Recipe, edit rng: Rng) -> (Valley, List<Size>) {
  junctions = braid.lay_junctions(recipe.reach, recipe.gates, edit rng)

  // allow(slow-guard): it's checked once for each draft.
  stream = Stream { junctions, first_melt: recipe.reach.width * 2 }
  spots = braid.lay_spots(recipe.reach, stream.junctions)
  Plan { route, markers } = Plan(spots, recipe.markers, edit rng)

  // allow(slow-guard): it's checked once for each draft.
  (Valley { stream, spots, camp: route[0], markers, flood_minute: 0 }, route)
}

fn build_around(bare: Valley, route: [Size], edit rng: Rng) -> Valley {
  var spots = bare.spots

  // Every stone gets a height that would do at some time, so that the route's don't stand out.
  for edit spot in spots {
    flips = bare.flips(route[..rng.below(route.size)])
    raise(edit spot, bare.stream.flow(rng.below(route.size), flips))
  }

  for minute, spot in route {
    grace = rng.between(2, spare_minutes)
    raise(edit spots[spot], bare.stream.flow(minute + grace, bare.flips(route[..minute])))
  }

  // allow(slow-guard): it's checked twice for each draft.
  Valley { ..bare, spots, flood_minute: route.size - 1 + spare_minutes }
}

// Makes a stone just high enough to stand clear of that flow, unless it already does.
fn raise(edit spot: Spot, flow: [Split]) {
  if spot.footing is :stone(channel, height) {
    spot.footing = :stone(channel, max(height, flow[channel.from].on(channel.side) + 1))
  }
}

// How far a map is from its recipe's aims, where 0 meets them.
fn shortfall(drafted: Puzzle, recipe: Recipe) -> Int {
  too_short = max(0, recipe.least_par - drafted.par())
  too_plain = max(0, recipe.rescues - count_rescues(drafted.best))
  has_idle_gates = recipe.gates > 0 and not needs_gates(drafted.best.valley)
  too_short + 4 * too_plain + (if has_idle_gates { 20 } else { 0 })
}

// Counts the stones on a trip that would have been under water if no gate had been flipped.
fn count_rescues(best: Trip) -> Size {
  var rescued = Set<Size>()
  for minute, spot in best.route {
    if not best.valley.is_dry(spot, minute, []) { rescued.add(spot) }
  }

  rescued.size
}

// Whether there would be no way home if the gates were rusted solid.
pub fn needs_gates(drafted: Valley) -> Bool {
  spots = drafted.spots.map(spot => if spot.gate() is none {
    spot
  } else {
    Spot { ..spot, footing: :gravel }
  })

  // allow(slow-guard): it's checked once for each draft.
  Puzzle.solve(Valley { ..drafted, spots }) is none
}
