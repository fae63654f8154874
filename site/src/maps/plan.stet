// Plans the trip that a map will be built around, before any stone has a height.
import random { Rng }
import ../rules/routes { is_joined }
import ../rules/valley { Spot }

pub data Plan { route: List<Size>, markers: List<Size> }

// The trip leaves a camp on the right bank, and calls at a gate on the way to most of its markers.
pub fn Plan.new(spots: [Spot], marker_count: Size, edit rng: Rng) -> Plan {
  claim is_joined(spots, result.route) and result.route.first() == result.route.last()
  claim every marker in result.markers { result.route.has(marker) }

  var unused = List<Size>.filled_by(spots.size, spot => spot)
  rng.shuffle(edit unused)
  camp = unused.max_by(spot => spots[spot].place.across) else panic("a map has no spots")
  var gates = unused.filter(spot => spots[spot].gate() is not none)
  unused.retain(spot => spots[spot].gate() is none)

  var plan = Plan { route: [camp], markers: scatter(spots, unused, camp, marker_count) }
  var left = copy plan.markers
  while take_nearest(spots, edit left, plan.end()) is some(marker) {
    invariant every wanted in plan.markers { left.has(wanted) or plan.route.has(wanted) }

    if take_nearest(spots, edit gates, marker) is some(gate) { plan.walk_to(spots, gate, edit rng) }
    plan.walk_to(spots, marker, edit rng)
  }

  plan.walk_to(spots, camp, edit rng)
  plan
}

fn Plan.end(self) -> Size { @route[@route.size - 1] }

fn distance(spots: [Spot], from: Size, to: Size) -> Int {
  (one, other) = (spots[from].place, spots[to].place)
  (one.along - other.along).abs() + (one.across - other.across).abs()
}

// Picks the first choices that are more than a hop from the camp and from each other.
fn scatter(spots: [Spot], choices: [Size], camp: Size, count: Size) -> List<Size> {
  var taken: List<Size> = [camp]
  for choice in choices {
    if taken.size <= count and taken.all(other => distance(spots, choice, other) > 2) {
      taken.push(choice)
    }
  }

  taken[1..]
}

fn take_nearest(spots: [Spot], edit choices: List<Size>, to: Size) -> Size? {
  choices.sort_by(choice => -distance(spots, choice, to))
  choices.pop()
}

// Goes on to `goal` by one of the shortest ways.
fn Plan.walk_to(edit self, spots: [Spot], goal: Size, edit rng: Rng) {
  proved require is_joined(spots, @route)
  claim is_joined(spots, @route) and (old @route).is_prefix_of(@route) and @route.last() == goal
  claim @markers == old @markers

  hops = hops_from(spots, goal)
  while @end() != goal {
    here = @end()
    nearer = spots[here].neighbors.filter(spot => hops[spot] < hops[here])
    @route.push(rng.choice(nearer) else panic("a spot can't be reached"))
  }
}

fn hops_from(spots: [Spot], start: Size) -> List<Int> {
  var hops = List.filled(spots.size, Int.max_value()), waiting = Deque<Size>()
  hops[start] = 0
  waiting.push_back(start)
  while waiting.pop_front() is some(spot) {
    for next in spots[spot].neighbors {
      if hops[next] <= hops[spot] + 1 { continue }
      hops[next] = hops[spot] + 1
      waiting.push_back(next)
    }
  }

  hops
}
