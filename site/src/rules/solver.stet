// Finds the quickest way to finish a trip.
import ./trip { Trip }
import ./valley { Valley }
import ./water { Minute, Split }

// All that matters about a route so far. `flipped` has a bit for each of the valley's gates, and
// `missing` has one for each marker that's still out.
data State { spot: Size, flipped: Int, missing: Int }

type Search { valley: Valley, gates: List<Size>, came_from: Map<State, State?> = Map() }

// Returns the fewest hops that bring her home with every marker, or none if nothing does.
//
// The search goes a minute at a time, and keeps only the first visit to each state. That loses
// nothing, since the water only rises (`water_only_rises`).
pub fn quickest_finish(trip: Trip) -> List<Size>? {
  valley = trip.valley
  var search = Search { valley, gates: valley.spots.filter_map(spot => spot.gate()) }
  var start = State { spot: valley.camp, flipped: 0, missing: (1 << valley.markers.size) - 1 }
  for spot in trip.route { start = search.after_landing(start, spot) }
  search.came_from[start] = none

  var reached: List<State> = [start], minute = trip.minutes()
  while not reached.is_empty() {
    home = reached.first_where(state => state.spot == valley.camp and state.missing == 0)
    if home is some(state) { return search.hops_to(state) }
    minute += 1
    reached = search.spread(reached, minute)
  }

  none
}

// Returns the new states that a hop which lands at `minute` can reach.
fn Search.spread(edit self, states: [State], minute: Minute) -> List<State> {
  if minute >= @valley.flood_minute { return [] }
  var flows = Map<Int, List<Split>>(), reached = List<State>()
  for state in states {
    if not flows.has(state.flipped) { flows[state.flipped] = @flow(state, minute) }
    flow = flows.get(state.flipped) else panic("the flow was just added")
    for to in @valley.spots[state.spot].neighbors {
      if not @valley.spots[to].is_above(flow) { continue }
      next = @after_landing(state, to)
      if @came_from.has(next) { continue }
      @came_from[next] = state
      reached.push(next)
    }
  }

  reached
}

fn Search.flow(self, state: State, minute: Minute) -> List<Split> {
  var flips = List<Size>()
  for bit, gate in @gates {
    if (state.flipped >> bit) & 1 == 1 { flips.push(gate) }
  }

  @valley.stream.flow(minute, flips)
}

fn Search.after_landing(self, state: State, spot: Size) -> State {
  var next = State { ..state, spot }
  if @valley.spots[spot].gate() is some(gate) and @gates.find(gate) is some(bit) {
    next.flipped ^= 1 << bit
  }

  for bit, marker in @valley.markers {
    if marker == spot { next.missing &= ~(1 << bit) }
  }

  next
}

fn Search.hops_to(self, last: State) -> List<Size> {
  var hops = List<Size>(), state = last
  while @came_from.get(state) is some(some(before)) {
    hops.push(state.spot)
    state = before
  }

  hops.reversed()
}
