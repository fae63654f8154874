// Finds the quickest way to finish a trip.
import ./routes { can_hop, ends_at_home, finishes, is_lawful }
import ./trip { Trip }
import ./valley { Valley }
import ./water { Minute, Side, Split }

part solver_proof

// All that matters about a route so far. `flipped` has a bit for each of the valley's gates, and
// `missing` has one for each marker that's still out.
data State { spot: Size, flipped: Int, missing: Int }

// Only the proof uses `start`, the route so far, and `minutes`, when each state was first reached.
type Search {
  valley: Valley,
  gates: List<Size>,
  came_from: Map<State, State?> = Map(),
  start: ProofOnly<List<Size>>,
  minutes: ProofOnly<SpecMap<State, Minute>> = proof_only(SpecMap<State, Minute>()),
}
  claim is_lawful(@valley, @start) and lists_gates(@valley, @gates)
  claim every state: State { @came_from.has(state) == @minutes.has(state) }
  claim every state, _ in @came_from { is_tidy(@valley, @gates, state) }
  // Each state is where she starts, or a lawful hop on from the one that it came from.
  claim every state: State {
    if @came_from.get(state) is some(none) {
      describes(@valley, @gates, state, @start) and @minutes.get(state) == @start.size - 1
    }
  }
  claim every state: State {
    if @came_from.get(state) is some(some(before)) {
      @minutes.get(before) is some(minute)
        and @minutes.get(state) == minute + 1
        and may_hop(@valley, @gates, before, state.spot, minute + 1)
        and is_landing(@valley, @gates, before, state.spot, state)
    }
  }

// Returns the fewest hops that bring her home with every marker, or none if nothing does.
//
// The search goes a minute at a time, and keeps only the first visit to each state. That loses
// nothing, since the water only rises (`early_is_no_worse`).
pub fn quickest_finish(trip: Trip) -> List<Size>? {
  claim if result is some(hops) { finishes(trip.valley, trip.route, trip.route + hops) }
  claim every route: List<Size> {
    if finishes(trip.valley, trip.route, route) {
      result is some(hops) and trip.route.size + hops.size <= route.size
    }
  }

  valley = trip.valley
  var search = Search {
    valley,
    gates: valley.spots.filter_map(spot => spot.gate()),
    start: proof_only(trip.route),
  }

  var start = State { spot: valley.camp, flipped: 0, missing: (1 << valley.markers.size) - 1 }
  for at, spot in trip.route {
    invariant is_tidy(valley, search.gates, start)
      and describes(valley, search.gates, start, trip.route[..at])

    spec before = start
    start = search.after_landing(start, spot)
    proof landing_is_described(valley, search.gates, before, trip.route[..at], spot, start)
  }

  search.came_from[start] = none
  search.minutes = proof_only(search.minutes.with_entry(start, trip.minutes()))

  var reached: List<State> = [start], minute = trip.minutes()
  while not reached.is_empty() {
    // Earlier minutes have been searched in full, and `reached` has all that's new at this one.
    invariant search.is_done_before(minute) and is_frontier(search.minutes, reached, minute)

    home = reached.first_where(state => state.spot == valley.camp and state.missing == 0)
    if home is some(state) {
      proof search.none_finish_before(start, minute)
      return search.hops_to(state)
    }

    minute += 1
    reached = search.spread(reached, minute)
  }

  proof search.none_finish_before(start, Int.max_value())
  none
}

// Returns the new states that a hop which lands at `minute` can reach.
fn Search.spread(edit self, states: [State], minute: Minute) -> List<State> {
  proved require @is_done_before(minute - 1) and is_frontier(@minutes, states, minute - 1)
  proved require every state in states { not is_home(@valley, state) }
  claim identical(@valley, old @valley) and @gates == old @gates and @start == old @start
  claim keeps_visits(old @minutes, @minutes)
  claim @is_done_before(minute) and is_frontier(@minutes, result, minute)

  if minute >= @valley.flood_minute { return [] }
  var flows = Map<Int, List<Split>>(), reached = List<State>()
  for at, state in states {
    invariant identical(@valley, old @valley) and @gates == old @gates and @start == old @start
    invariant keeps_visits(old @minutes, @minutes)
    invariant adds_visits(old @minutes, @minutes, reached, minute)
    invariant every done in states[..at] { is_spread(@valley, @gates, @minutes, done, minute) }
    invariant every flipped, flow in flows {
      is_flow(@valley, flow, minute, setting_of(@valley, @gates, flipped))
    }

    if not flows.has(state.flipped) { flows[state.flipped] = @flow(state, minute) }
    flow = flows.get(state.flipped) else panic("the flow was just added")
    for nth, to in @valley.spots[state.spot].neighbors {
      invariant identical(@valley, old @valley) and @gates == old @gates and @start == old @start
      invariant keeps_visits(old @minutes, @minutes)
      invariant adds_visits(old @minutes, @minutes, reached, minute)
      invariant every done in states[..at] { is_spread(@valley, @gates, @minutes, done, minute) }
      invariant every tried in @valley.spots[state.spot].neighbors[..nth] {
        is_tried(@valley, @gates, @minutes, state, tried, minute)
      }

      if not @valley.spots[to].is_above(flow) { continue }
      next = @after_landing(state, to)
      if @came_from.has(next) { continue }
      @came_from[next] = state
      @minutes = proof_only(@minutes.with_entry(next, minute))
      reached.push(next)
    }
  }

  reached
}

fn Search.flow(self, state: State, minute: Minute) -> List<Split> {
  proved require is_tidy(@valley, @gates, state)
  claim is_flow(@valley, result, minute, setting_of(@valley, @gates, state.flipped))

  var flips = List<Size>()
  for bit, gate in @gates {
    invariant every at: Size {
      flips.count(flip => flip == at)
        == (if @gates.find(at) is some(its) and its < bit and is_set(state.flipped, its) {
          1
        } else {
          0
        })
    }

    if (state.flipped >> bit) & 1 == 1 { flips.push(gate) }
  }

  prove @valley.stream.setting(flips) == setting_of(@valley, @gates, state.flipped)
  @valley.stream.flow(minute, flips)
}

fn Search.after_landing(self, state: State, spot: Size) -> State {
  claim is_landing(@valley, @gates, state, spot, result)
  claim if is_tidy(@valley, @gates, state) { is_tidy(@valley, @gates, result) }

  var next = State { ..state, spot }
  if @valley.spots[spot].gate() is some(gate) and @gates.find(gate) is some(bit) {
    next.flipped ^= 1 << bit
  }

  for bit, marker in @valley.markers {
    invariant every k in 0..63 {
      is_set(next.missing, k)
        == (is_set(state.missing, k) and not (k < bit and @valley.markers[k] == spot))
    }

    if marker == spot { next.missing &= ~(1 << bit) }
  }

  next
}

fn Search.hops_to(self, last: State) -> List<Size> {
  proved require @came_from.has(last)
  claim @leads_to(@start + result, last)

  var hops = List<Size>(), state = last
  proof @route_leads_there(last)
  while @came_from.get(state) is some(some(before)) {
    invariant @came_from.has(state) and @route_to(last) == @route_to(state) + hops.reversed()

    hops.push(state.spot)
    state = before
  }

  hops.reversed()
}
