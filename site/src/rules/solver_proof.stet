// Why the solver's answer is lawful, and why no route beats it. None of this is ever run.
part of solver

spec fn is_set(bits: Int, bit: Int) -> Bool { 0 <= bit < 63 and (bits >> bit) & 1 == 1 }

spec fn lists_gates(valley: Valley, gates: [Size]) -> Bool {
  every spot in valley.spots {
    if spot.gate() is some(gate) { gates.has(gate) }
  }
}

// If two spots work the same gate, only the first one's bit is used.
spec fn is_tidy(valley: Valley, gates: [Size], state: State) -> Bool {
  state.spot < valley.spots.size
    and state.flipped >= 0
    and state.missing >= 0
    and every bit, gate in gates {
      if is_set(state.flipped, bit) { gates.find(gate) == bit }
    }
}

spec fn setting_of(valley: Valley, gates: [Size], flipped: Int) -> [Bool] {
  range_list(0, valley.stream.junctions.size)
    .map(at => gates.find_where(gate => gate == at) is some(bit) and is_set(flipped, bit))
}

spec fn is_flow(valley: Valley, flow: [Split], minute: Int, setting: [Bool]) -> Bool {
  flow.size == valley.stream.junctions.size and every at, split in flow {
    every side: Side {
      split.on(side) == valley.stream.carried(at, side, minute, setting)
    }
  }
}

// Whether a route leaves her in this state.
spec fn describes(valley: Valley, gates: [Size], state: State, route: [Size]) -> Bool {
  state.spot == (route.last() else valley.camp)
    and setting_of(valley, gates, state.flipped) == valley.setting(route)
    and every bit in 0..63 {
      is_set(state.missing, bit)
        == (valley.markers.get(bit) is some(marker) and not route.has(marker))
    }
}

spec fn is_home(valley: Valley, state: State) -> Bool {
  state.spot == valley.camp and state.missing == 0
}

spec fn may_hop(valley: Valley, gates: [Size], state: State, to: Size, minute: Int) -> Bool {
  state.spot < valley.spots.size
    and valley.spots[state.spot].neighbors.has(to)
    and valley.stands_clear(to, minute, setting_of(valley, gates, state.flipped))
}

// Whether landing on `spot` turns `state` into `next`.
spec fn is_landing(valley: Valley, gates: [Size], state: State, spot: Size, next: State) -> Bool {
  opaque
  next.spot == spot
    and spot < valley.spots.size
    and (every bit in 0..63 {
      is_set(next.missing, bit) == (is_set(state.missing, bit) and valley.markers.get(bit) != spot)
    })
    and every bit in 0..63 {
      (is_set(next.flipped, bit) != is_set(state.flipped, bit))
        == (valley.spots[spot].gate() is some(gate) and gates.find(gate) == bit)
    }
    and (valley.spots[spot].gate() is not some(gate)
      or gates.find(gate) is not some(bit)
      or bit < 63)
}

proof fn landing_is_described(
  valley: Valley,
  gates: [Size],
  state: State,
  route: [Size],
  spot: Size,
  next: State,
) {
  require lists_gates(valley, gates) and describes(valley, gates, state, route)
  require is_landing(valley, gates, state, spot, next)
  claim describes(valley, gates, next, route + [spot])
}

// The first half: each state that the search has seen is at the end of a lawful route.

spec fn Search.route_to(self, state: State) -> [Size] {
  decreases @minutes.get(state) else 0

  if @came_from.get(state) is some(some(before)) {
    @route_to(before) + [state.spot]
  } else {
    @start
  }
}

spec fn Search.leads_to(self, route: [Size], state: State) -> Bool {
  is_lawful(@valley, route)
    and describes(@valley, @gates, state, route)
    and @minutes.get(state) == route.size - 1
}

proof fn Search.route_leads_there(self, state: State) {
  require @came_from.has(state)
  decreases @minutes.get(state) else 0
  claim @leads_to(@route_to(state), state)

  if @came_from.get(state) is some(some(before)) {
    @route_leads_there(before)
    landing_is_described(@valley, @gates, before, @route_to(before), state.spot, state)
  }
}

// The second half: wherever a lawful route gets to, the search has been there as early.

spec fn is_frontier(minutes: SpecMap<State, Minute>, states: [State], minute: Int) -> Bool {
  (every state in states { minutes.get(state) == minute }) and every state: State {
    if minutes.get(state) is some(first) { first < minute or states.has(state) }
  }
}

spec fn keeps_visits(before: SpecMap<State, Minute>, after: SpecMap<State, Minute>) -> Bool {
  every state: State {
    if before.has(state) { after.get(state) == before.get(state) }
  }
}

spec fn adds_visits(
  before: SpecMap<State, Minute>,
  after: SpecMap<State, Minute>,
  added: [State],
  minute: Int,
) -> Bool {
  (every state in added { after.get(state) == minute }) and every state: State {
    if after.has(state) { before.has(state) or added.has(state) }
  }
}

// If that hop is open at that minute, the state that it leads to has been reached by then.
spec fn is_tried(
  valley: Valley,
  gates: [Size],
  minutes: SpecMap<State, Minute>,
  state: State,
  to: Size,
  minute: Int,
) -> Bool {
  not may_hop(valley, gates, state, to, minute) or any next: State {
    is_landing(valley, gates, state, to, next)
      and minutes.get(next) is some(first)
      and first <= minute
  }
}

spec fn is_spread(
  valley: Valley,
  gates: [Size],
  minutes: SpecMap<State, Minute>,
  state: State,
  minute: Int,
) -> Bool {
  every to: Size { is_tried(valley, gates, minutes, state, to, minute) }
}

// No state that was reached before that minute is home, and every hop from one has been tried.
spec fn Search.is_done_before(self, minute: Int) -> Bool {
  every state: State {
    if @minutes.get(state) is some(first) and first < minute {
      not is_home(@valley, state) and is_spread(@valley, @gates, @minutes, state, first + 1)
    }
  }
}

spec fn Search.has_matched(self, route: [Size]) -> Bool {
  any state: State {
    describes(@valley, @gates, state, route)
      and @minutes.get(state) is some(first)
      and first < route.size
  }
}

proof fn Search.keeps_up(self, route: [Size], to: Size, minute: Int) {
  require @has_matched(route)
    and can_hop(@valley, route, to)
    and @is_done_before(minute)
    and route.size <= minute
  claim @has_matched(route + [to])

  prove every state: State {
    if describes(@valley, @gates, state, route)
        and @minutes.get(state) is some(first)
        and first < route.size {
      @has_matched(route + [to])
    }
  } by {
    landing = (@minutes.get(state) else 0) + 1
    routes.early_is_no_worse(
      @valley.spots[to],
      @valley.stream,
      landing,
      route.size,
      @valley.setting(route),
    )
    prove every next: State {
      if is_landing(@valley, @gates, state, to, next) {
        describes(@valley, @gates, next, route + [to])
      }
    } by {
      landing_is_described(@valley, @gates, state, route, to, next)
    }
  }
}

proof fn Search.misses_nothing(self, route: [Size], size: Int, minute: Int) {
  require @has_matched(@start) and @start.is_prefix_of(route) and is_lawful(@valley, route)
  require @is_done_before(minute) and @start.size <= size <= route.size <= minute
  decreases size
  claim @has_matched(route[..size])

  if size > @start.size {
    @misses_nothing(route, size - 1, minute)
    @keeps_up(route[..size - 1], route[size - 1], minute)
  }
}

proof fn Search.none_finish_before(self, start: State, minute: Int) {
  require describes(@valley, @gates, start, @start) and @minutes.get(start) == @start.size - 1
  require @is_done_before(minute)
  claim every route: List<Size> {
    if finishes(@valley, @start, route) { route.size > minute }
  } by {
    if route.size <= minute { @misses_nothing(route, route.size, minute) }
  }
}
