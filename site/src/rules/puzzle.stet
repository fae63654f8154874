import ./routes { works }
import ./solver
import ./trip { Trip }
import ./valley { Valley }

// A map that can be played. It's held as the quickest trip across it, so there's no way to have a
// Puzzle without a trip that works.
pub type Puzzle { pub readonly best: Trip }
  claim @best.is_home()
  claim every route: List<Size> {
    if works(@best.valley, route) { route.size >= @best.route.size }
  }

// Returns none if no trip works. The solver only proposes hops, and the rules judge each one.
pub fn Puzzle.solve(take valley: Valley) -> Puzzle? {
  claim if result is some(solved) { identical(solved.best.valley, old valley) }
  claim every route: List<Size> {
    if works(old valley, route) { result is not none }
  }

  var best = Trip(valley)
  hops = try solver.quickest_finish(best)
  spec whole = best.route + hops
  for done, spot in hops {
    invariant identical(best.valley, old valley) and best.route == whole[..done + 1]

    best.hop(spot) catch _ { return none }
  }

  if best.is_home() { Puzzle { best } } else { none }
}

// The map with every gate starting the other way. Its stones weren't raised for that, so there may
// be no trip that works, and then it's none.
pub fn Puzzle.turned(self) -> Puzzle? { Puzzle.solve(@best.valley.turned()) }

pub fn Puzzle.par(self) -> Int { @best.minutes() }

pub fn Puzzle.start(self) -> Trip {
  // The player sets out on the very map that the best trip crosses.
  claim identical(result.valley, @best.valley) and result.route == @best.route[..1]

  Trip(@best.valley)
}

// What the score says at par: no trip across this stream is quicker.
pub proof fn no_trip_beats_par(puzzle: Puzzle, trip: Trip) {
  require identical(trip.valley, puzzle.best.valley) and trip.is_home()
  claim trip.route.size - 1 >= puzzle.par()
  claim puzzle.best.route.size - 1 == puzzle.par()
}
