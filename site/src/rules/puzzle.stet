import ./solver
import ./trip { Trip }
import ./valley { Valley }

// A map that can be played. It's held as the quickest trip across it, so there's no way to have a
// Puzzle without a trip that works.
pub type Puzzle { pub readonly best: Trip }
  claim @best.is_home()

// Returns none if no trip works. The solver only proposes hops, and the rules judge each one.
pub fn Puzzle.solve(take valley: Valley) -> Puzzle? {
  var best = Trip(valley)
  hops = try solver.quickest_finish(best)
  for spot in hops {
    best.hop(spot) catch _ { return none }
  }

  if best.is_home() { Puzzle { best } } else { none }
}

pub fn Puzzle.par(self) -> Int { @best.minutes() }

pub fn Puzzle.start(self) -> Trip {
  // The player sets out on the very map that the best trip crosses.
  claim identical(result.valley, @best.valley) and result.route == @best.route[..1]

  Trip(@best.valley)
}
