type Length = Int where 3 <= it <= 7
type Width = Int where 2 <= it <= 5
type Few = Int where 1 <= it <= 5

fn plain_recipe(length: Size, width: Size, gates: Size, markers: Size) -> Recipe {
  Recipe { reach: Reach { length, width }, gates, markers }
}

test "the trip that a map is built around works, and par is no slower" (
  seed: Int,
  length: Length,
  width: Width,
  gates: Few,
  markers: Few,
) {
  set_time_limit(120s)
  var rng = random.new(seed)
  (bare, route) = lay_out(plain_recipe(length, width, gates, markers), edit rng)
  drafted = build_around(bare, route, edit rng)
  var walked = Trip(drafted)
  for spot in route[1..] {
    if not walked.is_home() { walked.hop(spot) }
  }

  expect walked.is_home()
  expect Puzzle.solve(drafted) is some(solved) and 0 < solved.par() <= walked.minutes()
}

// Follows every lawful trip a minute at a time. Unlike the solver, it doesn't assume that it's best
// to get somewhere early.
fn slow_par(drafted: Valley) -> Int {
  var trips: List<Trip> = [Trip(drafted)]
  while not trips.any(walked => walked.is_home()) {
    var next = Map<(Size, List<Size>, List<Bool>), Trip>()
    for walked in trips {
      for to in walked.neighbors() {
        var longer = walked
        longer.hop(to) catch _ { continue }
        flipped =
          List.filled_by(drafted.stream.junctions.size, at => water.is_flipped(at, longer.flips()))
        next[(to, longer.markers_left(), flipped)] = longer
      }
    }

    expect next.size > 0
    trips = next.values()
  }

  trips[0].minutes()
}

test "no trip beats par" {
  set_time_limit(120s)
  built = build(Recipe { ..plain_recipe(4, 3, 3, 3), rescues: 2 }, each(0..40))
  expect built.par() == slow_par(built.best.valley)
}
