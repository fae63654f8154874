import ../rules/water { Stream }

type Length = Int where 2 <= it <= 8
type Width = Int where 2 <= it <= 5

test "all that leaves the glacier reaches the foot of the valley" (
  seed: Int,
  length: Length,
  width: Width,
  minute: u8,
  flips: List<Size>,
) {
  var rng = random.new(seed)
  stream = Stream { junctions: lay_junctions(Reach { length, width }, 4, edit rng), first_melt: 9 }
  var at_foot = 0
  for at, split in stream.flow(minute, flips) {
    if stream.junctions[at].place.along == length * 2 { at_foot += split.left + split.right }
  }

  expect at_foot == 9 + Int(minute)
}

test "each stone lies in its own channel, and each hop is short and goes both ways" (
  seed: Int,
  length: Length,
  width: Width,
) {
  var rng = random.new(seed)
  junctions = lay_junctions(Reach { length, width }, 4, edit rng)
  spots = lay_spots(Reach { length, width }, junctions)
  expect Set.of(spots.map(spot => spot.place)).size == spots.size

  for at, spot in spots {
    match spot.footing {
      :stone(channel, _) =>
        expect spot.place == junctions[channel.from].place.moved(1, channel.side.across)
      :gate(junction) => expect spot.place == junctions[junction].place
      :gravel => expect junctions.all(junction => junction.place != spot.place)
    }

    for neighbor in spot.neighbors {
      (from, to) = (spot.place, spots[neighbor].place)
      expect (from.along - to.along).abs() + (from.across - to.across).abs() == 2
      expect spots[neighbor].neighbors.has(at)
    }
  }
}

// `Trip.way_to` tries only the first way, and a Valley doesn't check what its gates' spots name.
test "there's one way to a spot that's two hops off, and each gate has just one spot" (
  seed: Int,
  length: Length,
  width: Width,
) {
  var rng = random.new(seed)
  junctions = lay_junctions(Reach { length, width }, 4, edit rng)
  spots = lay_spots(Reach { length, width }, junctions)
  for at, spot in spots {
    beyond = spot.neighbors.flat_map(next => spots[next].neighbors.filter(far => far != at))
    expect Set.of(beyond).size == beyond.size
  }

  gates = List<Size>
    .filled_by(junctions.size, at => at)
    .filter(at => junctions[at].outlet is :gate(_, _, _))
  expect spots.filter_map(spot => spot.gate()).sorted() == gates
}
