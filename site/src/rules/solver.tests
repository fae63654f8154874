import ./ford { camp, far_bank, ford, gate, high_stone, island, low_stone, walk }

test "the quickest trip flips the gate to drain the low stone" {
  expect quickest_finish(Trip(ford())) == some([gate, camp, low_stone, island, low_stone, camp])
}

test "a finish starts from the gates and markers as she has left them" {
  trip = walk(ford(), [gate, far_bank, high_stone, island])
  expect quickest_finish(trip) == some([low_stone, camp])
}

test "there's no finish if the flood comes first" {
  expect quickest_finish(Trip(ford(flood_minute: 7))) is not none
  expect quickest_finish(Trip(ford(flood_minute: 6))) is none
}

// Tries every route, by the rules themselves.
fn fewest_minutes(trip: Trip) -> Int? {
  if trip.is_home() { return trip.minutes() }
  trip.neighbors()
    .filter_map(to => {
      var longer = copy trip
      longer.hop(to) catch _ { return none }
      fewest_minutes(longer)
    })
    .min()
}

test "the solver agrees with trying every route" {
  var valley =
    ford(markers: [each(island, high_stone), each(far_bank, low_stone, gate)], flood_minute: 11)
  valley.stream.first_melt = each(0..10)
  expect quickest_finish(Trip(valley))?.size == fewest_minutes(Trip(valley))
}
