import ./ford { camp, far_bank, ford, gate, high_stone, island, low_stone, walk }

test "a hint goes on from the route's end while she can still get home" {
  expect Hint.for_trip(Trip(ford())) == Hint { minute: 0, spot: gate, home_at: 6 }
  expect Hint.for_trip(walk(ford(), [gate, far_bank]))
    == Hint { minute: 2, spot: high_stone, home_at: 6 }
}

test "a hint goes back to her last chance, however long ago that was" {
  dawdled: List<Size> = [gate, far_bank, gate, camp, gate, camp]
  expect Hint.for_trip(walk(ford(flood_minute: 7), dawdled[..each(3..7)]))
    == Hint { minute: 2, spot: high_stone, home_at: 6 }
}

test "there's no hint once she's home, or on a map that can't be finished" {
  expect Hint.for_trip(walk(ford(), [gate, camp, low_stone, island, low_stone, camp])) is none
  expect Hint.for_trip(walk(ford(flood_minute: 6), [gate])) is none
}
