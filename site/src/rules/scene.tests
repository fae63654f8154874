import ./ford { camp, far_bank, ford, gate, high_stone, low_stone, walk }

test "a scene has the gates as they were at its minute" {
  trip = walk(ford(), [gate, far_bank, gate])
  sides = [0, 1, 2, 3, 9].map(minute => Scene(trip, minute).open_side(0))
  expect sides == [Side.left, :right, :right, :left, :left]
}

test "a stone counts down to its last dry minute" {
  trip = walk(ford(), [gate])
  outlooks = [0, 1, 5, 6].map(minute => Scene(trip, minute).outlook(high_stone))
  expect outlooks == [Outlook.dry_until_flood, :dry_for(4), :dry_for(0), :under_water]
  expect Scene(trip, 11).outlook(camp) == :dry_until_flood
  expect Scene(trip, 12).outlook(camp) == :under_water
}

test "a flip gives one stone the time that it takes from another" {
  scene = Scene(Trip(ford()), 0)
  expect scene.minutes_gained(low_stone, 0) == 12
  expect scene.minutes_gained(high_stone, 0) == -6
  expect scene.minutes_gained(camp, 0) == 0
}
