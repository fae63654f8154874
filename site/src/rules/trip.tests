import ./ford { camp, far_bank, ford, gate, high_stone, island, low_stone, walk }

test "a stone is under water until its gate is flipped" {
  expect walk(ford(), [low_stone]) fails Refusal.under_water
  expect walk(ford(), [gate, camp, low_stone]).minutes() == 3
}

test "passing a gate again drowns the stone that it saved" {
  expect walk(ford(), [gate, far_bank, gate, camp, low_stone]) fails Refusal.under_water
}

test "a stone is judged at the minute when she lands on it" {
  var valley = ford()
  valley.stream.first_melt = 6
  expect walk(valley, [gate, far_bank, high_stone]).here() == high_stone
  valley.stream.first_melt = 7
  expect walk(valley, [gate, far_bank, high_stone]) fails Refusal.under_water
}

test "she can only hop to a neighbor" {
  expect walk(ford(), [each(camp, island, far_bank, 99)]) fails Refusal.out_of_reach
}

test "she's home only when she's in camp with every marker" {
  there_and_back: List<Size> = [gate, camp, low_stone, island, low_stone, camp]
  expect walk(ford(), there_and_back).is_home()
  expect not walk(ford(), there_and_back[..each(0..6)]).is_home()

  short = walk(ford(markers: [island, far_bank]), there_and_back)
  expect not short.is_home() and short.markers_left() == [far_bank]
  expect walk(ford(), there_and_back + [gate]) fails Refusal.already_home
}

test "the flood covers even the gravel and the gates" {
  expect walk(ford(flood_minute: 3), [gate, camp]).minutes() == 2
  expect walk(ford(flood_minute: 3), [gate, camp, gate]) fails Refusal.under_water
  expect walk(ford(flood_minute: 2), [gate, camp]) fails Refusal.under_water
}

test "going back in time puts the gates back" {
  trip = walk(ford(), [gate, far_bank, gate])
  expect trip.until(0).flips() == [] and trip.until(2).flips() == [0]
  expect trip.until(9).flips() == [0, 0]
}

test "the way to a neighbor is one hop, even if there's also a way in two" {
  var valley = ford()
  valley.spots[camp].neighbors.push(far_bank)
  expect Trip(valley).way_to(far_bank) == [far_bank]
  expect Trip(valley).way_to(island) == [low_stone, island]
}
