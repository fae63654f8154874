import ./ford { camp, far_bank, ford, gate, high_stone, island, low_stone, walk }
import ./valley { Valley }

// The visit that's chosen, how its way ends, and at what minute.
fn outcome(hops: [Size], line: [Size], valley: Valley = ford()) -> (Int, Ending, Int)? {
  chosen = try Way.choose(walk(valley, hops), walk(valley, line))
  (chosen.visit, chosen.ending, chosen.trip.minutes())
}

const there_and_back: List<Size> = [gate, camp, low_stone, island, low_stone, camp]

expect outcome([gate, far_bank], there_and_back) is none

test "the line's hops are judged with the gates as she now leaves them" {
  expect outcome([gate, far_bank, gate], there_and_back) == (1, :stopped(low_stone), 4)
}

test "they're judged at their new minutes, and the melt stops her as any water does" {
  late: List<Size> = [gate, camp, low_stone, camp, low_stone, island]
  expect outcome(late, [gate, camp, low_stone, island, high_stone]) == (4, :stopped(high_stone), 6)
  expect outcome(late, there_and_back, ford(flood_minute: 9)) == (4, :home, 8)
  expect outcome(late, there_and_back, ford(flood_minute: 8)) == (4, :stopped(camp), 7)
}

test "a way ends as soon as she's home, though the line goes on" {
  line: List<Size> = [gate, camp, low_stone, camp, gate]
  expect outcome(there_and_back[..5], line) == (3, :home, 6)
}

test "an earlier visit wins if it gets her home sooner" {
  way_round: List<Size> = [low_stone, island, high_stone, far_bank, gate, camp]
  line = there_and_back[..3] + [camp] + way_round
  var valley = ford()
  valley.stream.first_melt = 1
  expect outcome(there_and_back[..5], line, valley) == (3, :home, 6)
}

test "short of home, the way that fetches most wins, and then the latest" {
  line: List<Size> = [gate, camp, low_stone, island, low_stone]
  expect outcome(line[..3], line) == (3, :ran_out, 5)
  expect outcome(line, line) == (5, :ran_out, 5)
}
