// A valley that's small enough to work out by hand.
import ./trip { Trip }
import ./valley { Spot, Valley }
import ./water { Channel, Junction, Stream }

pub const camp = 0
pub const gate = 1
pub const low_stone = 2
pub const island = 3
pub const high_stone = 4
pub const far_bank = 5

// One gate parts the stream round an island, and at first it sends all of it over the low stone.
// The melt is 4 units and the minute, so the high stone can stand in it until minute 6.
//
//     camp --------- gate --------- far bank
//        \                          /
//       low stone - island - high stone
pub fn ford(markers: List<Size> = [island], flood_minute: Size = 12) -> Valley {
  junctions: List<Junction> = [
    Junction { outlet: :gate(1, 2, :left) },
    Junction { outlet: :mouth },
    Junction { outlet: :mouth },
  ]
  spots: List<Spot> = [
    Spot { footing: :gravel, neighbors: [gate, low_stone] },
    Spot { footing: :gate(0), neighbors: [camp, far_bank] },
    Spot { footing: :stone(Channel { from: 0, side: :left }, 2), neighbors: [camp, island] },
    Spot { footing: :gravel, neighbors: [low_stone, high_stone] },
    Spot { footing: :stone(Channel { from: 0, side: :right }, 10), neighbors: [island, far_bank] },
    Spot { footing: :gravel, neighbors: [gate, high_stone] },
  ]
  Valley { stream: Stream { junctions, first_melt: 4 }, spots, camp, markers, flood_minute }
}

pub fn walk(take valley: Valley, hops: [Size]) -> Trip {
  var walked = Trip(valley)
  for spot in hops { walked.hop(spot) }
  walked
}
