// The places where the surveyor can land, and when each of them is dry.
import ./place { Place }
import ./water { Channel, Minute, Split, Stream, Units }

// A stone goes under once its channel carries as many units as the stone is high. A gravel bar and
// a gate's deck stay dry until the flood.
pub type Footing = gravel | stone(channel: Channel, height: Units) | gate(junction: Size)

// A spot is known by its position in the valley's list. Its `neighbors` are one hop away.
pub data Spot { footing: Footing, neighbors: List<Size> = [], place: Place = Place {} }

pub fn Spot.is_above(self, flow: [Split]) -> Bool {
  :stone(channel, height) = @footing else return true
  flow[channel.from].on(channel.side) < height
}

pub spec fn Spot.clears(self, stream: Stream, minute: Int, setting: [Bool]) -> Bool {
  :stone(channel, height) = @footing else return true
  channel.from < stream.junctions.size
    and stream.carried(channel.from, channel.side, minute, setting) < height
}

// The junction of the gate that's here, if there is one.
pub fn Spot.gate(self) -> Size? {
  if @footing is :gate(junction) { junction } else { none }
}

// Whether the spots and the channel that this one names are on the map.
fn Spot.fits(self, spot_count: Size, junction_count: Size) -> Bool {
  @neighbors.all(neighbor => neighbor < spot_count)
    and (@footing is not :stone(channel, _) or channel.from < junction_count)
}

// At `flood_minute`, the melt covers the whole valley floor.
pub data Valley {
  stream: Stream,
  spots: List<Spot>,
  camp: Size,
  markers: List<Size>,
  flood_minute: Minute,
} where camp < spots.size and spots.all(spot => spot.fits(spots.size, stream.junctions.size))

pub fn Valley.turned(self) -> Valley {
  claim result.is_turned_from(self)

  Valley { ..self, stream: @stream.turned() }
}

// Whether every gate starts on the other side, and nothing else differs.
pub spec fn Valley.is_turned_from(self, ordinary: Valley) -> Bool {
  identical(@spots, ordinary.spots)
    and @camp == ordinary.camp
    and @markers == ordinary.markers
    and @flood_minute == ordinary.flood_minute
    and @stream.first_melt == ordinary.stream.first_melt
    and @stream.junctions.size == ordinary.stream.junctions.size
    and every at, before in ordinary.stream.junctions {
      after = @stream.junctions[at]
      after.place == before.place and match before.outlet {
        :gate(left, right, :left) => after.outlet == :gate(left, right, :right)
        :gate(left, right, :right) => after.outlet == :gate(left, right, :left)
        else => after.outlet == before.outlet
      }
    }
}

// The gates that a route flips, once for each time that it lands on one.
pub fn Valley.flips(self, route: [Size]) -> List<Size> {
  claim every gate: Size { result.count(flip => flip == gate) == @landings(gate, route) }
  claim @stream.setting(result) == @setting(route)

  route.filter_map(spot => @spots[spot].gate())
}

// How many times a route lands on the gate at this junction.
pub spec fn Valley.landings(self, gate: Int, route: [Size]) -> Int {
  route.count(spot => spot < @spots.size and @spots[spot].footing is :gate(at) and at == gate)
}

// Whether a route leaves the gate at each junction flipped.
pub spec fn Valley.setting(self, route: [Size]) -> [Bool] {
  range_list(0, @stream.junctions.size).map(at => @landings(at, route) % 2 == 1)
}

// What `is_dry` works out.
pub spec fn Valley.stands_clear(self, spot: Size, minute: Int, setting: [Bool]) -> Bool {
  spot < @spots.size and minute < @flood_minute and @spots[spot].clears(@stream, minute, setting)
}

pub fn Valley.is_dry(self, spot: Size, minute: Minute, flips: [Size]) -> Bool {
  claim result == @stands_clear(spot, minute, @stream.setting(flips))

  minute < @flood_minute and @spots[spot].is_above(@stream.flow(minute, flips))
}

// Whether a route has called at every marker, and ends in camp.
pub fn Valley.is_round_trip(self, route: [Size]) -> Bool {
  route.last() == @camp and @markers.all(marker => route.has(marker))
}
