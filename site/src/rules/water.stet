// How the meltwater finds its way down the braided stream.
import ./place { Place }

pub type Units = Int where it >= 0
pub type Minute = Int where it >= 0

// Left and right are as seen facing downstream.
pub table Side | across: Int {
  left         | -1
  right        | 1
}

pub fn Side.other(self) -> Side {
  if self == :left { :right } else { :left }
}

// Where the water goes from a junction. The numbers are those of the junctions that come next.
pub type Outlet =
  | bend(side: Side, to: Size)
  | fork(left: Size, right: Size)
  | gate(left: Size, right: Size, first_open: Side)
  | mouth

pub data Junction { outlet: Outlet, place: Place = Place {} }

pub fn Junction.leads_to(self, side: Side) -> Size? {
  match @outlet {
    :bend(only, to) => if side == only { to } else { none }
    :fork(left, right) | :gate(left, right, _) => if side == :left { left } else { right }
    :mouth => none
  }
}

fn Junction.turned(self) -> Junction {
  :gate(left, right, first_open) = @outlet else return self
  Junction { ..self, outlet: :gate(left, right, first_open.other()) }
}

// A channel is known by the junction that it leaves, and the side that it leaves on.
pub data Channel { from: Size, side: Side }

// The water that leaves one junction.
pub data Split { left: Units = 0, right: Units = 0 }

pub fn Split.on(self, side: Side) -> Units {
  if side == :left { @left } else { @right }
}

fn all_to(side: Side, units: Units) -> Split {
  if side == :left { Split { left: units } } else { Split { right: units } }
}

fn Junction.split(self, units: Units, is_flipped: Bool) -> Split {
  match @outlet {
    :bend(side, _) => all_to(side, units)
    :fork(_, _) => Split { left: units - units / 2, right: units / 2 }
    :gate(_, _, side) => all_to(if is_flipped { side.other() } else { side }, units)
    :mouth => Split {}
  }
}

// `flips` has a gate's junction once for each time that the gate was passed.
pub fn is_flipped(junction: Size, flips: [Size]) -> Bool {
  flips.count(flip => flip == junction) % 2 == 1
}

fn runs_downhill(junctions: [Junction]) -> Bool {
  every from, junction in junctions {
    (junction.leads_to(:left) is not some(left) or from < left < junctions.size)
      and (junction.leads_to(:right) is not some(right) or from < right < junctions.size)
  }
}

// The glacier feeds junction 0, and each channel leads to a later junction.
pub data Stream { junctions: List<Junction>, first_melt: Units } where runs_downhill(junctions)

// The same stream, with every gate starting the other way.
pub fn Stream.turned(self) -> Stream {
  Stream { ..self, junctions: @junctions.map(junction => junction.turned()) }
}

// The glacier gives one more unit with each minute of the afternoon.
pub fn Stream.melt(self, minute: Minute) -> Units { @first_melt + minute }

// Returns the water that leaves each junction at that minute.
pub fn Stream.flow(self, minute: Minute, flips: [Size]) -> List<Split> {
  claim result.size == @junctions.size

  // At every fork, the whole units of water leaving equal those arriving.
  claim every at, junction in @junctions {
    junction.outlet is :mouth or result[at].left + result[at].right == @arriving(at, minute, result)
  }

  // No water is lost down a side that has no channel.
  claim every at, junction in @junctions {
    every side: Side {
      if junction.leads_to(side) is none { result[at].on(side) == 0 }
    }
  }

  // An open fork shares its water as evenly as whole units allow.
  claim every at, junction in @junctions {
    if junction.outlet is :fork(_, _) { 0 <= result[at].left - result[at].right <= 1 }
  }

  // A gate lets nothing down its shut side, and each flip changes which side that is.
  claim every at, junction in @junctions {
    if junction.outlet is :gate(_, _, first_open) {
      every side: Side {
        if (side == first_open) == is_flipped(at, flips) { result[at].on(side) == 0 }
      }
    }
  }

  // Other claims speak of the water by `carried`, which can't overflow.
  spec setting = @setting(flips)
  claim every at in 0..@junctions.size {
    every side: Side { result[at].on(side) == @carried(at, side, minute, setting) }
  }

  var gathered =
    List<Units>.filled_by(@junctions.size, at => if at == 0 { @melt(minute) } else { 0 })
  var splits = List<Split>()
  for at, junction in @junctions {
    invariant splits.size == at and gathered.size == @junctions.size
    invariant every to, units in gathered { units == @arriving(to, minute, splits) }
    invariant every to, units in gathered { units == @gathered(to, at, minute, setting) }

    split = junction.split(gathered[at], is_flipped(at, flips))
    if junction.leads_to(:left) is some(to) { gathered[to] += split.left }
    if junction.leads_to(:right) is some(to) { gathered[to] += split.right }
    splits.push(split)
  }

  splits
}

// All the water that reaches a junction, from the glacier and from every channel that ends there.
spec fn Stream.arriving(self, at: Int, minute: Minute, splits: [Split]) -> Int {
  require splits.size <= @junctions.size

  if splits.is_empty() {
    return if at == 0 { @first_melt + minute } else { 0 }
  }

  last = splits.size - 1
  @arriving(at, minute, splits[..last]) + sent(@junctions[last], splits[last], at)
}

spec fn sent(junction: Junction, split: Split, to: Int) -> Int {
  (if junction.leads_to(:left) == to { split.left } else { 0 })
    + (if junction.leads_to(:right) == to { split.right } else { 0 })
}

// While the gates are left alone, no channel ever falls. So a stone that goes under stays under,
// and there's nothing to gain by waiting. This covers the first `count` junctions.
pub proof fn water_only_rises(
  stream: Stream,
  earlier: Minute,
  later: Minute,
  flips: [Size],
  count: Size,
) {
  require earlier <= later and count <= stream.junctions.size

  spec low = stream.flow(earlier, flips)
  spec high = stream.flow(later, flips)
  claim every at in 0..count { is_within(low[at], high[at]) }

  // A junction is fed only by earlier ones, so if none of those has fallen, nor has it.
  if count > 0 { water_only_rises(stream, earlier, later, flips, count - 1) }
}

spec fn is_within(low: Split, high: Split) -> Bool {
  low.left <= high.left and low.right <= high.right
}

// Whether the gate at each junction stands flipped.
pub spec fn Stream.setting(self, flips: [Size]) -> [Bool] {
  range_list(0, @junctions.size).map(at => flips.count(flip => flip == at) % 2 == 1)
}

// The units in a channel at that minute, with the gates set that way.
pub spec fn Stream.carried(self, from: Size, side: Side, minute: Int, setting: [Bool]) -> Int {
  require from < @junctions.size

  share(@junctions[from], side, @gathered(from, from, minute, setting), setting.get(from) == true)
}

// What a junction gets from the glacier, and from the first `count` junctions.
spec fn Stream.gathered(self, to: Size, count: Size, minute: Int, setting: [Bool]) -> Int {
  require count <= @junctions.size
  decreases count

  if count == 0 {
    return if to == 0 { @first_melt + minute } else { 0 }
  }

  from = count - 1
  (junction, is_flipped) = (@junctions[from], setting.get(from) == true)
  units = @gathered(from, from, minute, setting)
  @gathered(to, from, minute, setting)
    + (if junction.leads_to(:left) == to { share(junction, :left, units, is_flipped) } else { 0 })
    + (if junction.leads_to(:right) == to { share(junction, :right, units, is_flipped) } else { 0 })
}

spec fn share(junction: Junction, side: Side, units: Int, is_flipped: Bool) -> Int {
  match junction.outlet {
    :bend(only, _) => if side == only { units } else { 0 }
    :fork(_, _) => if side == :left { (units + 1) / 2 } else { units / 2 }
    :gate(_, _, first_open) => if (side == first_open) != is_flipped { units } else { 0 }
    :mouth => 0
  }
}

pub proof fn carried_only_rises(
  stream: Stream,
  from: Size,
  side: Side,
  earlier: Int,
  later: Int,
  setting: [Bool],
) {
  require earlier <= later and from < stream.junctions.size
  claim stream.carried(from, side, earlier, setting) <= stream.carried(from, side, later, setting)

  gathered_only_rises(stream, from, from, earlier, later, setting)
}

proof fn gathered_only_rises(
  stream: Stream,
  to: Size,
  count: Size,
  earlier: Int,
  later: Int,
  setting: [Bool],
) {
  require earlier <= later and count <= stream.junctions.size
  decreases count
  claim stream.gathered(to, count, earlier, setting) <= stream.gathered(to, count, later, setting)

  if count > 0 {
    gathered_only_rises(stream, to, count - 1, earlier, later, setting)
    gathered_only_rises(stream, count - 1, count - 1, earlier, later, setting)
  }
}
