// What the map shows at one minute of the afternoon.
import ./trip { Trip }
import ./valley { Valley }
import ./water { Minute, Side, Split, is_flipped }

// `trip` is the route so far. If that ends before `minute`, the scene is a forecast of the water
// with the gates as she left them.
pub type Scene { pub readonly trip: Trip, pub readonly minute: Minute }

pub fn Scene.new(whole: Trip, minute: Minute) -> Scene {
  Scene { trip: whole.until(minute), minute }
}

pub fn Scene.is_forecast(self) -> Bool { @minute > @trip.minutes() }
pub fn Scene.is_flooded(self) -> Bool { @minute >= @trip.valley.flood_minute }
pub fn Scene.flow(self) -> List<Split> { @trip.valley.stream.flow(@minute, @trip.flips()) }

pub fn Scene.open_side(self, gate: Size) -> Side {
  :gate(_, _, first_open) =
    @trip.valley.stream.junctions[gate].outlet else panic("that junction has no gate")
  if is_flipped(gate, @trip.flips()) { first_open.other() } else { first_open }
}

// The first minute from `now` on at which a spot is under water, if no more gates are flipped.
fn covered_at(valley: Valley, spot: Size, now: Minute, flips: [Size]) -> Minute {
  require spot < valley.spots.size
  claim result >= now and not valley.is_dry(spot, result, flips)
  claim every minute in now..result { valley.is_dry(spot, minute, flips) }

  var minute = now
  while valley.is_dry(spot, minute, flips) { minute += 1 }
  minute
}

// `dry_for` counts the minutes after this one, so it's how many hops she has to get there.
pub type Outlook = under_water | dry_for(minutes: Int) | dry_until_flood

pub fn Scene.outlook(self, spot: Size) -> Outlook {
  require spot < @trip.valley.spots.size
  spec flips = @trip.flips()
  claim (result is :under_water) == not @trip.valley.is_dry(spot, @minute, flips)

  // A stone's number never promises a minute too many, or one too few.
  claim if result is :dry_for(minutes) {
    minutes >= 0
      and not @trip.valley.is_dry(spot, @minute + minutes + 1, flips)
      and every later in @minute..=@minute + minutes { @trip.valley.is_dry(spot, later, flips) }
  }

  claim if result is :dry_until_flood {
    every later in @minute..@trip.valley.flood_minute { @trip.valley.is_dry(spot, later, flips) }
  }

  covered = covered_at(@trip.valley, spot, @minute, @trip.flips())
  if covered == @minute { return :under_water }
  if covered >= @trip.valley.flood_minute {
    :dry_until_flood
  } else {
    :dry_for(covered - @minute - 1)
  }
}

// How much longer a spot would stay dry if this gate were flipped now. It's negative for a loss.
pub fn Scene.minutes_gained(self, spot: Size, gate: Size) -> Int {
  flips = @trip.flips()
  covered_at(@trip.valley, spot, @minute, flips + [gate])
    - covered_at(@trip.valley, spot, @minute, flips)
}
