// What the map shows at one minute of the afternoon.
import ./trip { Trip }
import ./valley { Valley }
import ./water { Minute, Side, Split, is_flipped }

// `trip` is the route so far. If that ends before `minute`, the scene is a forecast of the water
// with the gates as she left them.
pub type Scene { pub readonly trip: Trip, pub readonly minute: Minute }
  // It never shows a hop, or a flip, that's yet to come.
  claim @trip.route.size <= @minute + 1

pub fn Scene.new(whole: Trip, minute: Minute) -> Scene {
  // It has the map, the route and the gates as they stood at that minute.
  spec so_far = whole.route[..min(minute + 1, whole.route.size)]
  claim result.minute == minute and identical(result.trip.valley, whole.valley)
  claim result.trip.route == so_far
  claim every gate: Size {
    is_flipped(gate, result.trip.flips()) == (whole.valley.landings(gate, so_far) % 2 == 1)
  }

  Scene { trip: whole.until(minute), minute }
}

pub fn Scene.is_forecast(self) -> Bool { @minute > @trip.minutes() }
pub fn Scene.is_flooded(self) -> Bool { @minute >= @trip.valley.flood_minute }

pub fn Scene.flow(self) -> List<Split> {
  // The water is that of the scene's own minute, even in a forecast.
  claim result == @trip.valley.stream.flow(@minute, @trip.valley.flips(@trip.route))

  @trip.valley.stream.flow(@minute, @trip.flips())
}

pub fn Scene.open_side(self, gate: Size) -> Side {
  claim @trip.valley.stream.junctions[gate].outlet is :gate(_, _, first)
    and (result == first) == (@trip.valley.landings(gate, @trip.route) % 2 == 0)

  // A gate never points one way while its water goes the other.
  claim every side: Side { side == result or @flow()[gate].on(side) == 0 }

  :gate(_, _, first_open) =
    @trip.valley.stream.junctions[gate].outlet else panic("that junction has no gate")
  if is_flipped(gate, @trip.flips()) { first_open.other() } else { first_open }
}

// Whether `at` is the first minute from `now` on at which a spot is under water, if no more gates
// are flipped.
spec fn is_covered_at(valley: Valley, spot: Size, now: Minute, flips: [Size], at: Minute) -> Bool {
  require spot < valley.spots.size

  at >= now
    and not valley.is_dry(spot, at, flips)
    and every minute in now..at { valley.is_dry(spot, minute, flips) }
}

fn covered_at(valley: Valley, spot: Size, now: Minute, flips: [Size]) -> Minute {
  require spot < valley.spots.size
  claim is_covered_at(valley, spot, now, flips, result)

  var minute = now
  while valley.is_dry(spot, minute, flips) { minute += 1 }
  minute
}

// `dry_for` counts the minutes after this one, so it's how many hops she has to get there.
pub type Outlook = under_water | dry_for(minutes: Int) | dry_until_flood

pub fn Scene.outlook(self, spot: Size) -> Outlook {
  require spot < @trip.valley.spots.size
  spec flips = @trip.flips()
  claim (result is :under_water) == not @trip.valley.is_dry(spot, @minute, flips)

  // A stone's number never promises a minute too many, or one too few.
  claim if result is :dry_for(minutes) {
    minutes >= 0
      and not @trip.valley.is_dry(spot, @minute + minutes + 1, flips)
      and every later in @minute..=@minute + minutes { @trip.valley.is_dry(spot, later, flips) }
  }

  claim if result is :dry_until_flood {
    every later in @minute..@trip.valley.flood_minute { @trip.valley.is_dry(spot, later, flips) }
  }

  covered = covered_at(@trip.valley, spot, @minute, @trip.flips())
  if covered == @minute { return :under_water }
  if covered >= @trip.valley.flood_minute {
    :dry_until_flood
  } else {
    :dry_for(covered - @minute - 1)
  }
}

// How much longer a spot would stay dry if this gate were flipped now. It's negative for a loss.
pub fn Scene.minutes_gained(self, spot: Size, gate: Size) -> Int {
  require spot < @trip.valley.spots.size
  claim every with_flip: Minute {
    every without: Minute {
      if is_covered_at(@trip.valley, spot, @minute, @trip.flips() + [gate], with_flip)
          and is_covered_at(@trip.valley, spot, @minute, @trip.flips(), without) {
        result == with_flip - without
      }
    }
  }

  flips = @trip.flips()
  covered_at(@trip.valley, spot, @minute, flips + [gate])
    - covered_at(@trip.valley, spot, @minute, flips)
}
