// The game in progress, and everything that the player can do to it.
import extra/undo
import ./maps/atlas { MapId }
import ./rules/scene { Scene }
import ./rules/trip { Refusal, Trip }

// A hop that the player asked for, the trip that led up to it, and why she didn't take it.
pub data Refused { trip: Trip, spot: Size, reason: Refusal }

pub var trip = MapId.survey(:first_ford).build().start()
pub var refused: Refused? = none
pub var history = undo.History<Trip>.new()

pub live scene = Scene(@trip, @trip.minutes())

// Hops to a spot that's one or two hops away. If either hop is refused, she takes neither.
pub fn go_to(goal: Size) {
  var longer = @scene.trip
  @refused = none
  if goal == longer.here() { return }

  var steps = List<Trip>()
  for spot in longer.way_to(goal) {
    longer.hop(spot) catch reason {
      @refused = Refused { trip: longer, spot, reason }
      return
    }

    steps.push(longer)
    if longer.is_home() { break }
  }

  for step in steps { change_to(step) }
}

fn change_to(changed: Trip) {
  @history.record(@trip)
  @trip = changed
  show_latest()
}

fn show_latest() { @refused = none }

pub fn start_over() {
  if @trip.minutes() > 0 { change_to(@trip.until(0)) }
}

pub fn take_back() {
  if @history.undo(edit @trip) { show_latest() }
}
