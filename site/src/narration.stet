// The game in words: what has just happened, what to do next, and what each spot is.
import ./rules/hint { Hint }
import ./rules/scene { Outlook, Scene }
import ./rules/trip { Refusal, Trip }
import ./rules/way { Way }

// The answer to something that the player asked for. A refusal has the trip that led up to it.
pub type Notice = refused(trip: Trip, spot: Size, reason: Refusal) | hint(Hint) | last_chance(Hint)

pub fn explain(notice: Notice) -> Text {
  match notice {
    :refused(_, _, :already_home) =>
      "She’s already home. Undo, or start over to try for a quicker trip."
    :refused(_, _, :out_of_reach) => "That’s too far to hop. Pick one of the ringed spots."
    :refused(trip, spot, :under_water) => explain_water(trip, spot)
    :hint(advice) => "Hop to the green ring, and she can be home at minute {advice.home_at}."
    :last_chance(advice) => "That route can’t get her home. Her last chance was here, at minute {advice.minute}, by the green ring."
  }
}

fn explain_water(trip: Trip, spot: Size) -> Text {
  landing = trip.minutes() + 1
  if landing < trip.valley.flood_minute
      and trip.valley.spots[spot].footing is :stone(channel, height) {
    units = trip.valley.stream.flow(landing, trip.flips())[channel.from].on(channel.side)
    return "That stone is under water at minute {landing}. It takes {height.with_noun("unit", "units")} to cover it, and its channel carries {units}."
  }

  "The melt covers everything at minute {landing}. Undo, or start over."
}

pub fn describe_offer(offer: Way) -> Text {
  outcome = match offer.ending {
    :home => "she’s home"
    :stopped(_) => "the water stops her"
    :ran_out => "the pencil line runs out"
  }

  "Rejoin, and {outcome} at minute {offer.trip.minutes()}."
}

pub fn narrate(scene: Scene, whole: Trip) -> Text {
  if scene.is_flooded() {
    return "At minute {scene.minute}, the melt covers the whole valley."
  }

  if scene.is_forecast() {
    return "Looking ahead to minute {scene.minute}, with the gates as she left them."
  }

  if scene.minute < whole.minutes() {
    return "Looking back at minute {scene.minute}. The same hop moves the slider on. A new one replaces the rest, and leaves a pencil line to rejoin."
  }

  describe_progress(scene)
}

fn describe_progress(scene: Scene) -> Text {
  trip = scene.trip
  left = trip.markers_left().size
  if trip.is_home() { return "Home and dry, with every marker." }
  if trip.is_stranded() {
    return "She’s stranded, with nowhere dry to hop. Undo, or start over."
  }

  if trip.minutes() == 0 {
    return "Fetch the {left.with_noun("pink marker", "pink markers")} and return to the tent. Drag from the surveyor, or tap a ringed spot."
  }

  if trip.valley.spots[trip.here()].gate() is some(gate) { return describe_flip(scene, gate) }
  if left == 0 { return "That’s every marker. Now get back to the tent." }
  "{left.with_noun("marker", "markers")} still to fetch."
}

// What a newcomer needs to know at this point of the first survey.
pub fn tip(trip: Trip) -> Str? {
  if trip.minutes() == 0 or trip.is_home() or trip.is_stranded() { return none }
  if not trip.flips().is_empty() { return "Move the slider to see the flood at any minute." }
  if trip.neighbors().any(spot => trip.valley.spots[spot].gate() is not none) {
    return "Land on the gate to send its water down the other branch. To look first, point at it or hold a finger on it."
  }

  "A stone’s number is how many more minutes it stays dry."
}

// The gate has just been flipped, so what flipping it back would gain is what has been lost.
fn describe_flip(scene: Scene, gate: Size) -> Text {
  losses = List.filled_by(scene.trip.valley.spots.size, spot => scene.minutes_gained(spot, gate))
  helped = losses.count(loss => loss < 0).with_noun("stone gains", "stones gain")
  harmed = losses.count(loss => loss > 0).with_noun("loses", "lose")
  "The gate swings over. {helped} time, and {harmed} it."
}

// A spot's name for a screen reader, and its caption at the map's edge.
pub fn describe_spot(scene: Scene, spot: Size) -> Text {
  trip = scene.trip
  marker = if trip.markers_left().has(spot) { " with a marker" } else { "" }
  match trip.valley.spots[spot].footing {
    :gravel => if spot == trip.valley.camp { "The camp" } else { "Gravel{marker}" }
    :gate(_) => "Sluice gate. Landing on it sends its water down the other branch."
    :stone(_, _) if scene.is_flooded() => "Stone{marker}, under water. The melt covers everything."
    :stone(channel, height) => {
      units = scene.flow()[channel.from].on(channel.side)
      outlook = describe_outlook(scene.outlook(spot))
      "Stone{marker}, {outlook}. The water is at {units}, and covers it at {height}."
    }
  }
}

fn describe_outlook(outlook: Outlook) -> Text {
  match outlook {
    :under_water => "under water"
    :dry_for(0) => "about to go under"
    :dry_for(minutes) => "dry for {minutes.with_noun("more minute", "more minutes")}"
    :dry_until_flood => "dry until the melt"
  }
}
