// The spot that has the pointer or the focus gets a caption, unless she's standing on it. If it's a
// gate, the stones also show what a flip would do.
import ../game
import ../rules/valley { Footing }

var latest: Size? = none

// A hand hides the map, so a spot that a finger has looked at is held after the finger lifts.
pub var is_held = false

pub live spot = if @latest is some(at)
    and at < game.valley.spots.size
    and at != game.scene.trip.here() {
  @latest
} else {
  none
}

pub live gate = if @spot is some(at) { game.valley.spots[at].gate() } else { none }

pub fn turn_to(wanted: Size?) {
  if @is_held and (wanted is none or wanted == @latest) { return }
  @latest = wanted
  @is_held = false
}

pub fn hold(wanted: Size) {
  @latest = wanted
  @is_held = true
}

pub fn let_go() {
  if @is_held { @latest = none }
  @is_held = false
}

task end_hold {
  restart on game.map, game.trip.route

  let_go()
}

// Moves the focus to the next spot of a kind, going downstream and then round again.
pub fn focus_next(is_wanted: fn(Footing) -> Bool) {
  spots = game.valley.spots
  choices = List<Size>
    .filled_by(spots.size, at => at)
    .filter(at => is_wanted(spots[at].footing) and at != game.scene.trip.here())
  after: Int = @latest else -1
  next = choices.first_where(at => at > after) else choices.first() else return
  turn_to(next)
  Window.focus("spot-{next}")
}
