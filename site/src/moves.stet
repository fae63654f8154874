// What the player can do to the route, and the hint that advises on it.
import ./dialogs/modal
import ./game
import ./logbook
import ./rules/hint { Hint }
import ./slider
import ./sound { Cue }

// Hops to a spot that's one or two hops away. If either hop is refused, she takes neither.
pub fn go_to(goal: Size) {
  has_hopped = game.change(outing => {
    // A pick that takes her nowhere leaves the score to come.
    slider.pause_at(game.scene.trip.minutes())
    if goal == game.scene.trip.here() { return false }
    landing = outing.go_to(goal, slider.minute) catch refused {
      slider.show_notice(:refused(refused.trip, refused.spot, refused.reason))
      sound.play(:refusal)
      return false
    }

    is_repeat = outing.trip.route == game.trip.route
    if is_repeat { slider.leave_score_and_pause_at(landing) }
    not is_repeat
  })

  if has_hopped { land() }
}

pub fn rejoin() {
  if game.change(outing => outing.rejoin(slider.minute)) { land() }
}

fn land() {
  sound.play(Cue.after(game.trip))
  if game.trip.is_home() {
    logbook.enter(game.outing)
    modal.open_score_soon()
  }
}

pub fn start_over() {
  _ = game.change(outing => {
    if not game.can_start_over { return false }
    outing.start_over()
    true
  })
}

pub fn take_back() { _ = game.change(outing => outing.take_back()) }

pub fn ask_for_hint() {
  advice = Hint.for_trip(game.scene.trip) else return
  is_too_late = advice.minute < game.scene.trip.minutes()
  slider.leave_score_and_pause_at(advice.minute)
  slider.show_notice(if is_too_late { :last_chance(advice) } else { :hint(advice) })
}
