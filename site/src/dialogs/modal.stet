// Which dialog is open, and the score that opens by itself after a finish.

// They share one var, so that two can't be open at once.
pub type Modal = score | maps | help
pub var shown: Modal? = none

pub fn open(wanted: Modal) {
  call_off_score()
  @shown = wanted
}

pub fn close() { @shown = none }

// This is long enough for her last hop to play out before the score covers it.
const score_delay = 600ms

pub action open_score_soon() {
  restart if running

  if @shown is not none { return }
  await sleep(score_delay)
  @shown = :score
}

// The score no longer opens by itself, since the player has turned to something else.
pub fn call_off_score() { open_score_soon.stop() }

// Closes the score, or calls it off if it's still to come. Any other dialog stays open.
pub fn leave_score() {
  call_off_score()
  if @shown is some(:score) { close() }
}
