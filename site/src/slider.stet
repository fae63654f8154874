// The minute that the time slider shows, and Play, which runs it along a trip.
import ./dialogs/modal
import ./narration { Notice }
import ./rules/trip { Trip }
import ./rules/water { Minute }

const playback_minute = 400ms

// It can be before the route's end, or after it.
pub var minute: Minute = 0

// A hint or a refusal is about one minute, so it goes when the slider is next set.
pub var notice: Notice? = none

pub fn show_notice(notice: Notice) { @notice = notice }

pub fn pause_at(minute: Minute) {
  play.stop()
  @notice = none
  @minute = minute
}

pub fn leave_score_and_pause_at(minute: Minute) {
  modal.leave_score()
  pause_at(minute)
}

pub fn replay(trip: Trip) {
  leave_score_and_pause_at(0)
  play(trip)
}

pub fn play_or_pause(trip: Trip) {
  if play.running { play.stop() } else { play(trip) }
}

// Unless she gets home, it goes on until the flood.
pub action play(trip: Trip) {
  restart if running

  modal.call_off_score()
  last = if trip.is_home() { trip.minutes() } else { trip.valley.flood_minute }
  @notice = none
  if @minute == trip.minutes() or @minute >= last { @minute = 0 }
  while @minute < last {
    await sleep(playback_minute)
    @minute += 1
  }
}
