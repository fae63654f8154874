// The time slider, over a chart of the rising melt with the route's events on it.
import icons { Icon }
import ./game
import ./slider

live trip = game.trip
live flood = @trip.valley.flood_minute

// How far along the slider a minute is, in percent.
fn share(minute: Int) -> F64 { (F64(minute * 1000) / F64(@flood)).round() / 10.0 }

pub view Timeline() {
  <div class="timeline">
    <button
      class="icon primary"
      aria-label={if slider.play.running { "Pause" } else { "Play" }}
      on.click={slider.play_or_pause(game.trip)}
    >
      <Icon name={if slider.play.running { icons.pause } else { icons.play }}/>
    </button>
    <div class="track">
      <MeltChart/>
      <div class="traced" style.width="{share(@trip.minutes())}%"></div>
      <span class="par" style.left="{share(game.puzzle.par())}%">"Par {game.puzzle.par()}"</span>
      for minute, spot in @trip.route key minute {
        if @trip.finds_marker(minute) {
          <span class="event found" style.left="{share(minute)}%"></span>
        }
        if @trip.valley.spots[spot].gate() is not none {
          <span class="event flipped" style.left="{share(minute)}%"></span>
        }
      }
      <input
        type="range"
        aria-label="Time"
        aria-valuetext="Minute {slider.minute}"
        min="0"
        max={@flood}
        value={slider.minute}
        on.input={slider.leave_score_and_pause_at(value)}
      />
    </div>
    <p class="deadline">"Melt at " <strong>"{@flood}"</strong></p>
  </div>
}

view MeltChart() {
  live peak = @trip.valley.stream.melt(@flood)

  <svg viewBox="0 0 {@flood} {@peak}" preserveAspectRatio="none" aria-hidden="true">
    <path d="M 0 {@peak} v {-@trip.valley.stream.melt(0)} L {@flood} 0 V {@peak} Z"/>
  </svg>
}
