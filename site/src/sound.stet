// A few soft notes for what happens on a hop. The page is silent until the player asks for them.
import browser
import storage
import ./rules/trip { Trip }

pub type Cue = hop | gate | marker | home | refusal

// The cue for the last hop of a trip.
pub fn Cue.after(trip: Trip) -> Cue {
  if trip.is_home() { return :home }
  if trip.finds_marker(trip.minutes()) { return :marker }
  if trip.valley.spots[trip.here()].gate() is not none { :gate } else { :hop }
}

// In hertz. They're all from one pentatonic scale, so quick hops never clash.
fn Cue.notes(self) -> List<F64> {
  match self {
    :hop => [392.0]
    :gate => [196.0, 130.8]
    :marker => [659.3, 880.0]
    :home => [523.3, 659.3, 784.0, 1046.5]
    :refusal => [146.8]
  }
}

live setting = storage.slot("sound", false)
pub live is_on = @setting.value

pub fn toggle() {
  @setting.set(not @is_on)
  play(:marker)
}

// A browser allows sound only after a press, so this is made for the first note.
var audio: AudioContext? = none

// A browser that allows sound still takes a moment to start it.
const longest_start = 500ms

// While the browser keeps the page silent, its clock stands still, and notes that were given to it
// would all play when it started. So only the latest cue waits for that, and not for long.
pub action play(cue: Cue) {
  restart if running

  if not @is_on { return }
  if @audio is none and window.supports("AudioContext") { @audio = AudioContext() }
  context = @audio else return
  if context.state is not :running {
    due = Clock.monotonic()
    await context.resume() catch _ { return }
    if Clock.monotonic() - due > longest_start { return }
  }

  for i, note in cue.notes() { pluck(context, note, context.current_time + 0.09 * F64(i)) }
}

fn pluck(context: AudioContext, frequency: F64, start: F64) {
  tone = OscillatorNode(context, frequency: frequency, type: :triangle)
  volume = GainNode(context)
  volume.gain.set_value_at_time(0.1, start)
  volume.gain.exponential_ramp_to_value_at_time(0.001, start + 0.3)
  tone.connect(volume)
  volume.connect(context.destination)
  tone.start(start)
  tone.stop(start + 0.3)
}
