// Once a press has closed a dialog, the second half of a double press lands on whatever was behind
// it. Stet drops that for a button. This drops it for the map, before any handler there hears it.
import browser
import ./modal

type Input = pointer | key

// This outlasts a double tap, and is over in time for a press that comes half a second later.
const double_press_time = 450ms

// Building a map can outlast the wait, with the dialog still on the screen. So this much of it is
// kept for afterward, to cover the presses that have queued up meanwhile.
const queued_press_time = 100ms

// What was pressed in a dialog, until `double_press_time` has passed.
var recent: Input? = none

// This lasts for as long as the key is held.
var is_key_for_dialog = false

// Call this as the map appears, and it listens for as long as the map is there.
pub fn guard(map: Element) {
  document.on_pointerup(_ => if modal.shown is not none { remember(:pointer) }, capture: true)
  document.on_pointerdown(
    event => if @recent is some(:pointer) { keep_off(map, event) },
    capture: true,
  )
  document.on_keydown(event => hear_key(map, event), capture: true)
}

action remember(input: Input) {
  restart if running

  @recent = input
  await sleep(double_press_time - queued_press_time)
  await sleep(queued_press_time)
  @recent = none
}

// The focus goes back to where it was before the dialog, which may be a spot.
fn hear_key(map: Element, event: KeyboardEvent) {
  if event.key is not "Enter" | " " { return }
  if modal.shown is not none { remember(:key) }
  @is_key_for_dialog = @recent is some(:key) or (event.repeat and @is_key_for_dialog)
  if @is_key_for_dialog { keep_off(map, event) }
}

fn keep_off(map: Element, event: Event) {
  if not map.contains(event.target?.as<Element>()) { return }
  event.stop_propagation()
  event.prevent_default()
}
