// Once a press has closed a dialog, the second half of a double press lands on whatever was behind
// it. Stet drops that for a button. This drops it for the map, before any handler there hears it.
import browser
import ./modal

type Input = pointer | key

// What was pressed in a dialog, for a little under half a second afterward.
var recent: Input? = none

// This lasts for as long as the key is held.
var is_key_for_dialog = false

task guard_map {
  document.on_pointerup(_ => if modal.shown is not none { remember(:pointer) }, capture: true)
  document.on_pointerdown(
    event => if @recent is some(:pointer) { keep_off_map(event) },
    capture: true,
  )
  document.on_keydown(event => hear_key(event), capture: true)
}

action remember(input: Input) {
  restart if running

  @recent = input

  // Building a map can outlast the first wait, with the dialog still on the screen. The second
  // covers the presses that have queued up meanwhile.
  await sleep(350ms)
  await sleep(100ms)
  @recent = none
}

// The focus goes back to where it was before the dialog, which may be a spot.
fn hear_key(event: KeyboardEvent) {
  if event.key is not "Enter" | " " { return }
  if modal.shown is not none { remember(:key) }
  @is_key_for_dialog = @recent is some(:key) or (event.repeat and @is_key_for_dialog)
  if @is_key_for_dialog { keep_off_map(event) }
}

fn keep_off_map(event: Event) {
  if event.target?.as<Element>()?.closest(".board") is none { return }
  event.stop_propagation()
  event.prevent_default()
}
