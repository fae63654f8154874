// Turns presses, drags and directions on the map into hops, and a held finger into a look.
import ../dialogs/modal
import ../game
import ../moves
import ./layout
import ./point { Point }
import ./watch

// In the picture's units: how near to a spot a press is on it, and how near a drag has to pass.
pub const target_radius = 34.0
const drag_radius = 28.0

const hold_time = 500ms
const wobble_pixels = 8.0

// A finger is undecided until it lifts, slides off its spot or has been held there. `landed` is in
// the window's pixels.
type Intent = undecided(landed: Point) | tracing | looking

// The pointer that's down, and the last spot that it was over.
data Press { pointer: Int, spot: Size, intent: Intent }

var current: Press? = none

// The map may never hear a release once its spots have been replaced, or the score covers them.
task end_press {
  restart on game.map, modal.shown is some(:score)

  @current = none
}

fn is_second_pointer(event: PointerEvent) -> Bool {
  @current is some(held) and held.pointer != event.id
}

// This hears every press on the map, even one on bare land.
pub fn press_map(event: PointerEvent) {
  if not is_second_pointer(event) { watch.let_go() }
}

pub fn press(event: PointerEvent, spot: Size, is_on_her: Bool = false) {
  if event.button != 0 or is_second_pointer(event) { return }
  if event.touch and not is_on_her {
    @current = Press { pointer: event.id, spot, intent: :undecided(in_window(event)) }
    look_if_held()
  } else {
    trace_to(event.id, spot)
  }
}

action look_if_held() {
  restart if running

  await sleep(hold_time)
  if @current is some(held) and held.intent is :undecided(_) { look_at(held.pointer, held.spot) }
}

fn trace_to(pointer: Int, spot: Size) {
  @current = Press { pointer, spot, intent: :tracing }
  moves.go_to(spot)
}

fn look_at(pointer: Int, spot: Size) {
  @current = Press { pointer, spot, intent: :looking }
  watch.hold(spot)
}

pub fn move(event: PointerEvent) {
  held = @current else return
  if event.id != held.pointer { return }
  if held.intent is :undecided(landed) {
    if is_still_on(held.spot, landed, event) { return }
    trace_to(held.pointer, held.spot)
    watch.turn_to(held.spot)
  }

  spot = spot_near(in_picture(in_window(event), event)) else return
  if spot == held.spot { return }
  if held.intent is :looking {
    look_at(held.pointer, spot)
  } else if not game.scene.trip.is_home() {
    trace_to(held.pointer, spot)

    // The spot where the drag began has captured the pointer, so this one doesn't hear it enter.
    watch.turn_to(spot)
  }
}

pub fn release(event: PointerEvent) {
  if @current is some(held) and held.pointer == event.id and held.intent is :undecided(_) {
    moves.go_to(held.spot)
  }

  cancel(event)
}

pub fn cancel(event: PointerEvent) {
  if @current?.pointer == event.id { @current = none }
}

// A mouse keeps its menu. Not every browser says that it was a finger that asked for one.
pub fn refuse_menu(event: PointerEvent) {
  if event.touch or @current?.intent is some(:undecided(_) | :looking) { event.prevent_default() }
}

fn in_window(event: PointerEvent) -> Point { Point { x: event.client_x, y: event.client_y } }

// `event` is one of the map's own, so it tells where the map is in the window.
fn in_picture(pixel: Point, event: PointerEvent) -> Point {
  corner = in_window(event) - Point { x: event.x, y: event.y }
  layout.chart.from_screen(pixel - corner, Point { x: event.width, y: event.height })
}

// A finger may land on a spot's very edge, or on a deck or a flag that reaches beyond its circle.
fn is_still_on(spot: Size, landed: Point, event: PointerEvent) -> Bool {
  if (in_window(event) - landed).length() <= wobble_pixels { return true }
  reach = max(target_radius, distance(spot, in_picture(landed, event)))
  distance(spot, in_picture(in_window(event), event)) <= reach
}

// The tent counts as part of the camp.
fn distance(spot: Size, point: Point) -> F64 {
  direct = (layout.position(spot) - point).length()
  if spot == game.valley.camp { min(direct, (layout.tent - point).length()) } else { direct }
}

fn spot_near(pointer: Point) -> Size? {
  if (layout.tent - pointer).length() < drag_radius { return game.valley.camp }
  game.valley.spots.find_where(
    spot => (layout.chart.at(spot.place) - pointer).length() < drag_radius
  )
}

pub fn hop_toward(right: Int, down: Int) {
  (trip, spots) = (game.scene.trip, game.valley.spots)
  from = spots[trip.here()].place
  next =
    trip.neighbors().first_where(to => layout.chart.heading(from, spots[to].place) == (right, down))
  if next is some(spot) { moves.go_to(spot) }
}
