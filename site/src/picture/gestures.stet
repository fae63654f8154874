// Turns presses, drags and directions on the map into hops.
import ../game
import ./layout
import ./point { Point }
import ./watch

// How near a drag has to pass to a spot, in the picture's units.
const drag_radius = 28.0

// The pointer that's tracing a route, and the last spot that it was over.
data Drag { pointer: Int, spot: Size }

var drag: Drag? = none

// The map may never hear a release once its spots have been replaced, or the score covers them.
task end_drag {
  restart on game.map, game.shows_result

  @drag = none
}

pub fn press(event: PointerEvent, spot: Size) {
  if event.button != 0 { return }
  if @drag is some(held) and held.pointer != event.id { return }
  @drag = Drag { pointer: event.id, spot }
  game.go_to(spot)
}

pub fn move(event: PointerEvent) {
  held = @drag else return
  if event.id != held.pointer or game.scene.trip.is_home() { return }
  box = Point { x: event.width, y: event.height }
  spot = spot_near(layout.chart.from_screen(Point { x: event.x, y: event.y }, box)) else return
  if spot == held.spot { return }
  @drag = Drag { ..held, spot }
  game.go_to(spot)

  // The spot where the drag began has captured the pointer, so this one doesn't hear it enter.
  watch.turn_to(spot)
}

pub fn release(event: PointerEvent) {
  if @drag?.pointer == event.id { @drag = none }
}

fn spot_near(pointer: Point) -> Size? {
  if (layout.tent - pointer).length() < drag_radius { return game.valley.camp }
  game.valley.spots.find_where(
    spot => (layout.chart.at(spot.place) - pointer).length() < drag_radius
  )
}

pub fn hop_toward(right: Int, down: Int) {
  (trip, spots) = (game.scene.trip, game.valley.spots)
  from = spots[trip.here()].place
  next =
    trip.neighbors().first_where(to => layout.chart.heading(from, spots[to].place) == (right, down))
  if next is some(spot) { game.go_to(spot) }
}
