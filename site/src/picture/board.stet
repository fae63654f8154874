// The map, and the gestures that trace a route on it.
import ../game
import ../narration
import ./channels { Channels }
import ./chart { Chart }
import ./figures { Gain, Tent }
import ./point { Point }
import ./route { Route, Trails, Walker }
import ./scenery { Flood, Glacier, Land }
import ./spots { SpotFigure }

// How near the pointer has to come to a spot, in the picture's units.
const press_radius = 34.0
const drag_radius = 28.0

// How many degrees a hop may be off the direction of its key.
const widest_turn = 27

var is_upright = is_window_tall()

fn is_window_tall() -> Bool {
  (width, height) = Window.size()
  height > width
}

task follow_window {
  loop {
    await Window.wait_for(["resize"])
    @is_upright = is_window_tall()
  }
}

live valley = game.puzzle.best.valley
live chart = Chart(@valley, @is_upright)

fn position(spot: Size) -> Point { @chart.at(@valley.spots[spot].place) }

// The tent stands on a knoll beside the camp's spot, above the flood.
live camp_place = @valley.spots[@valley.camp].place
live tent = @chart.point(F64(@camp_place.along) + 0.72, F64(@camp_place.across) + 0.28)

fn spot_near(pointer: Point) -> Size? {
  if (@tent - pointer).length() < drag_radius { return @valley.camp }
  @valley.spots.find_where(spot => (@chart.at(spot.place) - pointer).length() < drag_radius)
}

// The pointer that's tracing a route, and the last spot that it was over.
data Drag { pointer: Int, spot: Size }

var drag: Drag? = none

// The spot that has the pointer or the focus gets a caption, unless she's standing on it. If it's a
// gate, the stones also show what a flip would do.
var watched: Size? = none

live watched_spot = if @watched is some(spot)
    and spot < @valley.spots.size
    and spot != game.scene.trip.here() {
  @watched
} else {
  none
}

live previewed_gate = if @watched_spot is some(spot) { @valley.spots[spot].gate() } else { none }

fn press(event: PointerEvent, spot: Size) {
  if event.button != 0 { return }
  @drag = Drag { pointer: event.id, spot }
  game.go_to(spot)
}

fn move(event: PointerEvent) {
  held = @drag else return
  if event.id != held.pointer or game.scene.trip.is_home() { return }
  pointer =
    @chart.from_screen(Point { x: event.x, y: event.y }, Point { x: event.width, y: event.height })
  spot = spot_near(pointer) else return
  if spot == held.spot { return }
  @drag = Drag { ..held, spot }
  game.go_to(spot)
}

fn release(event: PointerEvent) {
  if @drag?.pointer == event.id { @drag = none }
}

pub fn hop_toward(degrees: Int) {
  trip = game.scene.trip
  best = trip.neighbors().min_by(spot => turn_to(trip.here(), spot, degrees)) else return
  if turn_to(trip.here(), best, degrees) <= widest_turn { game.go_to(best) }
}

// How many degrees the way from one spot to another is off a direction.
fn turn_to(from: Size, to: Size, degrees: Int) -> Int {
  bearing = (position(to) - position(from)).degrees().to_int_clamped(-180, 180)
  ((bearing - degrees + 180).floor_mod(360) - 180).abs()
}

pub view Board() {
  <div class="board">
    <Land valley={@valley} chart={@chart}/>
    <svg
      id="map"
      viewBox="0 0 {@chart.size().svg()}"
      role="group"
      aria-label="The stream"
      on.pointermove={move(event)}
      on.pointerup={release(event)}
      on.pointercancel={release(event)}
    >
      <Trails valley={@valley} chart={@chart}/>
      <Channels stream={@valley.stream} chart={@chart} flow={game.scene.flow()}/>
      <Route trip={game.trip} chart={@chart} now={game.minute}/>
      for spot in 0..@valley.spots.size { <SpotButton spot={spot}/> }
      <Flood chart={@chart} has_risen={game.scene.is_flooded()}/>
      <Glacier chart={@chart}/>
      <g
        id="tent"
        transform={@tent.translate()}
        on.pointerdown={press(event, @valley.camp)}
        on.pointermove={}
      >
        <Tent/>
      </g>
      <Walker scene={game.scene} chart={@chart}/>
    </svg>
    if @watched_spot is some(spot) and @valley.spots[spot].footing is not :gravel {
      <p class="caption" aria-hidden="true">{narration.describe_spot(game.scene, spot)}</p>
    }
  </div>
}

view SpotButton(spot: Size) {
  live is_open = not game.scene.is_forecast() and game.scene.trip.refusal(spot) is none
  live description = narration.describe_spot(game.scene, spot)
  live gain = if @previewed_gate is some(gate) { game.scene.minutes_gained(spot, gate) } else { 0 }

  // The empty handler makes the spot follow a drag, whose moves then bubble up to the map.
  <g
    id="spot-{spot}"
    class="spot"
    class.open={@is_open}
    transform={position(spot).translate()}
    role="button"
    tabindex={if game.scene.trip.neighbors().has(spot) { 0 } else { -1 }}
    aria-label={@description}
    on.keydown.enter={game.go_to(spot)}
    on.keydown.space.prevent={game.go_to(spot)}
    on.focus={@watched = spot}
    on.blur={@watched = none}
    on.pointerenter={@watched = spot}
    on.pointerleave={@watched = none}
    on.pointerdown={press(event, spot)}
    on.pointermove={}
  >
    <circle class="target" r={press_radius}/>
    if @is_open {
      <circle class="ring" class.hinted={game.hinted_spot == spot} r="26"/>
    }
    <SpotFigure scene={game.scene} chart={@chart} spot={spot}/>
    if game.notice is some(:refused(_, refused, _)) and refused == spot {
      <circle class="refused" r="26"/>
    }
    if @gain != 0 { <Gain minutes={@gain}/> }
  </g>
}
