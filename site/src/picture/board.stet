// The map, and the gestures that trace a route on it.
import ../game
import ./channels { Channels }
import ./chart { Chart }
import ./point { Point }
import ./route { Route, Trails, Walker }
import ./scenery { Flood, Glacier, Land }
import ./spots { SpotFigure }

// How near the pointer has to come to a spot, in the picture's units.
const press_radius = 34.0
const drag_radius = 28.0

var is_upright = is_window_tall()

fn is_window_tall() -> Bool {
  (width, height) = Window.size()
  height > width
}

task follow_window {
  loop {
    await Window.wait_for(["resize"])
    @is_upright = is_window_tall()
  }
}

live valley = game.puzzle.best.valley
live chart = Chart(@valley, @is_upright)

// The pointer that's tracing a route, and the last spot that it was over.
data Drag { pointer: Int, spot: Size }

var drag: Drag? = none

fn press(event: PointerEvent, spot: Size) {
  if event.button != 0 { return }
  @drag = Drag { pointer: event.id, spot }
  game.go_to(spot)
}

fn move(event: PointerEvent) {
  held = @drag else return
  if event.id != held.pointer { return }
  pointer =
    @chart.from_screen(Point { x: event.x, y: event.y }, Point { x: event.width, y: event.height })
  spot = @valley.spots.find_where(spot => (@chart.at(spot.place) - pointer).length() < drag_radius)
    else return
  if spot == held.spot { return }
  @drag = Drag { ..held, spot }
  game.go_to(spot)
}

fn release(event: PointerEvent) {
  if @drag?.pointer == event.id { @drag = none }
}

pub view Board() {
  <div class="board">
    <Land valley={@valley} chart={@chart}/>
    <svg
      id="map"
      viewBox="0 0 {@chart.size().svg()}"
      role="group"
      aria-label="The stream"
      on.pointermove={move(event)}
      on.pointerup={release(event)}
      on.pointercancel={release(event)}
    >
      <Trails valley={@valley} chart={@chart}/>
      <Channels stream={@valley.stream} chart={@chart} flow={game.scene.flow()}/>
      <Route trip={game.trip} chart={@chart} now={game.minute}/>
      for spot in 0..@valley.spots.size { <SpotButton spot={spot}/> }
      <Flood chart={@chart} has_risen={game.scene.is_flooded()}/>
      <Glacier chart={@chart}/>
      <Walker scene={game.scene} chart={@chart}/>
    </svg>
  </div>
}

view SpotButton(spot: Size) {
  live is_open = not game.scene.is_forecast() and game.scene.trip.refusal(spot) is none

  // The empty handler makes the spot follow a drag, whose moves then bubble up to the map.
  <g
    id="spot-{spot}"
    class="spot"
    class.open={@is_open}
    transform={@chart.at(@valley.spots[spot].place).translate()}
    on.pointerdown={press(event, spot)}
    on.pointermove={}
  >
    <circle class="target" r={press_radius}/>
    if @is_open { <circle class="ring" r="26"/> }
    <SpotFigure scene={game.scene} chart={@chart} spot={spot}/>
  </g>
}
