// The map, with its layers in order.
//
// A drag can begin on the tent, the surveyor or a spot, so each has an empty `on.pointermove`. With
// that beside its `on.pointerdown`, Stet has it capture the pointer. The drag's moves and its
// release then bubble up to the svg, even from outside the map.
import browser
import ../dialogs/double_press
import ../game
import ../moves
import ../narration
import ../rules/way { Ending }
import ../slider
import ./channels { Channels, Gauges }
import ./figures { Cross, Gain, Tent }
import ./gestures
import ./layout
import ./route { PencilLine, Route, Trails, Walker, foothold }
import ./scenery { Flood, Glacier, Land }
import ./spots { SpotFigure }
import ./watch

pub view Board() {
  // Nothing hides the units of water but a gate's preview, or the melt.
  live are_units_on_top = watch.gate is none and not game.scene.is_flooded()

  // If the svg heard presses itself, it would capture the pointer, and the spots couldn't.
  <div
    class="board"
    on.mount={double_press.guard(element)}
    on.pointerdown={gestures.press_map(event)}
    on.contextmenu={gestures.refuse_menu(event)}
  >
    <Land valley={game.valley} chart={layout.chart}/>
    <svg
      id="map"
      viewBox="0 0 {layout.chart.size().svg()}"
      role="group"
      aria-label="The stream"
      on.pointermove={gestures.move(event)}
      on.pointerup={gestures.release(event)}
      on.pointercancel={gestures.cancel(event)}
    >
      <Trails valley={game.valley} chart={layout.chart}/>
      <Channels stream={game.valley.stream} chart={layout.chart} flow={game.scene.flow()}/>
      if game.pencil is some(line) { <PencilLine line={line} chart={layout.chart}/> }
      <Route trip={game.trip} chart={layout.chart} now={slider.minute}/>
      if not @are_units_on_top { <WaterUnits/> }
      for spot in 0..game.valley.spots.size { <SpotButton spot={spot}/> }
      <Flood chart={layout.chart} has_risen={game.scene.is_flooded()}/>
      <Glacier chart={layout.chart}/>
      <g
        id="tent"
        transform={layout.tent.translate()}
        on.pointerdown={gestures.press(event, game.valley.camp)}
        on.pointermove={}  // This captures a drag, as the top of the file explains.
        on.pointerleave={watch.turn_to(none)}
      >
        <Tent/>
      </g>
      <Walker scene={game.scene} chart={layout.chart}/>
      if @are_units_on_top { <WaterUnits/> }
      <Handle/>
    </svg>
    if watch.spot is some(spot) and game.valley.spots[spot].footing is not :gravel {
      <p class="caption" class.held={watch.is_held} aria-hidden="true">
        {narration.describe_spot(game.scene, spot)}
      </p>
    }
  </div>
}

view WaterUnits() {
  <Gauges stream={game.valley.stream} chart={layout.chart} flow={game.scene.flow()}/>
}

// She's taller than her spot's target, and the tent may cover that, so this takes presses on her.
// Her drawing can't, since it lags behind a hop and would take those meant for her last spot.
view Handle() {
  <path
    class="target"
    d="M -17 -49 H 17 V 8 H -17 Z"
    transform={foothold(game.scene.trip, layout.chart).translate()}
    on.pointerdown={gestures.press(event, game.scene.trip.here(), is_on_her: true)}
    on.pointermove={}  // This captures a drag, as the top of the file explains.
    on.pointerleave={watch.turn_to(none)}
  />
}

view SpotButton(spot: Size) {
  live is_open = not game.scene.is_forecast() and game.scene.trip.refusal(spot) is none
  live description = narration.describe_spot(game.scene, spot)
  live gain = if watch.gate is some(gate) { game.scene.minutes_gained(spot, gate) } else { 0 }

  <g
    id="spot-{spot}"
    class="spot"
    class.open={@is_open}
    transform={layout.position(spot).translate()}
    role="button"
    tabindex={if game.scene.trip.neighbors().has(spot) { 0 } else { -1 }}
    aria-label={@description}
    on.keydown.enter={moves.go_to(spot)}
    on.keydown.space.prevent={moves.go_to(spot)}
    on.focus={watch.turn_to(spot)}
    on.blur={watch.turn_to(none)}
    on.pointerenter={if not event.touch { watch.turn_to(spot) }}
    on.pointerleave={watch.turn_to(none)}
    on.pointerdown={gestures.press(event, spot, is_on_her: spot == game.scene.trip.here())}
    on.pointermove={}  // This captures a drag, as the top of the file explains.
  >
    <circle class="target" r={gestures.target_radius}/>
    if @is_open {
      <circle class="ring" class.hinted={game.hinted_spot == spot} r="26"/>
    }
    <SpotFigure scene={game.scene} chart={layout.chart} spot={spot}/>
    if slider.notice is some(:refused(_, refused, _)) and refused == spot {
      <circle class="refused" r="26"/>
    }
    if game.offer?.ending == Ending.stopped(spot) {
      <Cross has_number={game.scene.outlook(spot) is :dry_for(_)}/>
    }
    if @gain != 0 { <Gain minutes={@gain}/> }
  </g>
}
