import ../rules/scene { Scene }
import ./channels { Channels }
import ./chart { Chart }
import ./scenery { Glacier, Land }
import ./spots { SpotFigure }

var is_upright = is_window_tall()

fn is_window_tall() -> Bool {
  (width, height) = Window.size()
  height > width
}

task follow_window {
  loop {
    await Window.wait_for(["resize"])
    @is_upright = is_window_tall()
  }
}

pub view Board(scene: Scene) {
  live valley = scene.trip.valley
  live chart = Chart(@valley, @is_upright)

  <div class="board">
    <Land valley={@valley} chart={@chart}/>
    <svg id="map" viewBox="0 0 {@chart.size().svg()}" role="group" aria-label="The stream">
      <Channels stream={@valley.stream} chart={@chart} flow={scene.flow()}/>
      <Glacier chart={@chart}/>
      for number, spot in @valley.spots key number {
        <g id="spot-{number}" transform={@chart.at(spot.place).translate()}>
          <SpotFigure scene={scene} chart={@chart} spot={number}/>
        </g>
      }
    </svg>
  </div>
}
