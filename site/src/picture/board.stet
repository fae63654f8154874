import ../rules/trip { Trip }
import ./channels { Channels }
import ./chart { Chart }
import ./scenery { Glacier, Land }

var is_upright = is_window_tall()

fn is_window_tall() -> Bool {
  (width, height) = Window.size()
  height > width
}

task follow_window {
  loop {
    await Window.wait_for(["resize"])
    @is_upright = is_window_tall()
  }
}

pub view Board(trip: Trip) {
  live valley = trip.valley
  live chart = Chart(@valley, @is_upright)

  <div class="board">
    <Land valley={@valley} chart={@chart}/>
    <svg id="map" viewBox="0 0 {@chart.size().svg()}" role="group" aria-label="The stream">
      <Channels stream={@valley.stream} chart={@chart} flow={@valley.stream.flow(0, [])}/>
      <Glacier chart={@chart}/>
    </svg>
  </div>
}
