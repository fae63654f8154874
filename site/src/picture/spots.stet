// Draws each spot as it is in a scene.
import ../rules/scene { Scene }
import ../rules/water { Side, Stream }
import ./chart { Chart }
import ./figures { Flag, Footprint, Gate, Stone }

pub view SpotFigure(scene: Scene, chart: Chart, spot: Size) {
  live valley = scene.trip.valley

  match @valley.spots[spot].footing {
    :gravel => <Footprint/>
    :stone(_, _) => <Stone
      outlook={scene.outlook(spot)}
      turn={spot * 67}
      is_stood_on={spot == scene.trip.here()}
    />
    :gate(gate) => {
      <Gate
        downstream={chart.downstream()}
        open={bearing(@valley.stream, chart, gate, scene.open_side(gate))}
        shut={bearing(@valley.stream, chart, gate, scene.open_side(gate).other())}
      />
    }
  }
  if @valley.markers.has(spot) {
    <g transform={if @valley.spots[spot].footing is not :gravel { "translate(-13 -10)" }}>
      <Flag is_taken={scene.trip.route.has(spot)}/>
    </g>
  }
}

// The way down one of a gate's branches, in degrees.
fn bearing(stream: Stream, chart: Chart, gate: Size, side: Side) -> F64 {
  from = stream.junctions[gate]
  to = stream.junctions[from.leads_to(side) else panic("a gate has two branches")]
  (chart.down_channel(from, to, 0.3) - chart.at(from.place)).degrees()
}
