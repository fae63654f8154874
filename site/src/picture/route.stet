// Draws the surveyor, the hops that she can take and those that she has taken.
import ../rules/scene { Scene }
import ../rules/trip { Trip }
import ../rules/valley { Valley }
import ./chart { Chart }
import ./figures { Surveyor }
import ./point { Point, line_through }

pub view Trails(valley: Valley, chart: Chart) {
  <path class="trails" d={trails(valley, chart)}/>
}

fn trails(valley: Valley, chart: Chart) -> Text {
  var lines = List<Text>()
  for from, spot in valley.spots {
    for to in spot.neighbors {
      if from < to {
        lines.push(line_through([chart.at(spot.place), chart.at(valley.spots[to].place)]))
      }
    }
  }

  lines.join(" ")
}

fn position(trip: Trip, chart: Chart, minute: Size) -> Point {
  chart.at(trip.valley.spots[trip.route[minute]].place)
}

// Each hop bows to her left, so that the way back doesn't hide the way out.
fn arc(from: Point, to: Point) -> Text {
  bow = Point { x: to.y - from.y, y: from.x - to.x } * 0.2
  "M {from.svg()} Q {((from + to) / 2.0 + bow).svg()} {to.svg()}"
}

pub view Route(trip: Trip, chart: Chart, now: Int) {
  for minute in 1..trip.route.size {
    path = arc(position(trip, chart, minute - 1), position(trip, chart, minute))
    <g class="hop" class.ahead={minute > now}>
      <path class="edge" d={path}/>
      <path id="hop-{minute}" class="ink" d={path}/>
    </g>
  }
}

// She stands at the back of a stone, and its number moves to the front.
pub fn foothold(trip: Trip, chart: Chart) -> Point {
  is_stone = trip.valley.spots[trip.here()].footing is :stone(_, _)
  position(trip, chart, trip.minutes()) - Point { y: if is_stone { 14.0 } else { 0.0 } }
}

pub view Walker(scene: Scene, chart: Chart) {
  live at = foothold(scene.trip, chart)

  <g
    id="walker"
    class.left-behind={scene.is_forecast()}
    style.translate="{@at.x.round()}px {@at.y.round()}px"
  >
    // A new key plays the jump again.
    <g class="jump" key={scene.trip.minutes()}><Surveyor carried={scene.trip.markers_found()}/></g>
  </g>
}
