// Draws the surveyor, the hops that she can take, those that she has taken and the pencil line.
import ../rules/scene { Scene }
import ../rules/trip { Trip }
import ../rules/valley { Valley }
import ./chart { Chart }
import ./figures { Surveyor }
import ./point { Point, line_through }

pub view Trails(valley: Valley, chart: Chart) {
  <path class="trails" d={trails(valley, chart)}/>
}

fn trails(valley: Valley, chart: Chart) -> Text {
  var lines = List<Text>()
  for from, spot in valley.spots {
    for to in spot.neighbors {
      if from < to {
        lines.push(line_through([chart.at(spot.place), chart.at(valley.spots[to].place)]))
      }
    }
  }

  lines.join(" ")
}

fn position(trip: Trip, chart: Chart, minute: Size) -> Point {
  chart.at(trip.valley.spots[trip.route[minute]].place)
}

// A hop as it's drawn, which is a quadratic curve. `clearest` is how far along it, as a share, the
// spots at its ends leave most room.
data Arc { from: Point, bend: Point, to: Point, clearest: F64 }

// Each hop bows to her left, so that the way back doesn't hide the way out. The pencil line bows
// farther, so that it still shows where the route takes the same hops.
const route_bow = 0.3
const pencil_bow = 0.45

fn Arc.new(trip: Trip, chart: Chart, minute: Size, bow: F64) -> Arc {
  (from, to) = (position(trip, chart, minute - 1), position(trip, chart, minute))
  left = Point { x: to.y - from.y, y: from.x - to.x }
  shift = (reach(trip, minute - 1) - reach(trip, minute)) / (to - from).length()
  Arc { from, bend: (from + to) / 2.0 + left * bow, to, clearest: (1.0 + shift) / 2.0 }
}

// How much of a hop is hidden by the drawing of the spot that she's on at this minute.
fn reach(trip: Trip, minute: Size) -> F64 {
  match trip.valley.spots[trip.route[minute]].footing {
    :gravel => 10.0
    :stone(_, _) => 21.0
    :gate(_) => 40.0
  }
}

fn Arc.path(self) -> Text { "M {@from.svg()} Q {@bend.svg()} {@to.svg()}" }

// The transform that lays an arrowhead on the curve, pointing along it.
fn Arc.arrow(self) -> Text {
  behind = @from + (@bend - @from) * @clearest
  heading = @bend + (@to - @bend) * @clearest - behind
  "{(behind + heading * @clearest).translate()} rotate({heading.degrees().to_fixed(1)})"
}

// Whether the hop that lands at this minute is along a trail that she first took the other way.
fn doubles_back(route: [Size], minute: Size) -> Bool {
  (from, to) = (route[minute - 1], route[minute])
  for earlier in 1..minute {
    hop = (route[earlier - 1], route[earlier])
    if hop == (from, to) { return false }
    if hop == (to, from) { return true }
  }

  false
}

pub view Route(trip: Trip, chart: Chart, now: Int) {
  for minute in 1..trip.route.size {
    arc = Arc(trip, chart, minute, route_bow)
    <g class="hop" class.back={doubles_back(trip.route, minute)} class.ahead={minute > now}>
      <path class="edge" d={arc.path()}/>
      <path class="arrow" d="M 10 0 L -7 -8 V 8 Z" transform={arc.arrow()}/>
      <path id="hop-{minute}" class="ink" d={arc.path()}/>
    </g>
  }
}

pub view PencilLine(line: Trip, chart: Chart) {
  <g class="pencil">
    for minute in 1..line.route.size {
      arc = Arc(line, chart, minute, pencil_bow)
      <path id="pencil-{minute}" class="sketched" d={arc.path()}/>
      <path d="M -4 -5 L 4 0 L -4 5" transform={arc.arrow()}/>
    }
  </g>
}

// She stands at the back of a stone, and its number moves to the front.
pub fn foothold(trip: Trip, chart: Chart) -> Point {
  is_stone = trip.valley.spots[trip.here()].footing is :stone(_, _)
  position(trip, chart, trip.minutes()) - Point { y: if is_stone { 14.0 } else { 0.0 } }
}

pub view Walker(scene: Scene, chart: Chart) {
  live at = foothold(scene.trip, chart)

  <g
    id="walker"
    class.left-behind={scene.is_forecast()}
    style.translate="{@at.x.round()}px {@at.y.round()}px"
  >
    // A new key plays the jump again.
    <g class="jump" key={scene.trip.minutes()}><Surveyor carried={scene.trip.markers_found()}/></g>
  </g>
}
