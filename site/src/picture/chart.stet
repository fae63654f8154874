// Where things go in the picture. The stream runs left to right, or top to bottom if it's upright.
import ../rules/place { Place }
import ../rules/valley { Valley }
import ../rules/water { Junction }
import ./point { Point }

// `length`, `width` and `source` are on the survey's grid. `seed` gives each map its own scenery.
pub data Chart { length: F64, width: F64, source: F64, seed: Int, is_upright: Bool }

const across_scale = 50.0

// How much of the grid shows beyond the outermost spots.
const upstream_margin = 1.9
const downstream_margin = 0.9
const bank_margin = 1.25

pub fn Chart.new(valley: Valley, is_upright: Bool) -> Chart {
  places = valley.spots.map(spot => spot.place)
  Chart {
    length: F64(places.map(place => place.along).max() else 0),
    width: F64(places.map(place => place.across).max() else 0),
    source: F64(valley.stream.junctions[0].place.across),
    seed: valley.markers.sum() * 31 + valley.camp,
    is_upright,
  }
}

// An upright screen is usually a phone's, so the stream is squeezed to keep its stones large.
fn Chart.along_scale(self) -> F64 {
  if @is_upright { 50.0 } else { 72.0 }
}

// The way that the stream runs, in degrees.
pub fn Chart.downstream(self) -> F64 {
  if @is_upright { 90.0 } else { 0.0 }
}

pub fn Chart.size(self) -> Point {
  long = (upstream_margin + @length + downstream_margin) * @along_scale()
  wide = (@width + 2.0 * bank_margin) * across_scale
  if @is_upright { Point { x: wide, y: long } } else { Point { x: long, y: wide } }
}

// The picture is scaled to fit in a box on the screen, and is centered there.
pub fn Chart.scale_in(self, box: Point) -> F64 { min(box.x / @size().x, box.y / @size().y) }

pub fn Chart.from_screen(self, pixel: Point, box: Point) -> Point {
  (pixel - box / 2.0) / @scale_in(box) + @size() / 2.0
}

// Everything is drawn through this, and it bends the grid a little so that the stream meanders.
pub fn Chart.point(self, along: F64, across: F64) -> Point {
  phase = F64(@seed)
  drift = 0.16 * (across * 0.7 + along * 0.45 + phase).sin()
  sway = 0.2 * (along * 0.55 + phase * 2.0).sin() + 0.08 * (along * 1.3 - across * 0.9).sin()
  down = (upstream_margin + along + drift) * @along_scale()
  over = (bank_margin + across + sway) * across_scale
  if @is_upright { Point { x: @size().x - over, y: down } } else { Point { x: down, y: over } }
}

pub fn Chart.at(self, place: Place) -> Point { @point(F64(place.along), F64(place.across)) }

// The tent stands on a knoll beside the camp's spot, on whichever side has room for it.
pub fn Chart.knoll(self, camp: Place) -> Point {
  along = F64(camp.along)
  @point(if along < @length { along + 0.72 } else { along - 0.72 }, F64(camp.across) + 0.28)
}

// Which way one place lies from another on the screen, as -1, 0 or 1 to the right and down.
pub fn Chart.heading(self, from: Place, to: Place) -> (Int, Int) {
  (along, across) = ((to.along - from.along).clamp(-1, 1), (to.across - from.across).clamp(-1, 1))
  if @is_upright { (-across, along) } else { (along, across) }
}

// The point that's a share `t` of the way down a channel. The curve is a Hermite spline.
pub fn Chart.down_channel(self, from: Junction, to: Junction, t: F64) -> Point {
  rest = 1.0 - t
  crossed = t * t * (3.0 - 2.0 * t) + t * rest * (slant(from) * rest - slant(to) * t)
  span = F64(to.place.across - from.place.across)
  @point(F64(from.place.along) + 2.0 * t, F64(from.place.across) + span * crossed)
}

// Channels meet a fork at an angle, so that its branches part quickly.
fn slant(junction: Junction) -> F64 {
  if junction.outlet is :bend(_, _) | :mouth { 0.0 } else { 0.6 }
}
