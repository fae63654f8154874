// The shapes of the scenery, as SVG paths. None of it affects the game.
import math { tau }
import random { Rng }
import ../rules/place { Place }
import ./chart { Chart }
import ./point { Point, blob, line_through }

// The scenery runs this far past the map on the grid, so that it fills a window of any shape.
const overhang = 14

fn jitter(edit rng: Rng, most: F64) -> F64 { (rng.float() * 2.0 - 1.0) * most }

// Where the valley floor ends on the left and on the right. It narrows toward the glacier.
fn banks(chart: Chart, along: F64) -> (F64, F64) {
  spread = max(along + 3.7, 2.3)
  (max(chart.source - spread, -0.85), min(chart.source + spread, chart.width + 0.85))
}

// A contour line round the valley floor, `rise` steps of the grid up its sides.
pub fn contour(chart: Chart, rise: F64) -> Text {
  var rng = random.new(chart.seed), left = List<Point>(), right = List<Point>()
  var along = F64(-overhang)
  while along < chart.length + F64(overhang) {
    (left_bank, right_bank) = banks(chart, along)
    up = rise * (1.0 + 0.22 * (along * 0.8 + rise * 2.0).sin())
    left.push(chart.point(along, left_bank - up + jitter(edit rng, 0.14)))
    right.push(chart.point(along, right_bank + up + jitter(edit rng, 0.14)))
    along += 0.6
  }

  blob(left + right.reversed())
}

// Returns points about `gap` apart, from `lowest` to `highest` up the valley's sides, with the
// farthest first. The valley floor is below 0.
pub fn sprinkle(chart: Chart, gap: F64, lowest: F64, highest: F64) -> List<Point> {
  var rng = random.new(chart.seed), points = List<Point>(), along = F64(-overhang)
  while along < chart.length + F64(overhang) {
    (left_bank, right_bank) = banks(chart, along)
    var across = left_bank - highest + rng.float() * gap
    while across < right_bank + highest {
      if max(left_bank - across, across - right_bank) >= lowest {
        points.push(chart.point(along + jitter(edit rng, gap / 2.0), across))
      }

      across += gap * (0.5 + 2.0 * rng.float())
    }

    along += gap
  }

  points.sorted_by(point => point.y.to_int_clamped(-9999, 9999))
}

// A path that shows as a dot at each point, if its stroke has round ends.
pub fn dots(points: [Point]) -> Text { points.map(point => "M {point.svg()} h 1").join(" ") }

// Points round a gravel bar, on a ragged oval that's `size` times as large as its turf.
pub fn round_bar(chart: Chart, bar: Place, size: F64) -> List<Point> {
  var rng = random.stream(chart.seed, bar.along * 100 + bar.across), points = List<Point>()
  for step in 0..10 {
    (angle, radius) = (F64(step) * tau / 10.0, size + jitter(edit rng, 0.2))
    along = F64(bar.along) + 0.85 * radius * angle.cos()
    points.push(chart.point(along, F64(bar.across) + 0.66 * radius * angle.sin()))
  }

  points
}

// The glacier ends this far along the grid.
const snout = -0.75

fn ice_half_width(along: F64) -> F64 { min(2.3 * (snout - along).sqrt(), 2.6 - along * 0.12) }

// The glacier's outline, drawn back from its edge by `inset`.
pub fn glacier(chart: Chart, inset: F64) -> Text {
  var rng = random.new(chart.seed), left = List<Point>(), right = List<Point>()
  for step in 1..27 {
    along = snout - 0.02 * F64(step * step)
    half = ice_half_width(along) * (1.0 - inset / 4.0)
    left.push(chart.point(along - inset + jitter(edit rng, 0.11), chart.source - half))
    right.push(chart.point(along - inset + jitter(edit rng, 0.11), chart.source + half))
  }

  line_through(left + right.reversed()) + " Z"
}

pub fn crevasses(chart: Chart) -> Text {
  var rng = random.new(chart.seed), cracks = List<Text>()
  for step in 0..80 {
    along = snout - 0.5 - 0.12 * F64(step)
    middle = jitter(edit rng, ice_half_width(along) * 0.55)
    points = [middle - 0.5, middle, middle + 0.5].map(
      off => chart.point(along - 0.14 * off * off, chart.source + off)
    )
    cracks.push(line_through(points))
  }

  cracks.join(" ")
}
