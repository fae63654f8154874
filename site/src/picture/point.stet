import math { pi }

// A position in the picture, with y pointing down.
pub data Point { x: F64 = 0.0, y: F64 = 0.0 }
pub Point is vector

pub fn Point.length(self) -> F64 { (@x * @x + @y * @y).sqrt() }
pub fn Point.degrees(self) -> F64 { @y.atan2(@x) * 180.0 / pi }
pub fn Point.svg(self) -> Text { "{@x.to_fixed(1)} {@y.to_fixed(1)}" }
pub fn Point.translate(self) -> Text { "translate({@svg()})" }

pub fn line_through(points: [Point]) -> Text { "M " + points.map(point => point.svg()).join(" L ") }

// A closed path that rounds off each of these corners.
pub fn blob(corners: [Point]) -> Text {
  var path = "M {((corners[corners.size - 1] + corners[0]) / 2.0).svg()}"
  for i, corner in corners {
    halfway = (corner + corners[(i + 1) % corners.size]) / 2.0
    path.add(" Q {corner.svg()} {halfway.svg()}")
  }

  path + " Z"
}
