// Where things go in the drawings, whose origin is the middle of the ring.
import math { tau }

pub data Point { x: F64, y: F64 }

pub fn Point.text(self) -> Text { "{@x.to_fixed(1)},{@y.to_fixed(1)}" }

pub fn outline(points: [Point]) -> Text { points.map(point => point.text()).join(" ") }

// Seen from above, the first bolt is at the top and the rest go clockwise. `place` may be between
// two bolts.
pub fn from_above(place: F64, bolts: Int, radius: F64) -> Point {
  angle = tau * place / F64(bolts)
  Point { x: radius * angle.sin(), y: -radius * angle.cos() }
}

// A smooth line round the ring, from one place to another.
pub fn arc(from: F64, to: F64, bolts: Int, radius: F64) -> List<Point> {
  List.filled_by(61, i => from_above(from + (to - from) * F64(i) / 60.0, bolts, radius))
}

pub fn hexagon(radius: F64) -> Text {
  outline(List.filled_by(6, corner => from_above(F64(corner), 6, radius)))
}

test "bolts go clockwise from the top" {
  expect from_above(0.0, 8, 100.0).text() == "0.0,-100.0"
  expect from_above(1.0, 8, 100.0).text() == "70.7,-70.7"
}
