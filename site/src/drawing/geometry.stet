// Where things go in the drawings, whose origin is the middle of the ring.
import math { tau }

pub data Point { x: F64, y: F64 }

pub fn Point.text(self) -> Text { "{@x.to_fixed(1)},{@y.to_fixed(1)}".replace("-0.0", "0.0") }

pub fn outline(points: [Point]) -> Text { points.map(point => point.text()).join(" ") }

// Seen from above, the first bolt is at the top and the rest go clockwise. `place` may be between
// two bolts.
pub fn from_above(place: F64, bolts: Int, radius: F64) -> Point {
  angle = tau * place / F64(bolts)
  Point { x: radius * angle.sin(), y: -radius * angle.cos() }
}

// A smooth line round the ring, from one place to another.
pub fn arc(from: F64, to: F64, bolts: Int, radius: F64) -> List<Point> {
  List.filled_by(61, i => from_above(from + (to - from) * F64(i) / 60.0, bolts, radius))
}

pub fn hexagon(radius: F64) -> Text {
  outline(List.filled_by(6, corner => from_above(F64(corner), 6, radius)))
}

// Where a bolt appears to someone who stands outside the ring and faces it. `x` goes from -1 on
// their left to 1 on their right, `y` from -1 on the far side to 1 on theirs, and `scale` is 1 for
// the bolt in front of them.
pub data Sighting { x: F64, y: F64, scale: F64 }

// `away` counts bolts clockwise from the one in front.
pub fn from_outside(away: F64, bolts: Int) -> Sighting {
  half_angle = tau * away / F64(bolts) / 2.0
  (across, toward) = (closeness(bolts) * half_angle.sin(), half_angle.cos())
  depth = across * across + toward * toward
  Sighting {
    x: -2.0 * across * toward / depth,
    y: (toward * toward - across * across) / depth,
    scale: 1.0 / depth.sqrt(),
  }
}

// How much perspective spreads out the nearest bolts. People stand closer to a larger ring.
pub fn closeness(bolts: Int) -> F64 { (F64(bolts) / 20.0).clamp(1.2, 4.0) }

test "from outside, clockwise is to the left, and the opposite bolt is straight ahead" {
  expect from_outside(1.0, 24).x < 0.0 and from_outside(-1.0, 24).x > 0.0
  opposite = from_outside(12.0, 24)
  expect opposite.x.abs() < 0.001 and opposite.y < -0.999 and opposite.scale < 1.0
}

test "bolts go clockwise from the top" {
  expect from_above(0.0, 8, 100.0).text() == "0.0,-100.0"
  expect from_above(1.0, 8, 100.0).text() == "70.7,-70.7"
}
