// The flange as one worker sees it, standing in front of their bolt.
import math { tau }
import ../rules/pattern { Turn }
import ../rules/walk
import ../words
import ./geometry { Point, Sighting, from_outside, outline }
import ./nuts { Nut }

// The circles of the ring are ellipses from here, and these are their half widths and half heights.
const nut_circle = Point { x: 140.0, y: 31.0 }
const number_circle = Point { x: 156.0, y: 43.0 }
const path_circle = Point { x: 174.0, y: 67.0 }

// The room that a number takes, at the sizes in eye_level.css.
const digit_width = 7.0
const own_digit_width = 10.0
const number_gap = 4.0

data Label { bolt: Int, x: F64, width: F64 }

// `crew` has everybody's bolts, and `came_from` is where this worker was before.
pub view EyeLevel(own: Turn, crew: [Turn], nuts: [Nut], came_from: Size?) {
  // The far side is drawn first, then the tube, and then the near side over both.
  live far_to_near = List
    .filled_by(nuts.size, bolt => (Int(bolt), from_outside(F64(bolt - own.bolt), nuts.size)))
    .sorted_by(((bolt, _)) => -walk.distance(own.bolt, bolt, nuts.size).abs())
  live numbered = with_room(@far_to_near, own.bolt)

  <svg
    class="eye-level"
    viewBox="-184 -64 368 142"
    role="img"
    aria-label="The ring from wrench {words.letter(own.wrench)}'s position"
  >
    <path class="rim" d="M-163,0 v14 a163,43 0 0 0 326,0 v-14 z"/>
    <ellipse class="flange" rx="163" ry="43"/>
    for (bolt, seen) in @far_to_near if seen.y < 0.0 key bolt {
      <Bolt bolt={bolt} seen={seen} nuts={nuts} crew={crew}/>
    }
    <path class="tube" d="M-114,-90 v90 a114,19 0 0 0 228,0 v-90"/>
    <path class="shine" d="M-78,-90 v103 l26,3 v-106 z"/>
    for (bolt, seen) in @far_to_near if seen.y >= 0.0 key bolt {
      <Bolt bolt={bolt} seen={seen} nuts={nuts} crew={crew}/>
      if @numbered.has(bolt) {
        label = place(seen, number_circle)
        <text class="bolt-number" class.own={bolt == own.bolt} x={label.x} y={label.y + 7.0}>
          "{bolt + 1}"
        </text>
      }
    }
    for turn in crew if turn != own key turn.wrench {
      <Partner turn={turn} seen={from_outside(F64(turn.bolt - own.bolt), nuts.size)}/>
    }
    if came_from is some(bolt) and bolt != own.bolt {
      <Footpath away={-walk.distance(bolt, own.bolt, nuts.size)} bolts={nuts.size}/>
    }
  </svg>
}

fn place(seen: Sighting, circle: Point) -> Point {
  Point { x: seen.x * circle.x, y: seen.y * circle.y }
}

// The bolts in front whose numbers are written. A nearer one has the first claim on the room.
fn with_room(far_to_near: [(Int, Sighting)], own: Int) -> List<Int> {
  var labels = List<Label>()
  for (bolt, seen) in reverse far_to_near {
    if seen.y <= 0.45 { break }
    x = place(seen, number_circle).x
    width = F64("{bolt + 1}".size) * if bolt == own { own_digit_width } else { digit_width }
    if labels.all(other => (x - other.x).abs() >= (width + other.width) / 2.0 + number_gap) {
      labels.push(Label { bolt, x, width })
    }
  }

  labels.map(label => label.bolt)
}

view Bolt(bolt: Int, seen: Sighting, nuts: [Nut], crew: [Turn]) {
  spacing = nut_circle.x * geometry.closeness(nuts.size) * tau / F64(nuts.size)
  size = min(1.0, spacing / 40.0) * seen.scale
  turn = crew.first_where(it => it.bolt == bolt)

  <g
    class="nut"
    data-nut={nuts[bolt]}
    data-wrench={turn?.wrench}
    transform="translate({place(seen, nut_circle).text()}) scale({size.to_fixed(2)})"
  >
    <ellipse class="washer" rx="17" ry="7"/>
    <path d="M-13,-11 l6,-4 h14 l6,4 v11 l-6,4 h-14 l-6,-4 z"/>
    <path class="facets" d="M-13,-11 l6,4 h14 l6,-4 M-7,-7 v11 M7,-7 v11"/>
    <path class="stud" d="M-5,-11 v-9 a5,2 0 0 1 10,0 v9 a5,2 0 0 1 -10,0 z"/>
  </g>
}

// A pin over a partner's bolt, which shows through the tube.
view Partner(turn: Turn, seen: Sighting) {
  <g
    class="partner"
    data-wrench={turn.wrench}
    transform="translate({place(seen, nut_circle).text()})"
  >
    <path d="M0,-3 l-7,-11 a10,10 0 1 1 14,0 z"/>
    <text y="-21">{words.letter(turn.wrench)}</text>
  </g>
}

// An arrow from the bolt that's `away` from this one. It starts where that path comes into sight.
view Footpath(away: Int, bolts: Int) {
  points = List
    .filled_by(41, i => from_outside(F64(away) * F64(40 - i) / 40.0, bolts))
    .filter(seen => seen.y > -0.1)
    .map(seen => place(seen, path_circle))
  back = if away > 0 { -9.0 } else { 9.0 }

  <g class="footpath">
    <polyline points={outline(points)}/>
    <path d="M{back},{path_circle.y - 6.0} l{-back},6 l{back},6"/>
  </g>
}
