// The flange from above.
import math { tau }
import ../rules/pattern { Turn, arc_of }
import ../words
import ./geometry { Point, from_above, outline }
import ./nuts { Nut }

const tube_radius = 158.0
const nut_circle = 188.0
const rim_radius = 216.0
const number_circle = 233.0
const arc_circle = 254.0

// `arcs` has the wrenches that share the ring between them, `traced` the steps to draw inside the
// tube, and `now` the bolts that the wrenches go on.
pub view Plan(arcs: [Size], nuts: [Nut], traced: [List<Turn>], now: [Turn], on.pick: Size) {
  <svg class="plan" viewBox="-270 -270 540 540" role="img" aria-label="The ring from above">
    <circle class="flange" r={rim_radius}/>
    <circle class="tube" r={tube_radius}/>
    <Trace steps={traced} bolts={nuts.size}/>
    for arc, wrench in arcs key wrench {
      own = List
        .filled_by(nuts.size, bolt => Int(bolt))
        .filter(bolt => arc_of(bolt, nuts.size, arcs.size) == arc)
      <Arc wrench={wrench} own={own} bolts={nuts.size}/>
    }
    // With no arcs, each letter marks just the bolt that its wrench is on.
    for turn in now if arcs.is_empty() key turn.wrench {
      <Arc wrench={turn.wrench} own={[Int(turn.bolt)]} bolts={nuts.size}/>
    }
    for turn in now key turn.wrench { <Wrench turn={turn} bolts={nuts.size}/> }
    if not now.is_empty() { <circle class="hub" r="6"/> }
    for bolt, nut in nuts key bolt {
      <Bolt
        bolt={bolt}
        bolts={nuts.size}
        nut={nut}
        on.click={on.pick(bolt)}
        turn={now.first_where(it => it.bolt == bolt)}
      />
    }
  </svg>
}

fn spot(bolt: Int, bolts: Int, radius: F64) -> Point { from_above(F64(bolt), bolts, radius) }

// One wrench leaves a star. A crew leaves a shape for each step, with a corner for each wrench.
view Trace(steps: [List<Turn>], bolts: Int) {
  <g class="trace">
    <polyline
      points={corners(steps.filter(turns => turns.size == 1).map(turns => turns[0]), bolts)}
    />
    for i, turns in steps if turns.size > 1 key i { <polygon points={corners(turns, bolts)}/> }
  </g>
}

fn corners(turns: [Turn], bolts: Int) -> Text {
  outline(turns.map(turn => spot(turn.bolt, bolts, tube_radius - 4.0)))
}

// The part of the ring that one wrench looks after.
view Arc(wrench: Size, own: [Int], bolts: Int) {
  (from, to) = (F64(own.first() else return) - 0.3, F64(own.last() else return) + 0.3)
  middle = from_above((from + to) / 2.0, bolts, arc_circle)

  <g class="arc" data-wrench={wrench}>
    <polyline points={outline(geometry.arc(from, to, bolts, arc_circle))}/>
    <circle cx={middle.x} cy={middle.y} r="11"/>
    <text x={middle.x} y={middle.y}>{words.letter(wrench)}</text>
  </g>
}

view Wrench(turn: Turn, bolts: Int) {
  degrees = 360.0 * F64(turn.bolt) / F64(bolts)

  <g class="wrench" data-wrench={turn.wrench} style.rotate="{degrees}deg">
    <line y2={-nut_circle}/>
    <circle class="socket" cy={-nut_circle} r={nut_radius(bolts) + 6.0}/>
    <g class="tag" style.rotate="{-degrees}deg" style.translate="0 -112px">
      <circle r="21"/>
      <text>"{turn.bolt + 1}"</text>
    </g>
  </g>
}

fn nut_radius(bolts: Int) -> F64 { min(15.0, 0.42 * tau * nut_circle / F64(bolts)) }

// A click is only a short cut, since a bolt can also be chosen by its number.
view Bolt(bolt: Int, bolts: Int, nut: Nut, turn: Turn?, on.click) {
  center = spot(bolt, bolts, nut_circle)
  label = spot(bolt, bolts, number_circle)

  <g
    class="nut"
    role="presentation"
    data-nut={nut}
    on.click={on.click()}
    data-bolt={bolt + 1}
    data-wrench={turn?.wrench}
    transform="translate({center.text()})"
  >
    <polygon points={geometry.hexagon(nut_radius(bolts))}/>
    <circle r={nut_radius(bolts) * 0.42}/>
  </g>

  // A large ring has room for only some of its numbers.
  if bolts <= 60 or bolt == 0 or (bolt + 1) % 5 == 0 and bolt < bolts - 1 {
    <text class="bolt-number" x={label.x} y={label.y}>"{bolt + 1}"</text>
  }
}
