// A cut through the embankment, with the river on the left, showing what was found on each slope.
import ../rules/crossing { Crossing }
import ../rules/finding { Finding, Kind, Side }

const width = 320.0

// Where each kind of damage reaches into the riverside slope, and where its number goes. The
// landside is the mirror image.
table inner_point(kind: Kind) -> (F64, F64) {
  :burrow     => (124.0, 70.0)
  :crack      => (133.0, 62.0)
  :slide      => (100.0, 79.0)
  :wet_ground => (54.0, 93.0)
}

table label_point(kind: Kind) -> (F64, F64) {
  :burrow     => (96.0, 52.0)
  :crack      => (124.0, 33.0)
  :slide      => (72.0, 68.0)
  :wet_ground => (48.0, 83.0)
}

fn on_side(point: (F64, F64), side: Side) -> (F64, F64) {
  if side == :riverside { point } else { (width - point.0, point.1) }
}

pub view CrossSection(findings: [Finding], crossings: [Crossing]) {
  <svg
    class="cross-section"
    viewBox="0 14 {width} 106"
    role="img"
    aria-label="Cross section of the levee"
  >
    <path class="earth" d="M0 102H14L30 90H52L140 32H180L268 90H320V120H0Z"/>
    <path class="water" d="M0 93H26L14 102H0Z"/>
    <path class="turf" d="M30 90H52L140 32M180 32L268 90H320"/>
    <path class="road" d="M140 32H180"/>
    for side in Side.all {
      for kind in Kind.all {
        alike = findings.filter(it => it.side == side and it.condition.kind == kind)
        if not alike.is_empty() { <Damage kind={kind} side={side} findings={alike}/> }
      }
    }
    for i, found in crossings key i {
      (x1, y1) = inner_point(found.riverside.finding.condition.kind)
      (x2, y2) = on_side(inner_point(found.landside.finding.condition.kind), :landside)
      <path
        class="through"
        data-priority={found.priority()}
        d="M{x1} {y1}Q{(x1 + x2) / 2.0} {max(y1, y2) + 10.0} {x2} {y2}"
      />
    }
    <text class="side" x="6" y="114">"RIVER"</text>
    <text class="side" x="314" y="114" text-anchor="end">"LAND"</text>
  </svg>
}

view Damage(kind: Kind, side: Side, findings: [Finding]) {
  (x, y) = on_side(label_point(kind), side)

  <g class="damage" class.landside={side == :landside} data-kind={kind}>
    match kind {
      :burrow => <path class="hollow" d="M98 59l7-4q3 8 11 10q10-4 12 4q-1 8-12 4q-13-3-18-14Z"/>
      :crack => <path class="hollow" d="M124 42l6-4l1 9l-2 4l5 12l-9-11l2-5Z"/>
      :slide => <path class="slipped" d="M116 48Q112 86 56 88Q58 79 72 76L98 66L107 64Z"/>
      :wet_ground => <path class="puddle" d="M30 89H58Q56 98 44 98T30 89Z"/>
    }
  </g>

  <text class="number" x={x} y={y} text-anchor={if side == :riverside { "end" } else { "start" }}>
    if findings[0].is_unsaved() { "new" } else { "#{findings[0].id}" }
    if findings.size > 1 { " +{findings.size - 1}" }
  </text>
}
