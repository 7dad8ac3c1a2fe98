// The river, the embankment and the fields, seen from above, with the two rulers under them.
import ../rules/station
import ../rules/survey { Survey, reach_letter }
import ../wording
import ./bands
import ./layout
import ./viewport { Scale }

view Band(from: F64, to: F64, ...rect) {<rect x="0" y={from} width="100%" height={to - from} .../>}

// The scenery is tied to the ground, so that it slides past when the map is dragged.
pub view Ground(scale: Scale, length: Int) {
  <Band class="woods" from={0.0} to={bands.riverside_toe}/>
  <path class="river" d={river_outline(scale)}/>
  <Band class="field" from={bands.landside_toe} to={bands.station_ruler}/>
  for foot in layout.round_feet(length, scale, 26.0) {
    (x, jitter) = (scale.x(foot), F64((foot % 1009).pow(3) % 101) / 100.0)
    <circle class="tree" cx={x + jitter * 12.0} cy={70.0 + jitter * 22.0} r={5.0 + F64(foot % 7)}/>
    <path class="ripple" d="M{x} {8.0 + jitter * 28.0}q4 -3 8 0t8 0"/>
  }
  <Band class="grass" from={bands.riverside_toe} to={bands.landside_toe}/>
  <Band class="gravel" from={bands.crown_top} to={bands.crown_bottom}/>
  <path class="furrow" d={strokes(scale, bands.landside_toe + 8.0, bands.station_ruler, 14.0)}/>
  <path class="hachure" d={strokes(scale, bands.crown_top, bands.crown_top - 30.0, 16.0)}/>
  <path class="hachure" d={strokes(scale, bands.crown_bottom, bands.crown_bottom + 30.0, 16.0)}/>
}

fn river_outline(scale: Scale) -> Text {
  var outline = "M0 0"
  for step in 0..=60 {
    x = scale.width * F64(step) / 60.0
    along = (x - scale.x(0)) / 90.0
    outline.add(
      "L{x.to_fixed(1)} {(bands.bank + 4.0 * along.sin() + 2.0 * (along * 2.3).sin()).to_fixed(1)}"
    )
  }

  "{outline}V0Z"
}

// Upright lines across the whole map.
fn strokes(scale: Scale, from: F64, to: F64, pitch: F64) -> Text {
  var lines = "", x = scale.x(0) - (scale.x(0) / pitch).ceil() * pitch
  while x < scale.width {
    lines.add("M{x.to_fixed(1)} {from}V{to}")
    x += pitch
  }

  lines
}

// The stations as they're staked, over the one scale that they're all converted to.
pub view Rulers(line: Survey, scale: Scale) {
  top = bands.station_ruler

  <Band class="ruler" from={top} to={bands.height}/>
  for i, span in layout.repeated_spans(line) key i {
    <rect
      class="repeated"
      x={scale.x(span.from)}
      y={top}
      width={scale.x(span.to) - scale.x(span.from)}
      height={bands.feet_ruler - top}
    />
  }
  for i, tick in layout.station_ticks(line, scale) key i {
    <path class="tick" d="M{scale.x(tick.foot)} {top}v6"/>
    <text class="station" x={scale.x(tick.foot)} y={top + 19.0}>{station.write(tick.station)}</text>
  }
  for index in 0..line.reaches.size { <ReachLabel line={line} index={index} scale={scale}/> }
  <path class="rule" d="M0 {bands.feet_ruler}H{scale.width}"/>
  for foot in layout.round_feet(line.length(), scale, 80.0) {
    <path class="tick" d="M{scale.x(foot)} {bands.feet_ruler}v5"/>
    <text class="distance" x={scale.x(foot)} y={bands.feet_ruler + 19.0}>{wording.feet(foot)}</text>
  }
}

// A reach's name, and the jump that it starts with.
view ReachLabel(line: Survey, index: Size, scale: Scale) {
  reach = line.reaches.get(index) else return
  (left, right) = (scale.x(line.start_of(index)), scale.x(line.start_of(index + 1)))
  (seen_left, seen_right) = (max(left, 0.0), min(right, scale.width))

  if seen_right - seen_left > 60.0 {
    <text class="reach" x={(seen_left + seen_right) / 2.0} y={bands.feet_ruler - 8.0}>
      "REACH {reach_letter(index)}"
    </text>
  }
  if index == 0 { return }
  <path class="jump" d="M{left} {bands.riverside_toe}V{bands.feet_ruler}"/>

  y = bands.station_ruler + 19.0

  // A short reach has no room for the numbers at its ends.
  if left - scale.x(line.start_of(index - 1)) > room_for_ends(line, index - 1) {
    <text class="equation back" x={left - 5.0} y={y}>
      {station.write(line.reaches[index - 1].last)}
    </text>
  }
  if right - left > room_for_ends(line, index) {
    <text class="equation" x={left + 5.0} y={y}>{station.write(reach.first)}</text>
  }
}

fn room_for_ends(line: Survey, index: Int) -> F64 {
  if index == 0 or index == line.reaches.size - 1 { 20.0 } else { 104.0 }
}
