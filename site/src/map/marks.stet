// Decides what the map draws for a report: a bar and a pin for each finding, and a tag for each
// stretch.
import ../rules/finding { Finding, Side }
import ../rules/levee { Levee }
import ../rules/priority { Priority }
import ../rules/report { Report }
import ../rules/span { Span }
import ./bands
import ./layout
import ./viewport { Scale }

const pin_room = 33.0

// A finding that's held has a pin at each place that it could be, with no priority.
// On a crowded map, a mild finding has its bar but no `x` for a pin.
pub data Pin { finding: Finding, span: Span, priority: Priority?, x: F64? = none, bar_y: F64 = 0.0 }

pub fn Pin.is_not_revisited(self) -> Bool { @finding.status() == :not_revisited }

pub fn pins(findings: Report, scale: Scale) -> List<Pin> {
  var all = findings.members()
    .map(it => Pin { finding: it.placed.finding, span: it.placed.span, priority: it.priority })
  for it in findings.held.flat_map(held => held.candidates) {
    all.push(Pin { finding: it.finding, span: it.span, priority: none })
  }

  all.sort_by(it => it.span.from)
  Side.all.flat_map(side => arranged(all.filter(it => it.finding.side == side), side, scale))
}

// Lanes are given out along the whole levee, so that a bar stays in its lane as the map moves.
fn arranged(take all: List<Pin>, side: Side, scale: Scale) -> List<Pin> {
  for index, lane in layout.lanes(all.map(it => it.span), bands.lane_count) {
    all[index].bar_y = bands.lane_y(side, lane)
  }

  all.retain(it => scale.shows(it.span))

  // An open question is the last to be left out.
  ranks = all.map(it => it.priority?.rank() else Priority.all.size)
  labeled = layout.most_important(ranks, pin_room, scale.width)
  for place, x in layout.spread(
    labeled.map(index => scale.anchor(all[index].span)),
    pin_room,
    scale.width,
  ) {
    all[labeled[place]].x = x
  }

  all
}

pub data Tag {
  key number: Int,
  span: Span,
  priority: Priority,
  x: F64 = 0.0,
  has_room: Bool = true,
}

pub fn tags(findings: Report, scale: Scale) -> List<Tag> {
  var seen = List<Tag>()
  for index, it in findings.stretches {
    if scale.shows(it.span) {
      seen.push(Tag { number: index + 1, span: it.span, priority: it.priority })
    }
  }

  has_room = F64(seen.size) * 130.0 <= scale.width
  room = if has_room { 112.0 } else { 40.0 }
  labeled = layout.most_important(seen.map(it => it.priority.rank()), room, scale.width)
    .map(index => seen[index])
  positions = layout.spread(labeled.map(it => scale.anchor(it.span)), room, scale.width)
  List.filled_by(labeled.size, index => Tag { ..labeled[index], x: positions[index], has_room })
}

// A landmark's name is left out where it would run into the one before it.
pub data Sign { key id: Int, name: Text, x: F64, label_x: F64? }

pub fn signs(ground: Levee, scale: Scale) -> List<Sign> {
  var all = List<Sign>(), taken_up_to = 0.0
  for (landmark, foot) in ground.located_landmarks() {
    x = scale.x(foot)
    if x < 0.0 or x > scale.width { continue }
    half = F64(landmark.name.char_count()) * 3.1 + 4.0
    middle = max(half, min(x, scale.width - half))
    fits = middle - half >= taken_up_to
    if fits { taken_up_to = middle + half }
    all.push(Sign {
      id: landmark.id,
      name: landmark.name,
      x,
      label_x: if fits { middle } else { none },
    })
  }

  all
}
