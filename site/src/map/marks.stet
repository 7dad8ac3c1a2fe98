// Decides what the map draws for a report: a bar and a pin for each finding, and a tag for each
// stretch.
import ../rules/finding { Side }
import ../rules/levee { Levee }
import ../rules/priority { Priority }
import ../rules/report { Report }
import ../rules/span { Span }
import ../rules/standing { Standing }
import ./bands
import ./layout
import ./viewport { Scale }

const pin_room = 33.0

// A finding that's held has a pin at each place that it could be. On a crowded map, a mild finding
// has its bar but no `x` for a pin.
pub data Pin { standing: Standing, span: Span, x: F64? = none, bar_y: F64 = 0.0 }

pub fn Pin.is_not_revisited(self) -> Bool { @standing.finding.status() == :not_revisited }

// A held finding comes after a placed one of the same priority.
fn Pin.rank(self) -> Int {
  2 * @standing.priority.rank() + if @standing.is_held() { 0 } else { 1 }
}

// The pins of the whole levee, in order along it, wherever the map has been moved to.
pub fn all_pins(standings: [Standing]) -> List<Pin> {
  var all = List<Pin>()
  for standing in standings {
    match standing.place {
      :placed(span) => all.push(Pin { standing, span })
      :held(_, possible) => for span in possible { all.push(Pin { standing, span }) }
      :nowhere(_) => {}
    }
  }

  all.sort_by(it => it.span.from)
  all
}

pub fn pins_in_sight(all: [Pin], scale: Scale) -> List<Pin> {
  require all.all(it => it.x is none)

  Side.all.flat_map(
    side => arranged(all.filter(it => it.standing.finding.side == side), side, scale)
  )
}

// Lanes are given out along the whole levee, so that a bar stays in its lane as the map moves.
fn arranged(take all: List<Pin>, side: Side, scale: Scale) -> List<Pin> {
  proved require every it in all { it.x is none }
  claim every pinned in result {
    every other in result {
      if pinned.x is not none and other.x is none { not is_milder(pinned.standing, other.standing) }
    }
  }

  for index, lane in layout.lanes(all.map(it => it.span), bands.lane_count) {
    all[index].bar_y = bands.lane_y(side, lane)
  }

  all.retain(it => scale.shows(it.span))

  labeled = layout.most_important(all.map(it => it.rank()), pin_room, scale.width)
  spec unpinned = all
  for place, x in layout.spread(
    labeled.map(index => scale.anchor(all[index].span)),
    pin_room,
    scale.width,
  ) {
    invariant all.size == unpinned.size and every index, it in all {
      it.standing == unpinned[index].standing and (it.x is not none) == labeled[..place].has(index)
    }

    all[labeled[place]].x = x
  }

  all
}

spec fn is_milder(one: Standing, other: Standing) -> Bool {
  one.priority.rank() < other.priority.rank()
    or (one.priority == other.priority
      and one.place is not :placed(_)
      and other.place is :placed(_))
}

pub data Tag {
  key number: Int,
  span: Span,
  priority: Priority,
  x: F64 = 0.0,
  has_room: Bool = true,
}

pub fn tags(report: Report, scale: Scale) -> List<Tag> {
  var seen = List<Tag>()
  for index, it in report.stretches {
    if scale.shows(it.span) {
      seen.push(Tag { number: index + 1, span: it.span, priority: it.priority })
    }
  }

  has_room = F64(seen.size) * 130.0 <= scale.width
  room = if has_room { 112.0 } else { 40.0 }
  labeled = layout.most_important(seen.map(it => it.priority.rank()), room, scale.width)
    .map(index => seen[index])
  positions = layout.spread(labeled.map(it => scale.anchor(it.span)), room, scale.width)
  List.filled_by(labeled.size, index => Tag { ..labeled[index], x: positions[index], has_room })
}

// A landmark's name is left out where it would run into the one before it.
pub data Sign { key id: Int, name: Text, x: F64, label_x: F64? }

pub fn signs(ground: Levee, scale: Scale) -> List<Sign> {
  var all = List<Sign>(), taken_up_to = 0.0
  for (landmark, foot) in ground.located_landmarks() {
    x = scale.x(foot)
    if x < 0.0 or x > scale.width { continue }
    half = F64(landmark.name.char_count()) * 3.1 + 4.0
    middle = max(half, min(x, scale.width - half))
    fits = middle - half >= taken_up_to
    if fits { taken_up_to = middle + half }
    all.push(Sign {
      id: landmark.id,
      name: landmark.name,
      x,
      label_x: if fits { middle } else { none },
    })
  }

  all
}
