// Works out where the map's ticks and labels go.
import ../rules/span { Span }
import ../rules/station { Station }
import ../rules/survey { Survey }
import ./viewport { Scale }

pub data Tick { foot: Int, station: Station }

// The round stations that are in sight. Those that would crowd a jump's own label are left out.
pub fn station_ticks(line: Survey, scale: Scale) -> List<Tick> {
  step = scale.step(64.0)
  (left, right) = (scale.foot_at(0.0, line.length()), scale.foot_at(scale.width, line.length()))
  jumps = List.filled_by(line.reaches.size - 1, index => scale.x(line.start_of(index + 1)))
  var ticks = List<Tick>()
  for index, reach in line.reaches {
    offset = line.start_of(index) - reach.first
    first = max(reach.first, left - offset).ceil_div(step)
    for count in first..=min(reach.last, right - offset).floor_div(step) {
      foot = count * step + offset
      if jumps.all(x => (x - scale.x(foot)).abs() > 72.0) {
        ticks.push(Tick { foot, station: count * step })
      }
    }
  }

  ticks
}

// The round distances along the levee that are in sight, at least this many pixels apart.
pub fn round_feet(length: Int, scale: Scale, pixels: F64) -> List<Int> {
  step = scale.step(pixels)
  first = scale.foot_at(0.0, length).ceil_div(step)
  count = scale.foot_at(scale.width, length) / step - first + 1
  List.filled_by(max(count, 0), index => (first + index) * step)
}

// The parts of the levee whose station numbers are also used somewhere else.
pub fn repeated_spans(line: Survey) -> List<Span> {
  var spans = List<Span>()
  for index, reach in line.reaches {
    offset = line.start_of(index) - reach.first
    for other_index, other in line.reaches {
      (first, last) = (max(reach.first, other.first), min(reach.last, other.last))
      if other_index != index and first < last {
        spans.push(Span { from: first + offset, to: last + offset })
      }
    }
  }

  spans
}

// Which of some labels to draw, by their indexes. If they don't all fit, the highest ranks get half
// the width, which leaves them room to stay near what they point at.
pub fn most_important(ranks: [Int], room: F64, width: F64) -> List<Int> {
  claim result.is_empty() == ranks.is_empty()

  // None is left out while a lower one is drawn.
  claim every drawn in result {
    every other in 0..ranks.size { result.has(other) or ranks[other] <= ranks[drawn] }
  }

  indexes = List.filled_by(ranks.size, index => index)
  if ranks.is_empty() or F64(ranks.size) * room <= width { return indexes }
  count = (width / room / 2.0).to_int_clamped(1, ranks.size)
  indexes.sorted_by(index => -ranks[index])[..count].sorted()
}

data Cluster { count: Int, wanted_sum: F64 }

// Moves labels apart until each has `room`, or an equal share of the width if there are too many.
// They keep their order, and labels that collide are centered together on where they wanted to be.
pub fn spread(wanted: [F64], room: F64, width: F64) -> List<F64> {
  claim result.size == wanted.size

  pitch = min(room, width / F64(max(wanted.size, 1)))
  order = List
    .filled_by(wanted.size, index => index)
    .sorted_by(index => wanted[index].to_int_clamped(-99_999, 99_999))
  var clusters = List<Cluster>()
  for index in order {
    var joined = Cluster { count: 1, wanted_sum: wanted[index] }
    while clusters.last() is some(last)
        and last.left(pitch, width) + F64(last.count) * pitch > joined.left(pitch, width) {
      joined = Cluster {
        count: last.count + joined.count,
        wanted_sum: last.wanted_sum + joined.wanted_sum,
      }

      clusters.pop()
    }

    clusters.push(joined)
  }

  in_order = clusters.flat_map(
    it => List.filled_by(it.count, place => it.left(pitch, width) + (F64(place) + 0.5) * pitch)
  )
  var positions = List.filled(wanted.size, 0.0)
  for place, index in order { positions[index] = in_order[place] }
  positions
}

fn Cluster.left(self, pitch: F64, width: F64) -> F64 {
  size = F64(@count) * pitch
  max(0.0, min(@wanted_sum / F64(@count) - size / 2.0, width - size))
}

// Gives each span the first lane that's free, so that overlapping findings can all be seen. The
// spans are in order, and when every lane is taken, the one that ends soonest is shared.
pub fn lanes(spans: [Span], lane_count: Size) -> List<Int> {
  var ends = List.filled(lane_count, -1), chosen = List<Int>()
  for span in spans {
    free_from = max(span.from - 1, ends.min() else -1)
    lane = ends.find_where(end => end <= free_from) else panic("there's at least one lane")
    ends[lane] = max(ends[lane], span.to)
    chosen.push(lane)
  }

  chosen
}
