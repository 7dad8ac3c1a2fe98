// How the page puts things into words.
import locale
import ./rules/crossing { Crossing }
import ./rules/finding { Finding }
import ./rules/inspection { Inspection }
import ./rules/levee { Levee, Position, Problem }
import ./rules/span { Span }
import ./rules/standing { Standing }
import ./rules/station { Station }
import ./rules/survey { Survey }

pub const station_format = "Write a station like 58+40, with two digits after the plus."

pub fn feet(count: Int) -> Text { "{count.with_commas()} ft" }

pub fn stations(span: Span, line: Survey) -> Text {
  "{line.label(span.from)} to {line.label(span.to, facing: :back)}"
}

pub fn title(finding: Finding) -> Text { "#{finding.id} {finding.condition.label}" }

pub fn title_with_status(finding: Finding, source: Inspection) -> Text {
  if source.is_follow_up() { "{title(finding)} ({finding.status().label})" } else { title(finding) }
}

// What goes after a finding's status, if anything does.
pub fn status_detail(finding: Finding) -> Text? {
  last = try finding.carried
  match last.answer {
    :not_yet =>
      "last seen {last.last_seen.map(it => locale.date(it)) else "in an undated inspection"}"
    :revisited if finding.status() == :same => none
    :revisited => "was {last.condition.label}, {feet(last.length)}"
    :closed(reason) => "as {reason.label}"
  }
}

// A position as it was given.
pub fn position(given: Position, ground: Levee) -> Text {
  match given {
    :station(mark) => "Station {station.write(mark.station)}"
    :landmark(id, distance, direction) => {
      name = ground.landmark(id)?.name else "a landmark that's gone"
      if distance == 0 { "at {name}" } else { "{feet(distance)} {direction.name} of {name}" }
    }
  }
}

// Where a position is given with no stations beside it, it has to name the reach that was chosen.
pub fn position_with_reach(given: Position, ground: Levee) -> Text {
  :station(mark) = given else return position(given, ground)
  line = ground.survey
  foot = line.locate(mark) catch _ { return position(given, ground) }
  "Station {line.label(foot, facing: if line.station_at(foot, :back) == mark.station { :back } else { :ahead })}"
}

pub fn whereabouts(finding: Finding, ground: Levee) -> Text {
  "{finding.side.name}, {position_with_reach(finding.position, ground)}, {feet(finding.length)}"
}

// A finding's side, position and length, as they were given.
pub fn as_given(finding: Finding, ground: Levee) -> Text {
  "{finding.side.label}, {position(finding.position, ground)}, {feet(finding.length)} long"
}

// Where a foot is from the nearest landmark, for someone who has to find it on the ground.
pub fn bearings(foot: Int, ground: Levee) -> Text? {
  (landmark, at) = try ground.located_landmarks().min_by(it => (it.1 - foot).abs())
  distance = try levee.Feet.of((foot - at).abs())
  position(
    :landmark(landmark.id, distance, if foot < at { :upstream } else { :downstream }),
    ground,
  )
}

pub fn problem(why: Problem, line: Survey) -> Text {
  match why {
    :no_such_station(number) => missing(number, line)
    :unclear(number, [_]) =>
      "The survey has changed, so station {station.write(number)} has to be confirmed."
    :unclear(number, places) => "Station {station.write(number)} occurs in {places.size} places."
    :lost_landmark => "The landmark has no clear place on the levee. Mend it under Levee & rules."
    :off_the_levee => "That runs past the end of the levee."
  }
}

// The jump that a reach starts with.
pub fn jump(line: Survey, index: Int) -> Text {
  (back, ahead) = (line.reaches[index - 1].last, line.reaches[index].first)
  "The numbers jump from {station.write(back)} to {station.write(ahead)}"
}

pub fn missing(number: Station, line: Survey) -> Text {
  opening = "There's no station {station.write(number)}"
  for index in 1..line.reaches.size {
    (back, ahead) = (line.reaches[index - 1].last, line.reaches[index].first)
    if min(back, ahead) < number < max(back, ahead) { return "{opening}. {jump(line, index)}." }
  }

  "{opening}. The levee runs from {stations(Span { from: 0, to: line.length() }, line)}."
}

pub fn apart(found: Crossing) -> Text {
  if found.gap() == 0 { "directly opposite" } else { "{feet(found.gap())} apart" }
}

pub fn file_name(source: Inspection, extension: Str) -> Text {
  date = source.cover.date.map(it => " {it}") else ""
  "{source.levee.name}{date}.{extension}"
}

// Introduces the worst that a held finding is known to be.
pub fn outlook(held: Standing) -> Str {
  if held.is_above_own_priority() { "It could be" } else { "By itself it's" }
}
