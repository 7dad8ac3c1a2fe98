// What has been typed into the finding form, and how it's read.
import ../rules/finding { Condition, Finding, Kind, Length, Side, unsaved_id }
import ../rules/levee { Direction, Feet, Levee, Position, Problem }
import ../rules/station
import ../rules/survey { Choice, Mark, Survey }
import ../wording

pub type Field = station | landmark | distance | length

// What's merely unfinished isn't pointed out until the form is sent.
pub data Mistake { field: Field, message: Text, is_unfinished: Bool = false }

// A station field, with the answer to "Which one?" if it had to ask.
pub data StationDraft { text: Text = "", chosen: Choice? = none }

pub fn StationDraft.of(mark: Mark) -> StationDraft {
  StationDraft { text: station.write(mark.station), chosen: mark.chosen }
}

pub fn StationDraft.mark(self) -> Mark {
  number = station.read(@text)
    else fail Mistake { field: :station, message: wording.station_format, is_unfinished: true }
  Mark { station: number, chosen: @chosen }
}

// The places to choose from, or none at all if there's nothing to ask.
pub fn StationDraft.options(self, line: Survey) -> List<Int> {
  places = line.places_of(station.read(@text) else return [])
  if places.size > 1 or @chosen is not none { places } else { [] }
}

pub type Method = station | landmark

pub data Draft {
  // The finding that's being changed. It's none for a new one.
  id: Int? = none,
  condition: Condition = :small_holes,
  side: Side = :riverside,
  method: Method = :station,
  station: StationDraft = StationDraft {},
  // The inspector can't yet say which place the station means.
  is_unsure: Bool = false,
  landmark: Int? = none,
  distance: Text = "",
  direction: Direction = :downstream,
  length: Text = "",
  note: Text = "",
}

pub fn Draft.of(finding: Finding) -> Draft {
  draft = Draft {
    id: finding.id,
    condition: finding.condition,
    side: finding.side,
    length: "{finding.length}",
    note: finding.note,
  }

  match finding.position {
    :station(mark) => Draft { ..draft, station: StationDraft.of(mark) }
    :landmark(id, feet, direction) => Draft {
      ..draft,
      method: :landmark,
      landmark: id,
      distance: "{feet}",
      direction,
    }
  }
}

// An inspector walks one side and measures from one landmark for a while, so those carry over.
pub fn Draft.next(self) -> Draft {
  Draft { side: @side, method: @method, landmark: @landmark, direction: @direction }
}

pub fn Draft.is_new(self) -> Bool { @id is none }

pub fn Draft.has_text(self) -> Bool { not "{@station.text}{@distance}{@length}{@note}".is_blank() }

pub fn Draft.choose_kind(edit self, kind: Kind) {
  @condition =
    Condition.all.first_where(it => it.kind == kind) else panic("each kind has conditions")
}

// Reads "1200", "1,200" or "1200 ft". A comma anywhere else may be a decimal mark, so it's refused.
pub fn read_feet(typed: Str) -> Feet? {
  number = (typed.trim().strip_suffix("ft") else typed.trim().strip_suffix("'") else typed).trim()
  feet = try number.replace(",", "").parse_digits(10)
  if number.has(',') and number != feet.with_commas() { return none }
  Feet.of(feet)
}

pub fn Draft.read_length(self) -> Length? { Length.of(try read_feet(@length)) }

const no_landmark = Mistake { field: :landmark, message: "Choose a landmark.", is_unfinished: true }

// The landmark isn't looked up here, since a file may have a finding whose landmark is missing.
fn Draft.position(self) -> Position {
  if @method == :station { return :station(@station.mark()) }
  landmark = @landmark else fail no_landmark
  feet = read_feet(@distance) else fail Mistake {
    field: :distance,
    message: "Give the distance in whole feet.",
    is_unfinished: true,
  }

  :landmark(landmark, feet, @direction)
}

// A position that's only half typed is a new one too.
pub fn Draft.moves(self, saved: Finding, ground: Levee) -> Bool {
  position = @position() catch _ { return true }
  saved.is_moved_by(@side, position, ground)
}

pub fn Draft.has_place_on(self, ground: Levee) -> Bool {
  @sketch(ground).has_place_on(ground) catch _ { false }
}

// The finding so far. It's a foot long until it has a length, so that it can be shown on the map.
pub fn Draft.sketch(self, ground: Levee) -> Finding {
  if @method == :landmark and not ground.landmarks.any(it => it.id == @landmark) {
    fail no_landmark
  }

  Finding {
    id: @id else unsaved_id,
    condition: @condition,
    side: @side,
    position: @position(),
    length: @read_length() else 1,
    note: @note.trim(),
  }
}

// Whether a finding is just what was entered. So the form makes no choice of place by itself.
spec fn Draft.describes(self, finding: Finding) -> Bool {
  is_as_given = match finding.position {
    :station(mark) => @method == :station
      and station.read(@station.text) == mark.station
      and mark.chosen == @station.chosen
    :landmark(id, feet, direction) => @method == :landmark
      and @landmark == id
      and read_feet(@distance) == feet
      and @direction == direction
  }

  is_as_given
    and (finding.id, finding.condition, finding.side) == (@id else unsaved_id, @condition, @side)
    and read_feet(@length) == finding.length
}

spec fn could_fit(finding: Finding, ground: Levee) -> Bool {
  any foot: Int {
    ground.might_be_at(finding.position, foot) and foot + finding.length <= ground.survey.length()
  }
}

// The finding to save. It has a place on the levee, unless the inspector has said that they're
// unsure, and then it fits in one of its station's places.
pub fn Draft.read(self, ground: Levee) -> Finding {
  claim if succeeds { @describes(result) }
  claim if succeeds and not @is_unsure {
    any foot: Int { result.lies_at(ground, foot) }
  }

  // Nothing is saved that could never be on the levee.
  claim if succeeds { could_fit(result, ground) }

  // The form takes any finding that has a place.
  claim every finding: Finding {
    every foot: Int {
      if @describes(finding) and finding.lies_at(ground, foot) { succeeds }
    }
  }

  // It also takes one that could have a place, if the inspector is unsure of its station.
  claim every finding: Finding {
    if @is_unsure and @method == :station and @describes(finding) and could_fit(finding, ground) {
      succeeds
    }
  }

  finding = @sketch(ground)
  _ = finding.place_on(ground) catch problem {
    if not (problem is :unclear(_, _) and @is_unsure) { fail @explain(problem, ground) }
    if finding.candidates_on(ground).all(it => it.span.to > ground.survey.length()) {
      fail Mistake { field: :length, message: wording.problem(:off_the_levee, ground.survey) }
    }
  }

  if @read_length() is none {
    fail Mistake {
      field: :length,
      message: "Give the length in whole feet, 1 or more.",
      is_unfinished: true,
    }
  }

  finding
}

pub fn Draft.mistake(self, ground: Levee) -> Mistake? {
  _ = @read(ground) catch it { return it }
  none
}

fn Draft.explain(self, problem: Problem, ground: Levee) -> Mistake {
  message = wording.problem(problem, ground.survey)
  match problem {
    :no_such_station(_) => Mistake { field: :station, message }
    :unclear(_, _) => Mistake {
      field: :station,
      message: "Choose which place you mean.",
      is_unfinished: true,
    }
    :lost_landmark => Mistake { field: :landmark, message }
    :off_the_levee => {
      _ = ground.locate(@position()) catch _ { return Mistake { field: :distance, message } }
      Mistake { field: :length, message }
    }
  }
}
