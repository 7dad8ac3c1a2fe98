// Station numbers aren't a ruler. Where a levee has been rebuilt along a new line, its numbering
// jumps, so that some numbers are used twice and others not at all. This file turns stations into
// the one scale that everything else uses: feet along the levee, from its upstream end.
import ./station { Station }

// Each reach is named by a letter.
pub const max_reaches = 26

// A part of the levee whose numbering doesn't jump.
pub data Reach { first: Station, last: Station } where first < last

pub fn Reach.length(self) -> Int { @last - @first }

pub fn Reach.has(self, number: Station) -> Bool { @first <= number <= @last }

// The reaches lie end to end, going downstream. The point where two meet has a number in each.
pub data Survey { reaches: List<Reach> } where 1 <= reaches.size <= max_reaches

pub fn Survey.length(self) -> Int { @reaches.sum(reach => reach.length()) }

pub fn Survey.start_of(self, index: Size) -> Int {
  require index <= @reaches.size

  @reaches[..index].sum(reach => reach.length())
}

// The claims about stations rest on these: the scale starts at the upstream end, and a jump in the
// numbers takes up no ground.
pub proof fn reaches_lie_end_to_end(line: Survey, index: Size) {
  require index < line.reaches.size
  claim line.start_of(0) == 0 and line.start_of(line.reaches.size) == line.length()
  claim line.start_of(index + 1) - line.start_of(index)
    == line.reaches[index].last - line.reaches[index].first
}

// What a station means: a stake at this foot would have this number on it.
pub spec fn Survey.is_staked(self, foot: Int, number: Int) -> Bool {
  any index, reach in @reaches {
    reach.first <= number <= reach.last and foot == @start_of(index) + number - reach.first
  }
}

// Every foot of the levee that has this station number.
pub fn Survey.places_of(self, number: Station) -> List<Int> {
  claim every foot: Int { result.has(foot) == @is_staked(foot, number) }
  claim result.all_distinct(foot => foot)

  var places = List<Int>()
  for index, reach in @reaches {
    foot = @start_of(index) + number - reach.first
    if reach.has(number) and not places.has(foot) { places.push(foot) }
  }

  places
}

// The answer to "Which place do you mean?". It holds only while the places are the same ones, since
// a correction to the survey could slide the other place onto the foot that was chosen.
pub data Choice { foot: Int, among: List<Int> }

// A station as someone gave it.
pub data Mark { station: Station, chosen: Choice? = none }

// A mark means a foot that has its number, if that foot was chosen or is the only one.
pub spec fn Survey.is_meant(self, mark: Mark, foot: Int) -> Bool {
  if not @is_staked(foot, mark.station) { return false }
  match mark.chosen {
    some(choice) => choice.foot == foot and choice.among == @places_of(mark.station)
    none => every other: Int { other == foot or not @is_staked(other, mark.station) }
  }
}

pub type MarkProblem = no_such_station | unclear(places: List<Int>)

// A choice that no longer fits the survey is asked for again, even if only one place is left, since
// that may be the place that was turned down.
pub fn Survey.locate(self, mark: Mark) -> Int {
  claim if succeeds { @is_meant(mark, result) }
  claim if fails {
    every foot: Int { not @is_meant(mark, foot) }
  }

  // A number that's on two stakes is never placed by a guess.
  claim every one: Int {
    every other: Int {
      if one != other and @is_staked(one, mark.station) and @is_staked(other, mark.station) {
        fails or mark.chosen?.foot == result
      }
    }
  }

  places = @places_of(mark.station)
  if places.is_empty() { fail MarkProblem.no_such_station }
  match mark.chosen {
    some(choice) if choice.among == places and places.has(choice.foot) => choice.foot
    none if places.size == 1 => places[0]
    else => fail MarkProblem.unclear(places)
  }
}

// Until a mark means one foot, it might mean any that has its number.
pub spec fn Survey.might_mean(self, mark: Mark, foot: Int) -> Bool {
  is_open = every other: Int { not @is_meant(mark, other) }
  if is_open { @is_staked(foot, mark.station) } else { @is_meant(mark, foot) }
}

pub fn Survey.possible_feet(self, mark: Mark) -> List<Int> {
  claim every foot: Int { result.has(foot) == @might_mean(mark, foot) }

  [@locate(mark) catch _ { return @places_of(mark.station) }]
}

// Surveyors call the two numbers at a jump "back" and "ahead". Something that ends there has the
// first, and something that starts there has the second.
pub type Facing = back | ahead

pub fn Survey.reach_at(self, foot: Int, facing: Facing) -> Size {
  require 0 <= foot <= @length()
  claim result < @reaches.size
  claim @start_of(result) <= foot <= @start_of(result) + @reaches[result].length()

  for index in 0..@reaches.size - 1 {
    end = @start_of(index + 1)
    if foot < end or (foot == end and facing == :back) { return index }
  }

  @reaches.size - 1
}

pub fn Survey.station_at(self, foot: Int, facing: Facing) -> Station {
  require 0 <= foot <= @length()
  claim @is_staked(foot, result)

  index = @reach_at(foot, facing)
  @reaches[index].first + foot - @start_of(index)
}

// The mark for a foot that was pointed at, which needs no clarifying.
pub fn Survey.mark_at(self, foot: Int) -> Mark {
  require 0 <= foot <= @length()
  claim @is_meant(result, foot)

  number = @station_at(foot, :ahead)
  among = @places_of(number)
  Mark { station: number, chosen: if among.size > 1 { Choice { foot, among } } else { none } }
}

pub fn reach_letter(index: Size) -> Text {
  require index < max_reaches

  "{Char(u8('A') + u8(index))}"
}

// Whether these words for a station would send someone to this foot, and to no other.
pub spec fn Survey.leads_to(self, words: [u8], number: Station, foot: Int) -> Bool {
  is_only_place = every other: Int { @is_staked(other, number) == (other == foot) }
  if is_only_place { return words == station.write(number).bytes }
  any index, reach in @reaches {
    reach.first <= number <= reach.last
      and foot == @start_of(index) + number - reach.first
      and words == "{station.write(number)} ({reach_letter(index)})".bytes
  }
}

// A foot's station, with its reach if the number alone could be misread, as in "31+20 (B)".
pub fn Survey.label(self, foot: Int, facing: Facing = :ahead) -> Text {
  require 0 <= foot <= @length()
  claim @leads_to(result.bytes, @station_at(foot, facing), foot)

  number = @station_at(foot, facing)
  if @places_of(number).size == 1 { return station.write(number) }
  "{station.write(number)} ({reach_letter(@reach_at(foot, facing))})"
}
