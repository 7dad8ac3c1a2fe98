// A position is given as a station, or as a distance from something that can be seen from the road.
import ./station { Station }
import ./survey { Mark, Survey }

// A length or a distance. It can be as long as the longest reach.
pub type Feet = Int where 0 <= it <= 9_999_999

pub data Landmark { key id: Int, name: Text, mark: Mark }

pub type Direction = upstream | downstream

pub type Position = station(Mark) | landmark(id: Int, feet: Feet, direction: Direction)

// Why something can't be put on the scale.
pub type Problem =
  | no_such_station(Station)
  | unclear(station: Station, places: List<Int>)
  | lost_landmark
  | off_the_levee

pub data Levee { name: Text, survey: Survey, landmarks: List<Landmark> }
  where Set.of(landmarks.map(it => it.id)).size == landmarks.size

pub fn Levee.landmark(self, id: Int) -> Landmark? {
  claim if result is some(found) {
    found.id == id and @landmarks.has(found)
  } else {
    every it in @landmarks { it.id != id }
  }

  @landmarks.first_where(it => it.id == id)
}

// The landmarks that have a clear place, each with its foot, going downstream.
pub fn Levee.located_landmarks(self) -> List<(Landmark, Int)> {
  located = @landmarks.filter_map(it => (it, @survey.locate(it.mark) catch _ { return none }))
  located.sorted_by(it => it.1)
}

// What a position means. A distance is walked along the ground, so jumps make no difference to it.
pub spec fn Levee.is_at(self, position: Position, foot: Int) -> Bool {
  match position {
    :station(mark) => @survey.is_meant(mark, foot)
    :landmark(id, feet, direction) => {
      landmark = @landmark(id) else return false
      @survey.is_meant(
        landmark.mark,
        if direction == :upstream { foot + feet } else { foot - feet },
      )
    }
  }
}

pub fn Levee.locate(self, position: Position) -> Int {
  claim if succeeds { @is_at(position, result) and 0 <= result <= @survey.length() }
  claim if fails {
    every foot in 0..=@survey.length() { not @is_at(position, foot) }
  }

  foot = match position {
    :station(mark) => @survey.locate(mark) catch problem {
      match problem {
        :no_such_station => fail Problem.no_such_station(mark.station)
        :unclear(places) => fail Problem.unclear(mark.station, places)
      }
    }
    :landmark(id, feet, direction) => {
      landmark = @landmark(id) else fail Problem.lost_landmark
      origin = @survey.locate(landmark.mark) catch _ { fail Problem.lost_landmark }
      if direction == :upstream { origin - feet } else { origin + feet }
    }
  }

  if foot < 0 or foot > @survey.length() { fail Problem.off_the_levee }
  foot
}

// What a position might mean, once its station or its landmark's has been clarified.
pub spec fn Levee.might_be_at(self, position: Position, foot: Int) -> Bool {
  if foot < 0 or foot > @survey.length() { return false }
  match position {
    :station(mark) => @survey.might_mean(mark, foot)
    :landmark(id, feet, direction) => {
      landmark = @landmark(id) else return false
      @survey.might_mean(
        landmark.mark,
        if direction == :upstream { foot + feet } else { foot - feet },
      )
    }
  }
}

pub fn Levee.possible_feet(self, position: Position) -> List<Int> {
  claim every foot: Int { result.has(foot) == @might_be_at(position, foot) }

  feet = match position {
    :station(mark) => @survey.possible_feet(mark)
    :landmark(id, distance, direction) => {
      landmark = @landmark(id) else return []
      offset = if direction == :upstream { -distance } else { distance }
      @survey.possible_feet(landmark.mark).map(origin => origin + offset)
    }
  }

  feet.filter(foot => 0 <= foot <= @survey.length())
}
