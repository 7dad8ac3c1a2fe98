// The survey as it's typed: a row for each reach.
import ../rules/station { Station }
import ../rules/survey { Reach, Survey, max_reaches, reach_letter }
import ../wording

pub data ReachDraft { first: Text = "", last: Text = "" }

pub data BadSurvey { message: Text }

pub fn drafts_of(line: Survey) -> List<ReachDraft> {
  line.reaches.map(it => ReachDraft {
    first: station.write(it.first),
    last: station.write(it.last),
  })
}

pub fn read(rows: [ReachDraft]) -> Survey {
  require 1 <= rows.size <= max_reaches

  var reaches = List<Reach>()
  for index, row in rows {
    name = "Reach {reach_letter(index)}"
    unreadable = BadSurvey { message: "{name}: {wording.station_format}" }
    first = station.read(row.first) else fail unreadable
    last = station.read(row.last) else fail unreadable
    if last <= first {
      fail BadSurvey { message: "{name} has to end at a higher station than it starts." }
    }

    if reaches.last()?.last == first {
      fail BadSurvey {
        message: "{name} starts at the number where the last one ends, so make them one reach.",
      }
    }

    reaches.push(Reach { first, last })
  }

  Survey { reaches }
}

// What happens to the numbers where two reaches meet.
pub fn describe_jump(back: Station, ahead: Station) -> Text {
  equation = "{station.write(back)} back = {station.write(ahead)} ahead"
  if ahead == back { return "{equation}, which is no jump" }
  size = wording.feet((back - ahead).abs())
  if ahead < back {
    "{equation}: the numbers go back {size}"
  } else {
    "{equation}: the numbers skip {size}"
  }
}
