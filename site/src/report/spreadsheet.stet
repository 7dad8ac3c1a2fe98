// The report as CSV: a row for each stretch, and then one for each finding that's held or closed.
import csv
import ../rules/coverage { feet_at, feet_to_repair, feet_to_watch }
import ../rules/finding { Finding }
import ../rules/inspection { Inspection }
import ../rules/report { Report }
import ../rules/standing { Standing }
import ../rules/stretch { Stretch }
import ../rules/survey { Survey }
import ../wording

const headings: List<Text> = [
  "Stretch", "Priority", "From station", "To station", "From (ft along)", "To (ft along)",
  "Repair length (ft)", "Watch length (ft)", "Findings", "Remarks", "Emergency (ft)",
  "Urgent (ft)", "Routine (ft)",
]

pub fn write(source: Inspection) -> Text {
  var out = csv.Writer.for_people(',')
  out.write_row(headings)
  for row in rows(Report.of(source), source) { out.write_row(row) }
  out.take_text()
}

// What's under a heading in a row.
spec fn cell(row: [Text], heading: Str) -> Str {
  row.get(headings.find_where(it => it == heading) else -1) else ""
}

spec fn feet_under(row: [Text], heading: Str) -> Int { parsed_int(cell(row, heading)) else 0 }

spec fn shows_stretch(row: [Text], stretch: Stretch, line: Survey) -> Bool {
  (from, to) = (stretch.span.from, stretch.span.to)
  cell(row, "Priority") == stretch.priority.label
    and cell(row, "From station") == line.label(from)
    and cell(row, "To station") == line.label(to, facing: :back)
    and parsed_int(cell(row, "From (ft along)")) == from
    and parsed_int(cell(row, "To (ft along)")) == to
    and parsed_int(cell(row, "Repair length (ft)")) == feet_to_repair(stretch.members, to)
    and parsed_int(cell(row, "Watch length (ft)")) == feet_to_watch(stretch.members, to)
    and parsed_int(cell(row, "Emergency (ft)")) == feet_at(stretch.members, :emergency, to)
    and parsed_int(cell(row, "Urgent (ft)")) == feet_at(stretch.members, :urgent, to)
    and parsed_int(cell(row, "Routine (ft)")) == feet_at(stretch.members, :routine, to)
}

spec fn name(finding: Finding, source: Inspection) -> Text {
  if source.previous is none { return wording.title(finding) }
  "{wording.title(finding)} ({finding.status().label})"
}

// A held finding is listed at its worst case, so that no sort or filter buries it. It gets no place
// and no length.
spec fn shows_held(row: [Text], held: Standing, source: Inspection) -> Bool {
  cell(row, "Stretch") == "Held"
    and cell(row, "Priority") == held.priority.label
    and cell(row, "Findings") == name(held.finding, source)
    and cell(row, "Remarks").ends_with(" {held.priority.label}.")
    and cell(row, "From station") == ""
    and cell(row, "To station") == ""
    and cell(row, "Repair length (ft)") == ""
    and cell(row, "Watch length (ft)") == ""
    and cell(row, "Emergency (ft)") == ""
    and cell(row, "Urgent (ft)") == ""
    and cell(row, "Routine (ft)") == ""
}

// A closed finding has nothing that a filter or a sum would take for work to do.
spec fn shows_closed(row: [Text], finding: Finding, source: Inspection) -> Bool {
  cell(row, "Stretch") == "Closed"
    and cell(row, "Findings") == name(finding, source)
    and every heading in headings {
      heading is "Stretch" | "Findings" | "Remarks" or cell(row, heading) == ""
    }
}

fn rows(report: Report, source: Inspection) -> List<List<Text>> {
  spec open_rows = report.stretches.size + report.held.size
  claim result.size == open_rows + report.closed.size
  claim every index, it in report.stretches {
    shows_stretch(result[index], it, source.levee.survey)
  }

  claim every index, it in report.held {
    shows_held(result[report.stretches.size + index], Standing.of_held(it, report), source)
  }

  claim every index, it in report.closed { shows_closed(result[open_rows + index], it, source) }

  // Someone who adds up a column of lengths gets the report's total.
  claim result.sum(row => feet_under(row, "Repair length (ft)")) == report.repair_feet()
  claim result.sum(row => feet_under(row, "Watch length (ft)")) == report.watch_feet()
  claim result.sum(row => feet_under(row, "Emergency (ft)")) == report.feet_at(:emergency)
  claim result.sum(row => feet_under(row, "Urgent (ft)")) == report.feet_at(:urgent)
  claim result.sum(row => feet_under(row, "Routine (ft)")) == report.feet_at(:routine)

  stretches = report.stretches
  placed = List.filled_by(stretches.size, index => stretch_row(index + 1, stretches[index], source))
  held = report.held.map(it => held_row(Standing.of_held(it, report), source))
  closed = report.closed.map(it => closed_row(it, source))
  all = placed + held + closed
  proof column_adds_up(all, "Repair length (ft)", stretches.map(it => it.repair_feet()))
  proof column_adds_up(all, "Watch length (ft)", stretches.map(it => it.watch_feet()))
  proof column_adds_up(all, "Emergency (ft)", stretches.map(it => it.feet_at(:emergency)))
  proof column_adds_up(all, "Urgent (ft)", stretches.map(it => it.feet_at(:urgent)))
  proof column_adds_up(all, "Routine (ft)", stretches.map(it => it.feet_at(:routine)))
  all
}

// The stretches' rows come first, with these feet, and the rest add nothing.
proof fn column_adds_up(all: [List<Text>], heading: Str, feet: [Int]) {
  require feet.size <= all.size
  require every index, row in all { feet_under(row, heading) == (feet.get(index) else 0) }
  claim all.sum(row => feet_under(row, heading)) == feet.sum()

  if all.is_empty() { return }
  last = all.size - 1
  column_adds_up(all[..last], heading, feet[..min(last, feet.size)])
}

fn stretch_row(number: Int, stretch: Stretch, source: Inspection) -> List<Text> {
  claim shows_stretch(result, stretch, source.levee.survey)

  line = source.levee.survey
  pairs = stretch.crossings()
    .map(it => "{it.rule.label}: #{it.riverside.finding.id} and #{it.landside.finding.id}")
  [
    "{number}",
    stretch.priority.label,
    line.label(stretch.span.from),
    line.label(stretch.span.to, facing: :back),
    "{stretch.span.from}",
    "{stretch.span.to}",
    "{stretch.repair_feet()}",
    "{stretch.watch_feet()}",
    stretch.members.map(it => wording.title_with_status(it.placed.finding, source)).join("; "),
    pairs.join("; "),
    "{stretch.feet_at(:emergency)}",
    "{stretch.feet_at(:urgent)}",
    "{stretch.feet_at(:routine)}",
  ]
}

fn held_row(held: Standing, source: Inspection) -> List<Text> {
  claim shows_held(result, held, source)

  :held(problem, _) | :nowhere(problem) = held.place else panic("the finding isn't held")
  (ground, title) = (source.levee, wording.title_with_status(held.finding, source))
  why = "{wording.as_given(held.finding, ground)}. {wording.problem(problem, ground.survey)}"
  remark = "{why} {wording.outlook(held)} {held.priority.label}."
  ["Held", held.priority.label, "", "", "", "", "", "", title, remark, "", "", ""]
}

fn closed_row(finding: Finding, source: Inspection) -> List<Text> {
  claim shows_closed(result, finding, source)

  some(:closed(reason)) = finding.carried?.answer else panic("the finding isn't closed")
  remark = "{reason.label}, {wording.position_with_reach(finding.position, source.levee)}."
  title = wording.title_with_status(finding, source)
  ["Closed", "", "", "", "", "", "", "", title, remark, "", "", ""]
}
