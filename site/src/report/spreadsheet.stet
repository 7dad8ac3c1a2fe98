// The report as CSV: a row for each stretch, and then one for each finding that's held.
import csv
import ../rules/inspection { Inspection }
import ../rules/report { Report }
import ../wording

const headings: List<Text> = [
  "Stretch", "Priority", "From station", "To station", "From (ft along)", "To (ft along)",
  "Repair length (ft)", "Findings", "Remarks",
]

pub fn write(source: Inspection) -> Text {
  (findings, line) = (Report.of(source), source.levee.survey)
  var out = csv.Writer.for_people(',')
  out.write_row(headings)
  for index, it in findings.stretches {
    out.write_row([
      "{index + 1}",
      it.priority.label,
      line.label(it.span.from),
      line.label(it.span.to, facing: :back),
      "{it.span.from}",
      "{it.span.to}",
      "{it.repair_feet}",
      it.members.map(member => wording.title(member.placed.finding)).join("; "),
      it.crossings()
        .map(
          found => "{found.rule.label}: #{found.riverside.finding.id} and #{found.landside.finding.id}"
        )
        .join("; "),
    ])
  }

  for it in findings.held {
    worst = findings.at_worst(it, source.distances)
    remark = "{wording.problem(it.problem, line)} {wording.outlook(it, worst)} {worst.label}."
    out.write_row([
      "Held",
      it.finding.condition.priority.label,
      "",
      "",
      "",
      "",
      "",
      wording.title(it.finding),
      remark,
    ])
  }

  out.take_text()
}
