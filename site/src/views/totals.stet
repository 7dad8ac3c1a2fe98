// The figures that sum up a report.
import ../rules/priority { repair_priorities }
import ../rules/report { Report }
import ../wording

pub view Totals(report: Report) {
  overlap = report.overlap_feet()
  members = report.members()

  <dl class="totals">
    <div>
      <dt>"Repair stretches"</dt>
      <dd>{report.stretches.size}</dd>
      <dd>"{report.pressing_count()} urgent or worse"</dd>
    </div>
    <div>
      <dt>"Repair length"</dt>
      <dd>{wording.feet(report.repair_feet())}</dd>
      <dd class="watched">"{wording.feet(report.watch_feet())} to watch"</dd>
      <dd>
        if overlap > 0 {
          "{wording.feet(overlap)} of overlap taken out"
        } else {
          "No findings overlap"
        }
      </dd>
    </div>
    <div>
      <dt>"Pairs that line up"</dt>
      <dd>{report.crossings().size}</dd>
      <dd>"{members.count(it => it.is_raised()).with_noun("finding", "findings")} raised"</dd>
    </div>
    <div>
      <dt>"Findings placed"</dt>
      <dd>"{members.size} of {members.size + report.held.size}"</dd>
      <dd class.pending={not report.held.is_empty()}>
        if report.held.is_empty() { "None to clarify" } else { "{report.held.size} to clarify" }
      </dd>
    </div>
    <div class="by-priority">
      <dt>"Repair length by priority"</dt>
      for priority in repair_priorities {
        <dd data-priority={priority}>
          <b>{wording.feet(report.feet_at(priority))}</b>
          " {priority.label}"
        </dd>
      }
    </div>
  </dl>
}
