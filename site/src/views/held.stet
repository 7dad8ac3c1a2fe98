// Findings that have no place yet are in no repair stretch, so they're kept in plain sight.
import icons { Icon }
import ../state/work
import ../wording
import ./status_note { StatusNote }
import ./symbols { PriorityBadge }

pub view HeldNotice(on.open: Int) {
  if work.report.held.is_empty() { return }
  <ul class="held" aria-label="Findings to clarify">
    for it in work.standings.filter(it => it.is_held()) key it.finding.id {
      :held(problem, _) | :nowhere(problem) = it.place else continue
      <li>
        <Icon name={icons.signpost}/>
        <p>
          <b>{wording.title(it.finding)}</b>
          " is held out of the repair lengths. {wording.problem(problem, work.survey)}"
          " {wording.outlook(it)} "
          <PriorityBadge priority={it.priority}/>
          <StatusNote finding={it.finding}/>
          <small>"{wording.as_given(it.finding, work.levee)}. {it.finding.note}"</small>
        </p>
        <button class="small" on.click={on.open(it.finding.id)}>"Clarify #{it.finding.id}"</button>
      </li>
    }
  </ul>
}
