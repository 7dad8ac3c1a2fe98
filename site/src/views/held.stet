// Findings that have no place yet are in none of the figures, so they're kept in plain sight.
import icons { Icon }
import ../rules/report { Held }
import ../rules/survey { Survey }
import ../wording
import ./symbols { PriorityBadge }

pub view HeldNotice(held: [Held], line: Survey, on.open: Int) {
  if held.is_empty() { return }
  <ul class="held" aria-label="Findings to clarify">
    for it in held key it.finding.id {
      <li>
        <Icon name={icons.signpost}/>
        <p>
          <b>"{wording.title(it.finding)} "</b>
          <PriorityBadge priority={it.finding.condition.priority}/>
          " is held out of the repair lengths. {wording.problem(it.problem, line)}"
        </p>
        <button class="small" on.click={on.open(it.finding.id)}>"Clarify #{it.finding.id}"</button>
      </li>
    }
  </ul>
}
