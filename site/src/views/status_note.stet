// A finding's status, and what it was last time. An ordinary inspection shows neither.
import ../rules/finding { Finding }
import ../state/work
import ../wording

pub view StatusNote(entry: Finding) {
  if not work.is_follow_up { return }
  <span class="status-note">
    <span class="mark" data-status={entry.status()}>{entry.status().label}</span>
    if wording.status_detail(entry) is some(detail) { " " <span class="detail">{detail}</span> }
  </span>
}
