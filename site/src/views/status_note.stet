// A finding's status, and what it was last time. An ordinary inspection shows neither.
import ../rules/finding { Finding }
import ../state/work
import ../wording

pub view StatusNote(finding: Finding) {
  if not work.is_follow_up { return }
  <span class="status-note">
    <span class="mark" data-status={finding.status()}>{finding.status().label}</span>
    if wording.status_detail(finding) is some(detail) { " " <span class="detail">{detail}</span> }
  </span>
}
