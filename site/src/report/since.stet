// What has become of the last inspection's findings. An ordinary report has no such section.
import locale
import ../rules/finding { Finding, Status }
import ../rules/standing { Standing, standing_of }
import ../state/work
import ../views/status_note { StatusNote }
import ../views/symbols { PriorityBadge }
import ../wording

pub view SinceLastInspection() {
  previous = work.current.previous else return

  <section class="since" aria-labelledby="since-title">
    <h2 id="since-title">"Since the last inspection"</h2>
    <p class="compared">
      match previous.date {
        some(date) => "The last inspection was on {locale.date(date)}."
        none => "The last inspection has no date."
      }
      " The repair length was "
      <b>{wording.feet(previous.repair_feet)}</b>
      " then, and is "
      <b>{wording.feet(work.report.repair_feet())}</b>
      " now."
    </p>
    <dl>
      for status in Status.all {
        <div><dt>{status.label}</dt><dd>{work.current.with_status(status).size}</dd></div>
      }
    </dl>
    <p class="muted">
      "A finding that's Not revisited counts in full, as it was last seen. A closed one doesn't count."
    </p>
    for status in [Status.worse, :not_revisited, :closed] {
      <Listing status={status} findings={work.current.with_status(status)}/>
    }
  </section>
}

view Listing(status: Status, findings: [Finding]) {
  if findings.is_empty() { return }
  <h3>{status.label}</h3>
  <ul>
    for it in findings {
      <li>
        <div>
          <b>{wording.title(it)}</b>
          ", {wording.whereabouts(it, work.levee)}."
        </div>
        if standing_of(it.id, work.standings) is some(standing) {
          <StandingNote standing={standing}/>
        }
        <StatusNote finding={it}/>
      </li>
    }
  </ul>
}

view StandingNote(standing: Standing) {
  <div class="standing">
    match standing.place {
      :placed(_) => {}
      :held(_, _) if standing.is_above_own_priority() => "Held, could be "
      :held(_, _) => "Held, at worst "
      :nowhere(_) => "Held, by itself "
    }
    <PriorityBadge priority={standing.priority}/>
  </div>
}
