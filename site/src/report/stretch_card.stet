// One repair stretch, as the engineer reads it: where, how long, how soon and why.
import ../rules/crossing { Crossing, Rated, Rule }
import ../rules/levee { Levee }
import ../rules/priority { repair_priorities }
import ../rules/span { Span }
import ../rules/stretch { Stretch }
import ../views/status_note { StatusNote }
import ../views/symbols { KindIcon, PriorityBadge }
import ../wording
import ./cross_section { CrossSection }

pub view StretchCard(number: Int, stretch: Stretch, ground: Levee) {
  span = stretch.span
  priorities = repair_priorities.filter(it => stretch.feet_at(it) > 0)

  <article class="stretch" data-priority={stretch.priority} data-stretch={number}>
    <header>
      <h3>"Stretch {number}: {wording.stations(span, ground.survey)}"</h3>
      <p class="advice"><PriorityBadge priority={stretch.priority}/>" {stretch.priority.advice}"</p>
    </header>
    <div class="facts">
      <p class="length">
        if stretch.repair_feet() > 0 { <b>{wording.feet(stretch.repair_feet())}</b>" to repair" }
        if stretch.repair_feet() > 0 and stretch.watch_feet() > 0 { " and " }
        if stretch.watch_feet() > 0 { <b>{wording.feet(stretch.watch_feet())}</b>" to watch" }
        {arithmetic(stretch)}
      </p>
      if priorities.size > 1 {
        <p class="by-priority">
          {priorities.map(it => "{wording.feet(stretch.feet_at(it))} {it.label}").join(", ")}
        </p>
      }
      <p class="where">
        "From {span.from.with_commas()} to {wording.feet(span.to)} along the levee."
        if wording.bearings(span.from, ground) is some(bearings) { " Start: {bearings}." }
        for index in 1..ground.survey.reaches.size {
          if span.from < ground.survey.start_of(index) < span.to {
            " {wording.jump(ground.survey, index)} here."
          }
        }
      </p>
      for rule in Rule.all {
        <Reason rule={rule} pairs={stretch.crossings().filter(it => it.rule == rule)}/>
      }
    </div>
    <CrossSection
      findings={stretch.members.map(it => it.placed.finding)}
      crossings={stretch.crossings()}
    />
    <ul>
      for it in stretch.members key it.placed.finding.id {
        <Member rated={it} within={span} ground={ground}/>
      }
    </ul>
  </article>
}

// Names each pair that a rule applies to, and explains the rule once.
view Reason(rule: Rule, pairs: [Crossing]) {
  if pairs.is_empty() { return }
  <p class="reason">
    <b>"{rule.label}: "</b>
    for i, found in pairs key i {
      "#{found.riverside.finding.id} and #{found.landside.finding.id} are {wording.apart(found)}. "
    }
    {rule.reason}
  </p>
}

// Shows how the two lengths follow from the findings, wherever they don't make their plain sum.
fn arithmetic(stretch: Stretch) -> Text {
  damaged = stretch.repair_feet() + stretch.watch_feet()
  overlap = stretch.logged_feet() - damaged
  var words = ""
  if stretch.span.length() > damaged {
    words.add(", spread over {wording.feet(stretch.span.length())}")
  }

  if overlap > 0 {
    words.add(
      " ({wording.feet(stretch.logged_feet())} recorded, less {wording.feet(overlap)} of overlap)"
    )
  }

  words
}

// The bars of a stretch's findings share a scale, so that their overlaps can be seen.
view Member(rated: Rated, within: Span, ground: Levee) {
  (finding, span) = (rated.placed.finding, rated.placed.span)
  percent_per_foot = 100.0 / F64(within.length())

  <li data-priority={rated.priority}>
    <KindIcon kind={finding.condition.kind}/>
    <div>
      <b>{wording.title(finding)}</b>
      ", {finding.side.name}, {wording.stations(span, ground.survey)}, {wording.feet(finding.length)}. {rated.priority.label}"
      if rated.is_raised() { ", raised from {finding.condition.priority.label}." } else { "." }
      <StatusNote finding={finding}/>
      if not finding.note.is_empty() { <small>{finding.note}</small> }
    </div>
    <div class="track" aria-hidden="true">
      <div
        style.margin-left="{F64(span.from - within.from) * percent_per_foot}%"
        style.width="{F64(span.length()) * percent_per_foot}%"
      ></div>
    </div>
  </li>
}
