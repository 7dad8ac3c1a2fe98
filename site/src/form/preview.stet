// Says where the finding in the form would land, and what it would line up with.
import ../report/cross_section { CrossSection }
import ../rules/crossing { Rated }
import ../rules/levee { Levee }
import ../rules/report { Held }
import ../views/symbols { PriorityBadge }
import ../wording

pub view Preview(rated: Rated, held_across: [Held], ground: Levee, has_length: Bool) {
  span = rated.placed.span
  own = rated.placed.finding

  <div class="preview" data-priority={rated.priority}>
    <CrossSection
      findings={[own] + rated.crossings.map(it => it.across_from(own.side))}
      crossings={rated.crossings}
    />
    <p>
      <PriorityBadge priority={rated.priority}/>
      if rated.is_raised() { " raised from {own.condition.priority.label}" }
    </p>
    <p>
      <b>
        if has_length {
          {wording.stations(span, ground.survey)}
        } else {
          {ground.survey.label(span.from)}
        }
      </b>
      ", {wording.feet(span.from)} along the levee"
    </p>
    for i, found in rated.crossings key i {
      <p>
        <b>"{found.rule.label}"</b>
        " with {wording.title(found.across_from(own.side))}, {wording.apart(found)}"
      </p>
    }
    for it in held_across key it.finding.id {
      <p class="pending">"It may line up with {wording.title(it.finding)}, which is held."</p>
    }
    if rated.crossings.is_empty() and held_across.is_empty() {
      <p class="muted">"Nothing lines up with it across the levee."</p>
    }
  </div>
}
