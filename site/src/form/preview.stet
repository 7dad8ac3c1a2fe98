// Says where the finding in the form would land, and what it would line up with.
import ../rules/crossing { Rated }
import ../rules/levee { Levee }
import ../views/symbols { PriorityBadge }
import ../wording

pub view Preview(rated: Rated, ground: Levee, has_length: Bool) {
  span = rated.placed.span
  own = rated.placed.finding

  <div class="preview" data-priority={rated.priority}>
    <p>
      <PriorityBadge priority={rated.priority}/>
      if rated.is_raised() { " raised from {own.condition.priority.label}" }
    </p>
    <p>
      <b>
        if has_length {
          {wording.stations(span, ground.survey)}
        } else {
          {ground.survey.label(span.from)}
        }
      </b>
      ", {wording.feet(span.from)} along the levee"
    </p>
    for i, found in rated.crossings key i {
      other = if own.side == :riverside { found.landside } else { found.riverside }
      <p>
        <b>"{found.rule.label}"</b>" with {wording.title(other.finding)}, {wording.apart(found)}"
      </p>
    }
    if rated.crossings.is_empty() {
      <p class="muted">"Nothing lines up with it across the levee."</p>
    }
  </div>
}
