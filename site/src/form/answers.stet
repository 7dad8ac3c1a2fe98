// The answers that an inspector can give about a carried finding.
import icons { Icon }
import ../rules/answering { Button }
import ../rules/finding { Closure, Finding }
import ../rules/levee { Levee }
import ../views/status_note { StatusNote }
import ../wording
import ./draft { Draft }

// `typed` is what the form holds. It's saved along with the answer, so a held finding can be closed
// as soon as its place is chosen there.
pub view Answers(saved: Finding, ground: Levee, typed: Draft, on.answer: Button) {
  status = saved.status()
  is_moved = typed.moves(saved, ground)
  has_place = typed.has_place_on(ground)

  if status == :new { return }
  <div class="answers" role="group" aria-label="Answer">
    <p>
      <b>{saved.condition.label}</b>
      ", {wording.whereabouts(saved, ground)}. {saved.note}"
      <StatusNote finding={saved}/>
    </p>
    if status == :not_revisited {
      <button
        type="button"
        disabled={
          is_moved or typed.condition != saved.condition or typed.read_length() != saved.length
        }
        on.click={on.answer(:confirm)}
      >
        <Icon name={icons.check}/>"Confirm, no change"
      </button>
    } else {
      <button type="button" disabled={is_moved} on.click={on.answer(:take_back)}>
        <Icon name={icons.undo_2}/>"Take the answer back"
      </button>
    }
    if status != :closed {
      <div class="closures">
        "Close as"
        for reason in Closure.all {
          <button
            type="button"
            aria-label="Close as {reason.label}"
            disabled={is_moved or not has_place}
            on.click={on.answer(:close(reason))}
          >
            {reason.label}
          </button>
        }
      </div>
    }
    if is_moved {
      <small>
        "The form has a new side or position, and an answer can't move a finding. Save changes to move it, or Cancel."
      </small>
    } else if status != :closed and not has_place {
      <small>"It can't be closed until it has a clear place."</small>
    }
  </div>
}
