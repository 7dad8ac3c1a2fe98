// The form in which a finding is recorded or changed. Its draft lasts while other tabs are looked
// at.
import widgets/toasts
import ../rules/crossing { Rated, rate }
import ../rules/finding { Placed }
import ../state/work
import ./draft { Draft, Mistake }
import ./fields { Fields }
import ./preview { Preview }

var entry = Draft {}
var was_sent = false

// What the finding would be if it were saved now.
pub live preview: Rated? = rate_draft(@entry.sketch(work.levee).place_on(work.levee)) catch _ {
  none
}

live mistake: Mistake? = match @entry.mistake(work.levee) {
  some(it) if @was_sent or not it.is_unfinished => it
  else => none
}

fn rate_draft(placed: Placed) -> Rated {
  others =
    work.report.members().map(it => it.placed).filter(it => it.finding.id != placed.finding.id)
  rate(placed, others, work.inspection.distances)
}

fn start(next: Draft) { (@entry, @was_sent) = (next, false) }

fn save() {
  found = @entry.read(work.levee) catch it {
    @was_sent = true
    Window.focus("field-{it.field.name}")
    return
  }

  id = work.record(found)
  toasts.show("Saved #{id} {found.condition.label}.", kind: :success)
  start(@entry.next())
}

pub view Editor() {
  <form id="editor" class="panel" aria-labelledby="editor-title" on.submit={save()}>
    <h2 id="editor-title">"Record a finding"</h2>
    <Fields entry={edit @entry} ground={work.levee} mistake={@mistake}/>
    <div aria-live="polite">
      if @preview is some(rated) {
        <Preview rated={rated} ground={work.levee} has_length={@entry.read_length() is not none}/>
      }
    </div>
    <footer>
      <button class="primary">"Add finding"</button>
      <button type="button" class="ghost" on.click={start(@entry.next())}>"Clear"</button>
    </footer>
  </form>
}
