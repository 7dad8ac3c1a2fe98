// The form in which a finding is recorded or changed. Its draft lasts while other tabs are looked
// at.
import widgets/dialog
import widgets/toasts
import ../rules/crossing { Rated, rate }
import ../rules/finding { Placed, Side }
import ../state/safeguards { ask_before_leaving, confirm_overwrite }
import ../state/work
import ../wording
import ./draft { Draft, Mistake, StationDraft }
import ./fields { Fields }
import ./preview { Preview }

var entry = Draft {}
var as_opened = Draft {}
var was_sent = false

pub live open_id = @entry.id

// On a new finding, a choice of kind or side isn't worth asking about.
pub live has_unsaved_work = @entry != @as_opened and (@entry.id != 0 or @entry.has_text())

// What the finding would be if it were saved now.
pub live preview: Rated? = rate_draft(@entry.sketch(work.levee).place_on(work.levee)) catch _ {
  none
}

live mistake: Mistake? = match @entry.mistake(work.levee) {
  some(it) if @was_sent or not it.is_unfinished => it
  else => none
}

fn rate_draft(placed: Placed) -> Rated {
  others =
    work.report.members().map(it => it.placed).filter(it => it.finding.id != placed.finding.id)
  rate(placed, others, work.current.distances)
}

fn start(next: Draft) { (@entry, @as_opened, @was_sent) = (next, next, false) }

pub fn reset() { start(Draft {}) }

pub fn close() { start(@entry.next()) }

pub action open(id: Int) {
  skip if running

  if id != @entry.id and @has_unsaved_work {
    question = "Discard what you've typed in the form?"
    if not await dialog.confirm(
      question,
      accept: "Discard",
      decline: "Keep it",
      is_destructive: true,
    ) {
      return
    }
  }

  if id != @entry.id { start(Draft.of(work.current.finding(id) else return)) }
  Window.focus("editor-title")
}

// A place on the map needs no clarifying, even if its number is used twice.
pub fn point_at(side: Side, foot: Int) {
  station = StationDraft.of(work.survey.mark_at(foot))
  pointed = Draft { ..@entry, side, method: :station, station, is_unsure: false }

  // A click that only just missed a pin shouldn't be guarded as if it were work.
  if @entry.id == 0 and not @has_unsaved_work { start(pointed) } else { @entry = pointed }
}

// The open finding can be changed or deleted by Undo, or from another tab. The form follows it,
// unless that would lose something typed.
task follow_saved_finding {
  run while @entry.id != 0
  restart on work.current.finding(@entry.id)

  match work.current.finding(@entry.id) {
    some(saved) => if not @has_unsaved_work { start(Draft.of(saved)) }
    none => if @has_unsaved_work { @entry.id = 0 } else { close() }
  }
}

task guard_typing {
  run while @has_unsaved_work

  await ask_before_leaving()
}

fn delete() {
  id = @entry.id
  close()
  work.change(it => it.delete(id))
  toasts.show("Deleted #{id}. Undo brings it back.")
}

action save() {
  skip if running

  source = work.latest()
  found = @entry.read(source.levee) catch it {
    @was_sent = true
    Window.focus("field-{it.field.name}")
    return
  }

  if source.finding(found.id) is some(saved) and Draft.of(saved) != @as_opened {
    now = "{saved.condition.label}. {wording.as_given(saved, source.levee)}"
    if not await confirm_overwrite("#{saved.id}", now) { return }
  }

  id = work.change(it => it.record(found))
  work.announce_saved("Saved #{id} {found.condition.label}.")
  close()
}

pub view Editor() {
  <form id="editor" class="panel" aria-labelledby="editor-title" on.submit={save()}>
    <h2 id="editor-title" tabindex="-1">
      if @entry.id == 0 { "Record a finding" } else { "Finding #{@entry.id}" }
    </h2>
    <Fields entry={edit @entry} ground={work.levee} mistake={@mistake}/>
    <div aria-live="polite">
      if @preview is some(rated) {
        <Preview
          rated={rated}
          held_across={work.report.held_across_from(rated.placed, work.current.distances)}
          ground={work.levee}
          has_length={@entry.read_length() is not none}
        />
      }
    </div>
    <footer>
      if @entry.id == 0 {
        <button class="primary">"Add finding"</button>
        <button type="button" class="ghost" on.click={close()}>"Clear"</button>
      } else {
        <button class="primary">"Save changes"</button>
        <button type="button" class="ghost" on.click={close()}>"Cancel"</button>
        <button type="button" class="ghost danger" on.click={delete()}>"Delete"</button>
      }
    </footer>
  </form>
}
