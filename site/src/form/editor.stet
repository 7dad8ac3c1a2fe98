// The form in which a finding is recorded or changed. Its draft lasts while other tabs are looked
// at.
import icons { Icon }
import widgets/dialog
import widgets/toasts
import ../rules/answering { Button }
import ../rules/crossing { Rated, rate }
import ../rules/finding { Finding, Placed, Side }
import ../rules/follow_up { Turn, lookalikes, next_in_turn, turn_of }
import ../state/safeguards { ask_before_leaving, confirm_overwrite }
import ../state/work
import ../wording
import ./answers { Answers }
import ./draft { Draft, Mistake, StationDraft }
import ./fields { Fields }
import ./preview { Preview }

var draft = Draft {}
var as_opened = Draft {}
var was_sent = false

// How far down the levee the inspector has come: to the carried finding that was last opened.
var reached: Turn = (0, 0)

pub live open_id = @draft.id
live shown: Finding? = if @open_id is some(id) { work.current.finding(id) } else { none }
live is_closed = @shown?.status() == :closed

// On a new finding, a choice of kind or side isn't worth asking about.
pub live has_unsaved_work = @draft != @as_opened and (not @draft.is_new() or @draft.has_text())

// A closed finding isn't edited. If it's closed from elsewhere, what was typed stays in sight.
pub live is_locked = @is_closed and not @has_unsaved_work

// What the finding would be if it were saved now.
pub live preview: Rated? = if @is_closed {
  none
} else {
  rate_draft(@draft.sketch(work.levee).place_on(work.levee)) catch _ { none }
}

live repeated: List<Finding> = if @draft.is_new() {
  lookalikes(work.current, @draft.sketch(work.levee)) catch _ { [] }
} else {
  []
}

live mistake: Mistake? = match @draft.mistake(work.levee) {
  some(it) if @was_sent or not it.is_unfinished => it
  else => none
}

fn rate_draft(placed: Placed) -> Rated {
  others =
    work.report.members().map(it => it.placed).filter(it => it.finding.id != placed.finding.id)
  rate(placed, others, work.current.distances)
}

fn start(next: Draft) { (@draft, @as_opened, @was_sent) = (next, next, false) }

pub fn reset() {
  start(Draft {})
  @reached = (0, 0)
}

pub fn close() { start(@draft.next()) }

pub action open(id: Int) {
  skip if running

  if id != @draft.id and @has_unsaved_work {
    question = "Discard what you've typed in the form?"
    if not await dialog.confirm(
      question,
      accept: "Discard",
      decline: "Keep it",
      is_destructive: true,
    ) {
      return
    }
  }

  if id != @draft.id { start(Draft.of(work.current.finding(id) else return)) }
  if @shown is some(it) and it.status() != :new { @reached = turn_of(it, work.levee) }
  Window.focus("editor-title")
}

// A place on the map needs no clarifying, even if its number is used twice.
pub fn point_at(side: Side, foot: Int) {
  // A closed finding can't be moved, so the click is for a new one.
  if @is_locked { close() }
  station = StationDraft.of(work.survey.mark_at(foot))
  pointed = Draft { ..@draft, side, method: :station, station, is_unsure: false }

  // A click that only just missed a pin shouldn't be guarded as if it were work.
  if @draft.is_new() and not @has_unsaved_work { start(pointed) } else { @draft = pointed }
}

// The open finding can be changed or deleted by Undo, or from another tab. The form follows it,
// unless that would lose something typed.
task follow_saved_finding {
  run while not @draft.is_new()
  restart on @shown

  match @shown {
    some(saved) => if not @has_unsaved_work { start(Draft.of(saved)) }
    none => if @has_unsaved_work { @draft.id = none } else { close() }
  }
}

task guard_typing {
  run while @has_unsaved_work

  await ask_before_leaving()
}

// A tab that was asleep may still offer a button that no longer fits the finding.
fn refuse(id: Int) {
  toasts.show("#{id} has changed in another tab. Look at it again.", kind: :error)
}

fn delete() {
  id = @open_id else return
  work.change(it => it.delete(id))
  if work.current.finding(id) is not none { return refuse(id) }
  close()
  toasts.show("Deleted #{id}. Undo brings it back.")
}

// It's none if the form has a mistake, or the person would rather keep a change made elsewhere.
fn finding_to_save() -> Finding? {
  source = work.latest()
  found = @draft.read(source.levee) catch it {
    @was_sent = true
    Window.focus("field-{it.field.name}")
    return none
  }

  saved = source.finding(found.id) else return found
  would_reopen = saved.is_closed() and not saved.amended(found).is_closed()
  if Draft.of(saved) != @as_opened or would_reopen {
    var now = "{saved.condition.label}. {wording.as_given(saved, source.levee)}"
    if saved.is_closed() { now.add(". Closed") }
    if not await confirm_overwrite("#{saved.id}", now) { return none }
  }

  found
}

fn finish(id: Int) {
  saved = work.current.finding(id) else panic("it has just been saved")
  work.announce_saved("Saved {wording.title_with_status(saved, work.current)}.")
  close()
  if saved.status() != :new { Window.focus("in-turn") }
}

action save() {
  skip if running

  found = await finding_to_save() else return
  finish(work.change(it => it.record(found)))
}

action answer(button: Button) {
  skip if running

  id = @open_id else return
  as_seen = @shown
  if work.latest().finding(id) != as_seen { return refuse(id) }
  typed = (if @has_unsaved_work { await finding_to_save() } else { as_seen }) else return
  if work.change(it => answering.press(edit it, button, typed)) { finish(id) } else { refuse(id) }
}

view InTurn() {
  live left = work.current.findings.count(it => it.status() == :not_revisited)
  live next = next_in_turn(work.current, @reached, @open_id)

  <div id="in-turn" tabindex="-1">
    <span>
      if @left == 0 { "Nothing is left to revisit." } else { "{@left} to revisit" }
    </span>
    if @next is some(id) {
      <button type="button" on.click={open(id)}>
        "Next downstream: #{id}"<Icon name={icons.arrow_right}/>
      </button>
    }
  </div>
}

pub view Editor() {
  <form id="editor" class="panel" aria-labelledby="editor-title" on.submit={save()}>
    if work.is_follow_up { <InTurn/> }
    <h2 id="editor-title" tabindex="-1">
      if @open_id is some(id) { "Finding #{id}" } else { "Record a finding" }
    </h2>
    if @shown is some(saved) {
      <Answers saved={saved} ground={work.levee} typed={@draft} on.answer={answer(value)}/>
    }
    if not @is_locked {
      <Fields draft={edit @draft} ground={work.levee} mistake={@mistake}/>
    }
    <div aria-live="polite">
      for it in @repeated {
        <p class="lookalike alert warning">
          "This may be {wording.title(it)}, which is Not revisited. If it isn't, add yours."
        </p>
      }
      if @preview is some(rated) {
        <Preview
          rated={rated}
          held_across={work.report.held_across_from(rated.placed)}
          ground={work.levee}
          has_length={@draft.read_length() is not none}
        />
      }
    </div>
    <footer>
      if @draft.is_new() {
        <button class="primary">"Add finding"</button>
        <button type="button" class="ghost" on.click={close()}>"Clear"</button>
      } else {
        if not @is_locked { <button class="primary">"Save changes"</button> }
        <button type="button" class="ghost" on.click={close()}>"Cancel"</button>
        if @shown?.status() == :new {
          <button type="button" class="ghost danger" on.click={delete()}>"Delete"</button>
        }
      }
    </footer>
  </form>
}
