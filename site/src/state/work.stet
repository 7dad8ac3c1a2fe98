// The inspection that's under way, which is kept in the browser, and the report that follows from
// it.
import storage
import extra/undo { History }
import widgets/toasts
import ../rules/inspection { Inspection }
import ../rules/reading
import ../rules/report { Report }
import ../rules/sample
import ../rules/standing { standings_in }
import ./safeguards { ask_before_leaving }
import ./unreadable { slot_key }

var history = History<Inspection>.new(max_steps: 200)

// Earlier versions of the page saved here. It's used only until the first change.
live earlier_slot = storage.slot(slot_key, sample.inspection(), from_text: reading.from_storage)

// Only `:unsent` outlasts a browser that's killed. An undo from before another tab's change would
// erase that change.
live slot = storage.slot(
  slot_key,
  @earlier_slot.value,
  from_text: reading.from_storage,
  area: :unsent,
  on.outside_change: @history.clear(),
)

pub live current = @slot.value
pub live levee = @current.levee
pub live survey = @levee.survey
pub live report = Report.of(@current)
pub live standings = standings_in(@report)
pub live is_follow_up = @current.is_follow_up()
pub live is_sample = @levee == sample.inspection().levee
pub live has_failed_to_save = @slot.has_failed
pub live can_undo = @history.can_undo()
pub live can_redo = @history.can_redo()

task guard_failed_save {
  run while @has_failed_to_save

  await ask_before_leaving()
}

// What's saved now. `current` may be older, since a frozen tab misses what other tabs save, and any
// damage too.
pub fn latest() -> Inspection {
  @slot.read_again()

  // While a save has failed, the slot keeps its own value and doesn't say what's stored.
  if @slot.is_unreadable or @has_failed_to_save { unreadable.gather() }
  @current
}

// Saves a change as one step that can be undone.
pub fn change<R: Owned>(make_change: pure fn(edit Inspection) -> R) -> R {
  before = latest()

  // After a failed save, `change` saves only over the text that was there then. That may have been
  // an unreadable one, which has since been discarded to make room.
  if @has_failed_to_save and Storage.get(:unsent, slot_key) is none { @slot.set(before) }
  outcome = @slot.change(make_change)
  if @current != before { @history.record(before) }
  outcome
}

// Says that the last change was saved, if it was.
pub fn announce_saved(message: Str) {
  if not @has_failed_to_save { toasts.show(message, kind: :success) }
}

pub fn undo() {
  var restored = latest()
  if @history.undo(edit restored) { @slot.set(restored) }
}

pub fn redo() {
  var restored = latest()
  if @history.redo(edit restored) { @slot.set(restored) }
}
