// The questions that stand between a person and losing work.
import router
import widgets/dialog

// Await this in a task that runs for as long as there's something to lose.
pub fn ask_before_leaving() { await router.ask_before_leaving("Leave without saving?") }

// A form saves its whole record, so it asks this if Undo or another tab has changed that meanwhile.
pub fn confirm_overwrite(what: Str, as_it_is_now: Str) -> Bool {
  await dialog.confirm(
    "{what} has changed since you began",
    detail: "It's now: {as_it_is_now}. Saving yours replaces that.",
    accept: "Save mine",
    decline: "Don't save",
    is_destructive: true,
  )
}
