// Starting afresh, and moving an inspection between devices as a file.
import browser
import icons { Icon }
import json
import locale
import uploads
import widgets/dialog
import widgets/menus
import widgets/toasts
import ../form/editor
import ../rules/follow_up
import ../rules/inspection { Cover, Inspection }
import ../rules/levee { Levee }
import ../rules/reading
import ../rules/sample
import ../rules/survey { Reach, Survey }
import ../setup/survey_form
import ../state/work
import ../wording

const blank_levee = Levee {
  name: "New levee",
  survey: Survey { reaches: [Reach { first: 0, last: 5000 }] },
  landmarks: [],
}

// Clears the forms for another inspection, or returns false if the person would rather keep this
// one.
fn make_way() -> Bool {
  menus.close_popover()
  is_typing = editor.has_unsaved_work or survey_form.has_unsaved_work
  if work.latest() != sample.inspection() or is_typing {
    var detail = "Undo can bring it back until you leave this page. To keep it for good, save it to a file first."
    if is_typing { detail.add(" What you've typed and not saved will be lost.") }
    if not await dialog.confirm("Replace this inspection?", detail: detail, accept: "Replace") {
      return false
    }
  }

  editor.reset()
  survey_form.discard()
  true
}

fn replace_with(next: Inspection) -> Bool {
  if not await make_way() { return false }
  work.change(it => { it = copy next })
  true
}

fn next_inspection() -> Inspection { work.latest().start_over(locale.local_date(Clock.now())) }

action start(next: Inspection) {
  skip if running

  _ = await replace_with(next)
}

// The findings are taken after the question, since another tab may add one while it's being asked.
action start_follow_up() {
  skip if running

  if not await make_way() { return }
  today = locale.local_date(Clock.now())
  work.change(it => { it = follow_up.begin(it, today) })
}

action open_file(file: File) {
  skip if running

  if reading.from_file(await Files.read_text(file) else "") is some(opened) {
    _ = await replace_with(opened)
  } else {
    toasts.show(
      "That isn't a file that this page saved, or it's damaged. Nothing was changed.",
      kind: :error,
    )
  }
}

fn save_file() {
  saved = work.latest()
  Files.download(File([json.encode(saved)], wording.file_name(saved, "json")))
  menus.close_popover()
}

pub view FileMenu(on.new_levee) {
  action start_levee() {
    skip if running

    cover = Cover { date: locale.local_date(Clock.now()) }
    if await replace_with(Inspection { cover, levee: blank_levee }) { await on.new_levee() }
  }

  <menus.Popover popup_label="Files" class="ghost">
    view label() { <Icon name={icons.folder}/>"File" }
    <div class="choices">
      <button class="ghost" on.click={start(next_inspection())}>
        <Icon name={icons.file_plus}/>"New inspection of this levee"
      </button>
      <button class="ghost" on.click={start_follow_up()}>
        <Icon name={icons.list_checks}/>"Follow up this inspection"
      </button>
      <button class="ghost" on.click={start_levee()}>
        <Icon name={icons.map}/>"Set up another levee"
      </button>
      <button class="ghost" on.click={save_file()}>
        <Icon name={icons.download}/>"Save to a file"
      </button>
      <uploads.FileButton
        class="ghost"
        accept=".json"
        multiple={false}
        on.files={for file in value { open_file(file) }}
      >
        <Icon name={icons.folder_open}/>"Open a file"
      </uploads.FileButton>
      <button class="ghost" on.click={start(sample.inspection())}>
        <Icon name={icons.rotate_ccw}/>"Load the sample"
      </button>
      <small>"Your work is kept in this browser, and is sent nowhere."</small>
    </div>
  </menus.Popover>
}
