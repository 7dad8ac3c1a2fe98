import icons { Icon }
import widgets/dialog
import widgets/shortcuts { Command }
import widgets/tabs
import widgets/toasts
import widgets/tooltips
import ./form/editor
import ./report/sheet { ReportSheet }
import ./setup/setup { Setup }
import ./state/unreadable
import ./state/work
import ./views/file_menu { FileMenu }
import ./views/inspect { Inspect }
import ./views/unreadable_notice { UnreadableNotice }

// A text that couldn't be read is discarded only after a yes.
claim before unreadable.discard(_) { dialog.confirm returned true }

table Screen | label: Str {
  inspect    | "Inspect"
  report     | "Report"
  setup      | "Levee & rules"
}

type Shortcut = undo | redo

const commands = [
  Command { id: Shortcut.undo, label: "Undo", keys: "mod+z" },
  Command { id: Shortcut.redo, label: "Redo", keys: "mod+shift+z" },
]

view Page() {
  var screen = Screen.inspect
  var listener = shortcuts.Listener()

  fn open_finding(id: Int) {
    @screen = :inspect
    editor.open(id)
  }

  fn press(key: KeyEvent) {
    shortcut = @listener.press(key, commands) else return
    match shortcut {
      :undo => work.undo()
      :redo => work.redo()
    }
  }

  <div class="app" on.keydown={press(event)}>
    <header>
      <img src="/icon.svg" alt="" width="40" height="40"/>
      <hgroup>
        <h1>{work.levee.name}</h1>
        <p>
          if work.is_sample { "Inspection report · a sample" } else { "Inspection report" }
        </p>
      </hgroup>
      <nav>
        <tabs.Tabs
          id="screens"
          aria-label="Screens"
          items={Screen.all}
          selected={@screen}
          on.select={@screen = value}
        >
          view label(it) { "{it.label}" }
        </tabs.Tabs>
      </nav>
      <button
        class="ghost icon"
        aria-label="Undo"
        data-tip="Undo"
        disabled={not work.can_undo}
        on.click={work.undo()}
      >
        <Icon name={icons.undo_2}/>
      </button>
      <button
        class="ghost icon"
        aria-label="Redo"
        data-tip="Redo"
        disabled={not work.can_redo}
        on.click={work.redo()}
      >
        <Icon name={icons.redo_2}/>
      </button>
      <FileMenu on.new_levee={@screen = :setup}/>
    </header>
    <main>
      <UnreadableNotice/>
      if work.has_failed_to_save {
        <p class="alert warning" role="alert">
          "Your latest changes aren't saved, since this browser won't store them. Use File, Save to a file before you leave this page."
        </p>
      }
      <tabs.Panel id="screens">
        match @screen {
          :inspect => <Inspect/>
          :report => <ReportSheet on.open={open_finding(value)}/>
          :setup => <Setup/>
        }
      </tabs.Panel>
    </main>
    <toasts.ToastList/>
    <dialog.ConfirmDialog/>
    <tooltips.Tooltips/>
  </div>
}
