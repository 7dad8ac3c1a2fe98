import icons { Icon }
import widgets/dialog
import widgets/shortcuts { Command }
import widgets/toasts
import widgets/tooltips
import ./state/work
import ./views/inspect { Inspect }

type Shortcut = undo | redo

const commands = [
  Command { id: Shortcut.undo, label: "Undo", keys: "mod+z" },
  Command { id: Shortcut.redo, label: "Redo", keys: "mod+shift+z" },
]

view Page() {
  var listener = shortcuts.Listener()

  fn press(key: KeyEvent) {
    shortcut = @listener.press(key, commands) else return
    match shortcut {
      :undo => work.undo()
      :redo => work.redo()
    }
  }

  <div class="app" on.keydown={press(event)}>
    <header>
      <img src="/icon.svg" alt="" width="40" height="40"/>
      <hgroup><h1>{work.levee.name}</h1><p>"Levee Inspection Report"</p></hgroup>
      <button
        class="ghost icon"
        aria-label="Undo"
        data-tip="Undo"
        disabled={not work.can_undo}
        on.click={work.undo()}
      >
        <Icon name={icons.undo_2}/>
      </button>
      <button
        class="ghost icon"
        aria-label="Redo"
        data-tip="Redo"
        disabled={not work.can_redo}
        on.click={work.redo()}
      >
        <Icon name={icons.redo_2}/>
      </button>
    </header>
    <main><Inspect/></main>
    <toasts.ToastList/>
    <dialog.ConfirmDialog/>
    <tooltips.Tooltips/>
  </div>
}
