// Two parents' lists of their children's costs, paired and settled under their own agreement.
import widgets/dialog
import widgets/shortcuts
import widgets/toasts
import widgets/tooltips
import ./books
import ./views/dialogs { OpenDialog }
import ./views/top_bar { TopBar }
import ./views/welcome { Welcome }
import ./views/workspace { Workspace }

type Shortcut = undo | redo

const commands: List<shortcuts.Command<Shortcut>> = [
  shortcuts.Command { id: Shortcut.undo, label: "Undo", keys: "mod+z" },
  shortcuts.Command { id: Shortcut.redo, label: "Redo", keys: "mod+shift+z" },
]

view Page() {
  var listener = shortcuts.Listener()

  fn press(key: KeyEvent) {
    shortcut = @listener.press(key, commands) else return
    if shortcut == :undo { books.step_back() } else { books.step_forward() }
  }

  <div class="page" on.keydown={press(event)}>
    <TopBar/>
    if books.is_started { <Workspace/> } else { <Welcome/> }
    <OpenDialog/>
    <dialog.ConfirmDialog/>
    <toasts.ToastList/>
    <tooltips.Tooltips/>
  </div>
}
