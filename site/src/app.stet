import widgets/dialog
import widgets/shortcuts
import widgets/toasts
import widgets/tooltips
import ./board { Board }
import ./document
import ./new_item { NewItem }
import ./session
import ./shelf { Shelf }
import ./side_panel { SidePanel }
import ./top_bar { TopBar }
import ./trials { Trials }

type Shortcut = undo | redo

const commands = [
  shortcuts.Command { id: Shortcut.undo, label: "Undo", keys: "mod+z" },
  shortcuts.Command { id: Shortcut.redo, label: "Redo", keys: "mod+shift+z" },
]

var listener = shortcuts.Listener()

fn press(key: KeyEvent) {
  shortcut = @listener.press(key, commands) else return
  match shortcut {
    :undo => document.undo()
    :redo => document.redo()
  }
}

view Page() {
  <div class="app" on.keydown={press(event)}>
    <TopBar/>
    <aside class="left" aria-label="Setups">
      <Shelf/>
      <Trials/>
    </aside>
    <main class="stage">
      <p class="lead">
        "You're writing " <strong>{session.mine.name}</strong>
        ", a plugin for the Quill editor. Drag its commands to where they belong."
      </p>
      <Board/>
      <NewItem/>
    </main>
    <aside class="right" aria-label="Details"><SidePanel/></aside>
    <dialog.ConfirmDialog/>
    <toasts.ToastList/>
    <tooltips.Tooltips/>
  </div>
}
