import widgets/dialog
import widgets/shortcuts
import widgets/toasts
import widgets/tooltips
import ./board { Board }
import ./new_item { NewItem }
import ./session
import ./shelf { Shelf }
import ./side_panel { SidePanel }
import ./surveyor
import ./top_bar { TopBar }
import ./trials { Trials }
import ./unread { Unread }

type Shortcut = undo | redo

const commands = [
  shortcuts.Command { id: Shortcut.undo, label: "Undo", keys: "mod+z" },
  shortcuts.Command { id: Shortcut.redo, label: "Redo", keys: "mod+shift+z" },
]

var listener = shortcuts.Listener()

fn press(key: KeyEvent) {
  shortcut = @listener.press(key, commands) else return
  match shortcut {
    :undo => session.undo()
    :redo => session.redo()
  }
}

view Page() {
  <div class="app" on.keydown={press(event)}>
    <TopBar/>
    <aside class="left" aria-label="Setups">
      <Shelf/>
      <Trials/>
    </aside>
    <main class="stage">
      <Unread/>
      <Lead/>
      <Board/>
      <NewItem/>
      <HowItWorks/>
    </main>
    <aside class="right" aria-label="Details"><SidePanel/></aside>
    <dialog.ConfirmDialog/>
    <toasts.ToastList/>
    <tooltips.Tooltips/>
  </div>
}

view Lead() {
  <p class="lead">
    if not surveyor.is_busy and surveyor.surveyed.troubles.is_empty() {
      <strong class="done">"{session.mine.name} lands cleanly in every setup."</strong>
      " Its instructions are ready to copy."
    } else {
      "You're writing " <strong class="mine">{session.mine.name}</strong>
      ", a plugin for the Quill editor. Drag its commands to where they belong."
    }
  </p>
}

view HowItWorks() {
  <details class="how">
    <summary>"How Quill places things"</summary>
    <ol>
      <li>
        "An item goes inside the first menu that it asks for and can have, or else in More Commands."
      </li>
      <li>
        "It sits beside the first of its anchors that's in that menu, or else at the end. " "Other requests only keep it somewhere above or below, and it stays as near as they allow."
      </li>
      <li>
        "Quill is heard first, and then the plugins in the order of their ids. " "A request that contradicts earlier ones is refused."
      </li>
      <li>"A drag names Quill's items or your own where it can, since those are always there."</li>
    </ol>
  </details>
}
