// The workspace as it's kept in the browser, with its history.
import storage
import extra/undo { History }
import ./plugin { Plugin }
import ./samples
import ./workspace { Saved, Workspace }

var history = History<Saved>.new(max_steps: 200)

const storage_key = "workspace"

// After another tab has saved, an Undo here would erase its work.
live slot = storage.slot(
  storage_key,
  samples.start.saved(),
  from_text: workspace.read_saved,
  on.outside_change: @history.clear(),
)

// The last saved text that couldn't be read. It outlasts her next change, which saves over it.
pub var unread: Text? = none

fn look_for_unread() {
  text = Storage.get(:local, storage_key) else return
  if workspace.read_saved(text) is none { @unread = text }
}

task on_opening { look_for_unread() }

live other_tabs = storage.watch(storage_key, on.outside_change: look_for_unread())

pub live work = @slot.value.restored() else panic("only a readable workspace is kept")
pub live can_undo = @history.can_undo()
pub live can_redo = @history.can_redo()

pub fn commit(next: Workspace) {
  if next == @work { return }

  // Every change is saved here, so none can replace her work with what a reload would lose.
  saved = next.saved()
  if saved.restored() != next { panic("only what reads back is saved") }
  @history.record(@slot.value)
  @slot.set(saved)
}

// These two are for changes that bring in no new id, and so can't be refused.
pub fn set_mine(mine: Plugin) {
  commit(Workspace(mine, @work.others) catch _ { panic("her plugin keeps its id") })
}

pub fn set_others(others: [Plugin]) {
  commit(Workspace(@work.mine, others) catch _ { panic("no plugin is added") })
}

pub fn undo() {
  var saved = copy @slot.value
  if @history.undo(edit saved) { @slot.set(saved) }
}

pub fn redo() {
  var saved = copy @slot.value
  if @history.redo(edit saved) { @slot.set(saved) }
}
