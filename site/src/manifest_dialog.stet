// A dialog in which to paste a manifest, or edit one by hand.
import extra/code_view { CodeField }
import widgets/dialog
import ./document
import ./manifest { Unreadable }
import ./session
import ./workspace { Slot, Unwelcome }

pub view ManifestDialog(title: Str, slot: Slot, start: Str, on.close) {
  var text = Text(start)
  var complaint = ""
  var seen = document.work.plugin_in(slot)

  fn load() {
    latest = document.work.plugin_in(slot)
    if latest != @seen {
      @seen = latest
      @complaint = "Another tab has changed this plugin since. Load again to replace that."
      return
    }

    session.load(manifest.read(@text), slot) catch error {
      @complaint = match error {
        Unreadable(unreadable) => unreadable.reason
        Unwelcome(unwelcome) => unwelcome.reason
      }

      return
    }

    on.close()
  }

  // Neither a stray click outside nor Escape should throw away what's been typed. In the field,
  // Escape is also what lets Tab move on.
  <dialog.AlertDialog
    aria-label={title}
    class="manifest"
    on.keydown.escape={if event.in_text_field or @text != start { event.prevent_default() }}
    on.close={on.close()}
  >
    <form on.submit={load()}>
      <h2>{title}</h2>
      <p class="hint">
        "Each request in "
        <code>"place"</code>
        " is inside, after or before, and then an item's id. "
        "Pick any item in the menus to see its id. A submenu has the "
        <code>"kind"</code>
        " “menu”."
      </p>
      <CodeField aria-label="Manifest" language="json" autofocus value={edit @text}/>
      <p class="hint">"Tab indents. To leave the field, press Escape and then Tab."</p>
      if not @complaint.is_empty() { <p class="alert danger" role="alert">{@complaint}</p> }
      <footer>
        if slot is :other(id) {
          <button
            type="button"
            class="ghost danger remove"
            on.click={
              session.unload(id)
              on.close()
            }
          >
            "Remove plugin"
          </button>
        }
        <button type="button" on.click={on.close()}>"Cancel"</button>
        <button class="primary">"Load"</button>
      </footer>
    </form>
  </dialog.AlertDialog>
}
