import icons { Icon }
import widgets/dialog
import ./copying
import ./document
import ./manifest
import ./session

action copy_instructions() {
  skip if running

  session.open(:instructions)
  await copying.copy_text(manifest.write(session.mine), "The instructions are copied.", "them")
}

pub view TopBar() {
  <header>
    <h1><Icon name={icons.list_tree}/>"Where Plugin Menus Land"</h1>
    <button
      class="ghost icon"
      aria-label="Undo change"
      data-tip="Undo the last change"
      disabled={not document.can_undo}
      on.click={session.undo()}
    >
      <Icon name={icons.undo_2}/>
    </button>
    <button
      class="ghost icon"
      aria-label="Redo change"
      data-tip="Redo it"
      disabled={not document.can_redo}
      on.click={session.redo()}
    >
      <Icon name={icons.redo_2}/>
    </button>
    <button class="ghost" on.click={start_over()}>"Start over"</button>
    <button class="primary" on.click={copy_instructions()}>
      <Icon name={icons.clipboard_copy}/>"Copy instructions"
    </button>
  </header>
}

action start_over() {
  skip if running

  detail = "Your plugin and the others are replaced by the samples."
  if await dialog.confirm("Start over?", detail: detail, accept: "Load the samples") {
    session.start_over()
  }
}
