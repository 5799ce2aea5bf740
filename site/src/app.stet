import icons { Icon }
import widgets/toasts
import widgets/tooltips
import ./board { Board }
import ./manifest
import ./session
import ./shelf { Shelf }
import ./side_panel { SidePanel }
import ./trials { Trials }

action copy_instructions() {
  skip if running

  session.open(:instructions)
  if await Clipboard.write(manifest.write(session.mine)) {
    toasts.show("The instructions are copied.", kind: :success)
  } else {
    toasts.show(
      "This browser wouldn't copy them. Select the text and copy it yourself.",
      kind: :error,
    )
  }
}

view Page() {
  <div class="app">
    <header class="top">
      <Icon name={icons.list_tree}/>
      <h1>"Where Plugin Menus Land"</h1>
      <button class="primary" on.click={copy_instructions()}>
        <Icon name={icons.clipboard_copy}/>"Copy instructions"
      </button>
    </header>
    <aside class="left" aria-label="Setups">
      <Shelf/>
      <Trials/>
    </aside>
    <main class="stage">
      <p class="lead">
        "You're writing " <strong>{session.mine.name}</strong>
        ", a plugin for the Quill editor. Drag its commands to where they belong."
      </p>
      <Board/>
    </main>
    <aside class="right" aria-label="Details"><SidePanel/></aside>
    <toasts.ToastList/>
    <tooltips.Tooltips/>
  </div>
}
