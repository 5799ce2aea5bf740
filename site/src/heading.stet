// The heading of an item's panel, where she can rename one of her own.
import browser
import icons { Icon }
import ./plugin { Item }
import ./session

pub view Heading(item: Item) {
  var is_editing = false
  var typed = ""

  fn open() { (@typed, @is_editing) = (item.label, true) }

  fn close() {
    @is_editing = false
    Window.focus("rename")
  }

  fn rename() {
    session.rename_item(item.id, @typed)
    close()
  }

  if not session.is_mine(item.id) {
    <h2>{item.label}</h2>
  } else {
    <form on.submit={if @is_editing { rename() } else { open() }}>
      if @is_editing {
        <input
          aria-label="New label"
          value={edit @typed}
          autofocus
          on.mount={element.select()}
          on.keydown.escape={close()}
        />
      } else {
        <h2>{item.label}</h2>
      }
      <button id="rename" class="ghost small"><Icon name={icons.pencil}/>"Rename"</button>
    </form>
  }
}
