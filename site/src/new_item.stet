import unicode
import ./plugin { Kind }
import ./session

pub view NewItem() {
  var typed = ""
  live label = Text(unicode.trim(@typed))

  fn add(kind: Kind) {
    if @label.is_blank() { return }
    session.add_item(@label, kind)
    @typed = ""
  }

  <form on.submit={add(:command)}>
    <input aria-label="New item's label" placeholder="Something new of yours…" value={edit @typed}/>
    <button disabled={@label.is_blank()}>"Add command"</button>
    <button type="button" disabled={@label.is_blank()} on.click={add(:menu)}>"Add submenu"</button>
  </form>
}
