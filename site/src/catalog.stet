// What the manifests of some plugins say of their items, whether those plugins are on or off.
import ./plugin { Item, Plugin, editor_id, owner_of }

pub fn find(id: Str, known: [Plugin]) -> read Item? {
  owner = try known.first_where(one => one.id == owner_of(id))
  owner.items.first_where(item => item.id == id)
}

pub fn is_menu(id: Str, known: [Plugin]) -> Bool { find(id, known)?.kind == :menu }

// Whether an item asks for a menu, and for none ahead of it that it's sure to get.
pub fn can_be_in(menu: Str, id: Str, known: [Plugin]) -> Bool {
  item = find(id, known) else return false
  for request in item.place {
    if request.relation != :inside { continue }
    if request.anchor == menu { return true }

    // A loop can keep a submenu out of its own plugin's menu, but never out of the editor's.
    owner = owner_of(request.anchor)
    is_sure = owner == editor_id or (owner == owner_of(id) and item.kind != :menu)
    if is_sure and is_menu(request.anchor, known) { return false }
  }

  false
}
