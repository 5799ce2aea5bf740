// What the manifests of some plugins say of their items, whether those plugins are on or off.
import ./plugin { Item, Plugin, Request, editor_id, owner_of }

pub fn find(id: Str, known: [Plugin]) -> read Item? {
  owner = try known.first_where(one => one.id == owner_of(id))
  owner.items.first_where(item => item.id == id)
}

pub fn is_menu(id: Str, known: [Plugin]) -> Bool { find(id, known)?.kind == :menu }

// Whether a row that `asker` names can be in a menu: it asks for that one, and for none ahead of it
// that it's sure to get.
pub fn can_be_in(menu: Str, id: Str, asker: Str, known: [Plugin]) -> Bool {
  row = find(id, known) else return false
  for request in row.place {
    if request.relation != :inside or not is_menu(request.anchor, known) { continue }
    if request.anchor == menu { return true }

    // These plugins have to be on for it to matter. A loop can keep a submenu out of their menus.
    owner = owner_of(request.anchor)
    is_on = owner == owner_of(menu) or owner == owner_of(id) or owner == owner_of(asker)
    if owner == editor_id or (is_on and row.kind != :menu) { return false }
  }

  false
}

// Whether the anchor's owner has no such item, or no such menu. One that isn't loaded can't be
// asked.
pub fn is_mistaken(request: Request, known: [Plugin]) -> Bool {
  claim if can_never_work(request, known) { result }

  if not known.any(one => one.id == owner_of(request.anchor)) { return false }
  anchor = find(request.anchor, known) else return true
  request.relation == :inside and anchor.kind != :menu
}

// Whether a request names a plugin that's loaded, though nothing that's loaded could grant it.
pub spec fn can_never_work(request: Request, known: [Plugin]) -> Bool {
  (any one in known { one.id == owner_of(request.anchor) }) and every one in known {
    every item in one.items {
      item.id != request.anchor or (request.relation == :inside and item.kind != :menu)
    }
  }
}
