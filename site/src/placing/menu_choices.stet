// Works out which menus a dropped item asks for, and its place in those that it isn't in on screen.
import ../catalog
import ../layout { Layout }
import ../plugin { Request, editor_id, owner_of }
import ../rulings { Home }
import ../scenes { Scene }
import ./anchors { Gap }
import ./drops { Drop }
import ./pinning { Frame }

// An item's requests for menus, from its first choice on, and those for a place in them.
data Choices { inside: List<Request>, beside: List<Request> }

// `home` is where it's dropped, and `loose` has her other items that are being placed again.
pub fn frame_for(drop: Drop, home: Home, scene: Scene, shown: Layout, loose: [Text]) -> Frame {
  hidden = hidden_choices(drop.id, scene, shown)
  fresh = choices_for(home, shown, scene.mine.id, loose + [drop.id])
  dropped = if drop.menu is some(menu) and stays_in(menu, drop.id, shown) {
    with_second_homes(fresh, menu, drop.id, scene, shown)
  } else {
    fresh
  }

  // What's hidden goes first, so that it decides the item's place when those plugins are on.
  Frame {
    leading: hidden.inside
      + dropped.inside.filter(one => not hidden.inside.has(one))
      + hidden.beside,
    trailing: dropped.beside.filter(one => not hidden.beside.has(one)),
  }
}

// She can't see the submenu of a plugin that's off, so a drag says nothing about it. The item keeps
// its requests for such submenus, and for a place among their plugins' rows there.
fn hidden_choices(id: Str, scene: Scene, shown: Layout) -> Choices {
  dragged_from = shown.menu_of(id)
  var inside = List<Request>(), is_ahead = true
  for request in scene.mine.item(id).place {
    menu = request.anchor
    if not request.is_for_menu() { continue }
    if dragged_from == menu { is_ahead = false }
    if not catalog.is_menu(menu, scene.off) { continue }

    // A later choice can be the one that it gets, if that plugin brings a loop with it.
    if is_ahead
        or (not inside.has(request) and scene.merged_with_owner_of(menu).menu_of(id) == menu) {
      inside.push(request)
    }
  }

  known = scene.loaded() + [scene.editor, scene.mine]
  beside = scene.mine.item(id).place.filter(request => {
    not request.is_for_menu() and inside.any(kept => {
      owner_of(kept.anchor) == owner_of(request.anchor)
        and catalog.can_be_in(kept.anchor, request.anchor, id, known)
    })
  })

  Choices { inside, beside }
}

// Another plugin's submenu goes when that plugin is off, so an item that's dropped there also asks
// to stand where the submenu stood.
fn choices_for(home: Home, shown: Layout, author: Str, moving: [Text]) -> Choices {
  var inside = List<Request>(), beside = List<Request>()
  for index in shown.menus_around(home) {
    menu = shown.items[index]
    inside.push(Request { relation: :inside, anchor: menu.id })
    if menu.is_built_in() or owner_of(menu.id) == author { break }
    outer = shown.menu_of(menu.id) else break
    rows = shown.items_in(shown.homes[index]).filter(row => not moving.has(row.id))
    beside.extend(Gap { id: menu.id, rows, menu: outer, author }.steady_requests().first_items(1))
  }

  Choices { inside, beside }
}

// Whether a drop in this menu leaves the item in the same submenu of another plugin.
pub fn stays_in(menu: Str, id: Str, shown: Layout) -> Bool {
  shown.menu_of(id) == menu and owner_of(menu) != editor_id and owner_of(menu) != owner_of(id)
}

// Its second homes come right after the submenu. It still asks for the submenu's own place, unless
// it has a home with every plugin off.
fn with_second_homes(
  dropped: Choices,
  submenu: Text,
  id: Text,
  scene: Scene,
  shown: Layout,
) -> Choices {
  second = second_homes(submenu, id, scene, shown)
  inside = dropped.inside[..1] + second.inside
  if layout.merge(scene.editor, [scene.mine]).menu_of(id) is not none {
    return Choices { inside, beside: second.beside }
  }

  Choices {
    inside: Set.of(inside + dropped.inside).keys(),
    beside: Set.of(second.beside + dropped.beside).keys(),
  }
}

// A drag within a submenu doesn't say where the item goes without that, so it keeps its other menus
// and its places in them.
fn second_homes(submenu: Text, id: Text, scene: Scene, shown: Layout) -> Choices {
  known = scene.loaded() + [scene.editor, scene.mine]
  asked = Set.of(scene.mine.item(id).place).keys()
  inside = asked.filter(request => {
    request.is_for_menu()
      and not [submenu, id].has(request.anchor)
      and catalog.is_menu(request.anchor, known)
  })

  // One that names a row of the submenu would have a say in the drop too.
  var beside = asked.filter(request => {
    not request.is_for_menu()
      and shown.menu_of(request.anchor) != submenu
      and inside.any(home => catalog.can_be_in(home.anchor, request.anchor, id, known))
  })

  // Its new requests for the submenu are only spare where it has an anchor.
  for home in inside.map(request => request.anchor) {
    if beside.any(request => catalog.can_be_in(home, request.anchor, id, known)) { continue }
    owner = scene.loaded().filter(one => one.id == owner_of(home))
    menus = layout.merge(scene.editor, owner + [copy scene.mine])
    if menus.menu_of(id) != home { continue }

    steady = anchors.gap_in(menus, id).steady_requests()
    beside += steady.filter(request => shown.menu_of(request.anchor) != submenu).first_items(1)
  }

  Choices { inside, beside }
}
