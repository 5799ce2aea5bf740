// She can't see the submenu of a plugin that's off, so a drag says nothing about it. Nor does a
// drag within a submenu say where the item goes without that. These are its requests that still
// stand.
import ./catalog
import ./layout { Layout }
import ./placing/anchors
import ./plugin { Plugin, Request, editor_id, owner_of }
import ./reports { listed, owner_name, path_of, quoted }
import ./rulings { Home }
import ./scenes { Scene }

// Returns its requests for such submenus, and those for a place among their plugins' rows there.
pub fn requests_of(id: Str, scene: Scene, shown: Layout) -> (List<Request>, List<Request>) {
  dragged_from = shown.menu_of(id)
  var inside = List<Request>(), is_ahead = true
  for request in scene.mine.item(id).place {
    menu = request.anchor
    if not request.is_for_menu() { continue }
    if dragged_from == menu { is_ahead = false }
    if not catalog.is_menu(menu, scene.off) { continue }

    // A later choice can be the one that it gets, if that plugin brings a loop with it.
    if is_ahead or (not inside.has(request) and with_owner_on(menu, scene).menu_of(id) == menu) {
      inside.push(request)
    }
  }

  known = scene.loaded() + [scene.editor, scene.mine]
  beside = scene.mine.item(id).place.filter(request => {
    not request.is_for_menu() and inside.any(kept => {
      owner_of(kept.anchor) == owner_of(request.anchor)
        and catalog.can_be_in(kept.anchor, request.anchor, id, known)
    })
  })

  (inside, beside)
}

// Whether a drop in this menu leaves the item in the same submenu of another plugin.
pub fn stays_in(menu: Str, id: Str, shown: Layout) -> Bool {
  shown.menu_of(id) == menu and owner_of(menu) != editor_id and owner_of(menu) != owner_of(id)
}

// Returns such an item's requests for its other menus, and those for its places in them.
pub fn second_homes(
  submenu: Text,
  id: Text,
  scene: Scene,
  shown: Layout,
) -> (List<Request>, List<Request>) {
  known = scene.loaded() + [scene.editor, scene.mine]
  asked = Set.of(scene.mine.item(id).place).keys()
  inside = asked.filter(request => {
    request.is_for_menu()
      and not [submenu, id].has(request.anchor)
      and catalog.is_menu(request.anchor, known)
  })

  // One that names a row of the submenu would have a say in the drop too.
  var beside = asked.filter(request => {
    not request.is_for_menu()
      and shown.menu_of(request.anchor) != submenu
      and inside.any(home => catalog.can_be_in(home.anchor, request.anchor, id, known))
  })

  // Its new requests for the submenu are only spare where it has an anchor.
  for home in inside.map(request => request.anchor) {
    if beside.any(request => catalog.can_be_in(home, request.anchor, id, known)) { continue }
    owner = scene.loaded().filter(one => one.id == owner_of(home))
    menus = layout.merge(scene.editor, owner + [copy scene.mine])
    if menus.menu_of(id) != home { continue }

    steady = anchors.gap_in(menus, id).steady_requests()
    beside += steady.filter(request => shown.menu_of(request.anchor) != submenu).first_items(1)
  }

  (inside, beside)
}

// Says where the item goes when each of those plugins is switched on, the earliest choice first.
pub fn reminders(id: Str, scene: Scene) -> List<Text> {
  var told = List<Text>(), ahead = List<Text>()
  for request in Set.of(scene.mine.item(id).place) {
    if not request.is_for_menu() or not catalog.is_menu(request.anchor, scene.off) { continue }
    menus = with_owner_on(request.anchor, scene)
    if menus.menu_of(id) != request.anchor { continue }

    index = menus.find(id) else panic("her items are all shown")
    name = owner_name(request.anchor, scene.off)
    unless = if ahead.is_empty() { "" } else { " and {listed(ahead)} off" }
    told.push(
      "With {name} on{unless}, {quoted(menus.items[index])} still goes in {name}'s submenu, "
        + "{path_of(menus.homes[index], menus)}. To take it out, switch {name} on and drag it."
    )

    ahead.push(name)
  }

  told
}

// Tells her of each such submenu in which a change to her plugin has reordered her items, whether
// its plugin alone is switched on or all of them are.
pub fn reorderings(start: Scene, mine: Plugin) -> List<Text> {
  hidden = mine.items.flat_map(item => item.place).filter(request => {
    request.is_for_menu() and catalog.is_menu(request.anchor, start.off)
  })

  Set.of(hidden)
    .keys()
    .filter(request => hidden.count(one => one == request) > 1)
    .filter_map(request => {
      owner = start.off.filter(one => one.id == owner_of(request.anchor))
      reordering(request.anchor, start, copy start.on + owner, mine)
        else reordering(request.anchor, start, start.loaded(), mine)
    })
}

fn reordering(menu: Str, start: Scene, on: [Plugin], mine: Plugin) -> Text? {
  (_, had) = hers_in(menu, start.editor, on, start.mine)
  (path, has) = hers_in(menu, start.editor, on, mine)
  if had.filter(id => has.has(id)) == has.filter(id => had.has(id)) { return none }
  labels = has.map(id => quoted(mine.item(id)))
  "The order of your items in {owner_name(menu, start.off)}'s submenu, {path}, has changed. "
    + "It's now {labels.join(", ")}."
}

// Returns a menu's path, and her items in it from top to bottom.
fn hers_in(menu: Str, editor: Plugin, on: [Plugin], mine: Plugin) -> (Text, List<Text>) {
  menus = layout.merge(editor, on + [copy mine])
  home = Home.menu(menus.find(menu) else panic("its plugin is on"))
  (path_of(home, menus), menus.ids_in(home).filter(id => owner_of(id) == mine.id))
}

fn with_owner_on(id: Str, scene: Scene) -> Layout {
  Scene { ..scene, on: scene.on + scene.off.filter(one => one.id == owner_of(id)) }.merged()
}
