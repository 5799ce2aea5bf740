// Words what a change has done in the submenus of plugins that are off, which she can't see.
import ./catalog
import ./layout
import ./plugin { Plugin, owner_of }
import ./reports { listed, owner_name, path_of, quoted }
import ./rulings { Home }
import ./scenes { Scene }

// Says where the item goes when each plugin that's off is switched on, the earliest choice first.
pub fn kept_homes(id: Str, scene: Scene) -> List<Text> {
  var told = List<Text>(), ahead = List<Text>()
  for request in Set.of(scene.mine.item(id).place) {
    if not request.is_for_menu() or not catalog.is_menu(request.anchor, scene.off) { continue }
    menus = scene.merged_with_owner_of(request.anchor)
    if menus.menu_of(id) != request.anchor { continue }

    index = menus.find(id) else panic("her items are all shown")
    name = owner_name(request.anchor, scene.off)
    unless = if ahead.is_empty() { "" } else { " and {listed(ahead)} off" }
    told.push(
      "With {name} on{unless}, {quoted(menus.items[index])} still goes in {name}'s submenu, "
        + "{path_of(menus.homes[index], menus)}. To take it out, switch {name} on and drag it."
    )

    ahead.push(name)
  }

  told
}

// Tells her of each submenu in which a change to her plugin has reordered her items, whether
// its plugin alone is switched on or all of them are.
pub fn reorderings(start: Scene, mine: Plugin) -> List<Text> {
  hidden = mine.items.flat_map(item => item.place).filter(request => {
    request.is_for_menu() and catalog.is_menu(request.anchor, start.off)
  })

  Set.of(hidden)
    .keys()
    .filter(request => hidden.count(one => one == request) > 1)
    .filter_map(request => {
      owner = start.off.filter(one => one.id == owner_of(request.anchor))
      reordering(request.anchor, start, copy start.on + owner, mine)
        else reordering(request.anchor, start, start.loaded(), mine)
    })
}

fn reordering(menu: Str, start: Scene, on: [Plugin], mine: Plugin) -> Text? {
  (_, had) = hers_in(menu, start.editor, on, start.mine)
  (path, has) = hers_in(menu, start.editor, on, mine)
  if had.filter(id => has.has(id)) == has.filter(id => had.has(id)) { return none }
  labels = has.map(id => quoted(mine.item(id)))
  "The order of your items in {owner_name(menu, start.off)}'s submenu, {path}, has changed. "
    + "It's now {labels.join(", ")}."
}

// Returns a menu's path, and her items in it from top to bottom.
fn hers_in(menu: Str, editor: Plugin, on: [Plugin], mine: Plugin) -> (Text, List<Text>) {
  menus = layout.merge(editor, on + [copy mine])
  home = Home.menu(menus.find(menu) else panic("its plugin is on"))
  (path_of(home, menus), menus.ids_in(home).filter(id => owner_of(id) == mine.id))
}
