// Adds items to the author's plugin, renames them, and takes them out.
import ./keeping
import ./layout { Layout }
import ./placing { Drop, Placed, Scene }
import ./plugin { Item, Kind, Plugin, Request }

// A new item asks for nothing, so it starts in the fallback group.
pub fn new_item(label: Str, kind: Kind, mine: Plugin) -> Item {
  claim every item in mine.items { item.id != result.id }

  id = free_id(label, mine.id, Set.of(mine.items.map(item => item.id)))
  Item { id, label, kind, letter: plugin.letters_in(label).first() }
}

// Renames the item at a position in her manifest. `others` has every other plugin, on or off.
pub fn renamed(at: Int, label: Str, mine: Plugin, others: [Plugin]) -> Plugin {
  require 0 <= at < mine.items.size

  item = mine.items[at]
  id = id_after_rename(item.id, label, mine, others)
  var items = mine.items.map(one => redirected(one, item.id, id))
  items[at].id = id
  items[at].label = label

  // A manifest can't be read back if an item's letter isn't in its label.
  if item.letter is some(letter) and not plugin.letters_in(label).has(letter) {
    items[at].letter = none
  }

  Plugin { ..mine, items }
}

pub fn plugins_naming(id: Str, plugins: [Plugin]) -> List<Plugin> {
  plugins.filter(one => one.anchors().has(id))
}

// Follows an item from one version of her plugin to the next, if its id is the only one to differ.
pub fn id_now(id: Str, earlier: Plugin, later: Plugin) -> Text {
  (had, has) = (earlier.items.map(item => item.id), later.items.map(item => item.id))
  at = had.find(id) else return id
  is_renamed = had.size == has.size and had[..at] == has[..at] and had[at + 1..] == has[at + 1..]
  if is_renamed { has[at] } else { id }
}

fn id_after_rename(id: Str, label: Str, mine: Plugin, others: [Plugin]) -> Text {
  if not plugins_naming(id, others).is_empty() { return id }

  // An id that's only named is taken too. Its request would begin to apply, and could move a row.
  used = mine.items.map(item => item.id) + mine.anchors() + others.flat_map(one => one.anchors())
  free_id(label, mine.id, Set.of(used.filter(other => other != id)))
}

fn redirected(item: Item, from: Str, to: Str) -> Item {
  place = item.place.map(request => {
    if request.anchor == from { Request { ..request, anchor: to } } else { request }
  })

  Item { ..item, place }
}

fn free_id(label: Str, plugin_id: Str, taken: Set<Text>) -> Text {
  stem = "{plugin_id}.{slug(label)}"
  var id = copy stem, number = 1
  while taken.has(id) {
    number += 1
    id = "{stem}-{number}"
  }

  id
}

fn slug(label: Str) -> Text {
  var spaced = ""
  for char in label.lower_ascii().chars {
    spaced.push_char(if char is 'a'..='z' | '0'..='9' { char } else { ' ' })
  }

  if spaced.is_blank() { "item" } else { spaced.words().list().join("-") }
}

// The item is first dropped in the fallback group, so that those that hung from it stay in place.
// It's exact if only the rows that were inside it have moved.
pub fn without(id: Str, scene: Scene) -> Placed {
  require scene.mine.items.any(item => item.id == id)

  var left = (placing.land(scene, Drop { id, menu: none, before: none }).mine) catch _ {
    scene.mine
  }

  left.items.retain(item => item.id != id)
  for edit item in left.items { item.place.retain(request => request.anchor != id) }
  mine = keeping.in_order(id, scene, left)

  shown = scene.merged()
  deleted = shown.find(id) else panic("her items are all shown")
  going = shown.ids_in(:menu(deleted)) + [Text(id)]
  rebuilt = Scene { ..scene, mine }.merged()
  Placed { mine, is_exact: places_of_all_but(going, rebuilt) == places_of_all_but(going, shown) }
}

// Gives each of the other rows its menu, if it has one, and its position among them there.
fn places_of_all_but(going: [Text], menus: Layout) -> Map<Text, (Text?, Int)> {
  var places = Map<Text, (Text?, Int)>()
  for home in Set.of(menus.homes) {
    name: Text? = if home is :menu(menu) { menus.items[menu].id } else { none }
    for at, id in menus.ids_in(home).filter(row => not going.has(row)) { places[id] = (name, at) }
  }

  places
}
