// Plain, slow models of the menus, which the tests compare the real code with. So they must never
// be merged with that code.
import ./layout { Layout }
import ./plugin { Plugin, Request }
import ./scenes { Scene }

// Each plugin doubles the list, with those that have it off coming first.
pub fn every_setup(scene: Scene) -> List<Scene> {
  var scenes: List<Scene> = [Scene { ..scene, on: [], off: [] }]
  for one in scene.loaded().sorted_by(other => other.id) {
    scenes += scenes.map(earlier => Scene { ..earlier, on: earlier.on + [one] })
  }

  scenes
}

// The ids in each menu from top to bottom, with those in the fallback group under "".
pub type Outline = Map<Text, List<Text>>

pub fn outline(menus: Layout) -> Outline {
  var rows = Outline()
  rows[""] = menus.ids_in(:fallback)
  for index, item in menus.items {
    if item.kind == :menu { rows[item.id] = menus.ids_in(:menu(index)) }
  }

  rows
}

// Returns the menu that an item is in, or "" for the fallback group.
pub fn menu_with(id: Text, rows: Outline) -> Text {
  rows.keys().first_where(name => rows[name].has(id)) else panic("every item is somewhere")
}

pub fn is_met(id: Str, request: Request, rows: Outline) -> Bool {
  rows.any((name, ids) => {
    at = ids.find(id) else return false
    match request.relation {
      :inside => name == request.anchor
      :after => ids[..at].has(request.anchor)
      :before => ids[at + 1..].has(request.anchor)
    }
  })
}

pub fn in_menus(take rows: Outline) -> Outline {
  rows.retain((name, _) => name != "")
  rows
}

// Whether the other plugins' rows are where they'd be without her. Her requests can push them.
pub fn leaves_others_alone(scene: Scene) -> Bool {
  with_her = outline(scene.merged())
  outline(layout.merge(scene.editor, scene.on)).all((name, rows) => {
    with_her[name].filter(id => not id.starts_with("me.")) == rows
  })
}

pub fn is_within(id: Str, outer: Str, rows: Outline) -> Bool {
  id == outer or rows.get(outer) is some(inside) and inside.any(row => is_within(id, row, rows))
}

// Returns the rows that a drag or a deletion of this item didn't touch, and that are now in another
// menu, or on the other side of another such row.
pub fn moved_rows(id: Str, setup: Scene, mine: Plugin) -> List<Text> {
  (had, has) = (outline(setup.merged()), outline(setup.merged_with(mine)))
  had.keys().flat_map(name => {
    untouched = had[name].filter(row => not is_within(row, id, had))
    now = (has.get(name) else []).filter(row => untouched.has(row))
    stayed = untouched.filter(row => now.has(row))
    untouched.filter(row => {
      (some(was_at), some(at)) = (stayed.find(row), now.find(row)) else return true
      stayed[..was_at].sorted() != now[..at].sorted()
    })
  })
}
