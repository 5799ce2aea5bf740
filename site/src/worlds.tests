// Small editors and plugins for tests, written by hand or generated.
import random
import ./layout { Layout }
import ./placing { Drop, Scene }
import ./plugin { Item, Kind, Plugin, Relation, Request }
import ./rulings { Home }
import ./samples
import ./survey { Survey }
import ./workspace { Workspace }

// Reads requests such as "inside editor.file, after editor.save".
pub fn place(text: Str) -> List<Request> {
  text.split_text(", ").filter_map(written => {
    (word, anchor) = written.cut(' ')
    Request { relation: try Relation.from_name(word), anchor: try anchor }
  })
}

pub fn command(id: Str, requests: Str = "", letter: Char? = none) -> Item {
  Item { id, label: id.cut('.').1 else id, letter, place: place(requests) }
}

pub fn menu(id: Str, requests: Str = "") -> Item { Item { ..command(id, requests), kind: :menu } }

pub fn plugin_of(items: [Item]) -> Plugin {
  id = plugin.owner_of(items[0].id)
  Plugin { id, name: id.upper_ascii(), items }
}

pub fn editor() -> Plugin {
  plugin_of([
    menu("editor.file"),
    menu("editor.tools", "after editor.file"),
    command("editor.open", "inside editor.file", letter: 'O'),
    command("editor.save", "inside editor.file, after editor.open", letter: 'S'),
    command("editor.quit", "inside editor.file, after editor.save", letter: 'Q'),
  ])
}

// Gives each item to the plugin that its id names.
pub fn plugins_of(items: [Item]) -> List<Plugin> {
  items.group_by(item => Text(plugin.owner_of(item.id))).values().map(own => plugin_of(own))
}

pub fn merged(items: [Item]) -> Layout { layout.merge(editor(), plugins_of(items)) }

pub fn home(menus: Layout, id: Str) -> Home { :menu(menus.find(id) else panic("no such menu")) }

// With so few ids, generated requests often meet and contradict each other.
const added_ids: List<Text> = ["a.menu", "b.menu", "a.one", "a.two", "b.one", "c.one", "c.two"]

const menu_ids: List<Text> = [
  "editor.file", "editor.file", "editor.file", "a.menu", "b.menu", "editor.save", "gone.menu",
]

const anchor_ids = added_ids + ["editor.open", "editor.save", "editor.quit", "gone.one"]

pub data Wishes { menus: List<u8>, neighbors: List<(Bool, u8)> }

pub fn generated(wishes: [Wishes; 7]) -> List<Plugin> {
  plugins_of(List.filled_by(7, index => {
    inside = wishes[index].menus.first_items(3).map(pick => {
      Request { relation: :inside, anchor: menu_ids[pick % menu_ids.size] }
    })

    beside = wishes[index].neighbors.first_items(3).map(((is_after, pick)) => {
      relation: Relation = if is_after { :after } else { :before }
      Request { relation, anchor: anchor_ids[pick % anchor_ids.size] }
    })

    kind: Kind = if added_ids[index].ends_with(".menu") { :menu } else { :command }
    Item { ..command(added_ids[index]), kind, place: inside + beside }
  }))
}

// In a tangle the author, "me", has submenus and requests, and plugins on both sides of hers in the
// order of ids can name her items. A request may be made twice, as it can in a pasted manifest.
const tangled_ids: List<Text> = [
  "me.menu", "me.submenu", "me.one", "me.two", "me.three", "a.menu", "a.one", "a.two", "b.one",
  "zed.menu", "zed.one",
]

const tangled_menus: List<Text> = [
  "editor.file", "editor.file", "editor.file", "me.menu", "editor.file", "zed.menu", "a.menu",
  "me.submenu", "editor.tools", "editor.save", "gone.menu",
]

const tangled_anchors = tangled_ids + ["editor.open", "editor.save", "editor.quit", "gone.one"]
const tangled_letters: List<Char?> = [none, 'S', 'X', 'Y']

// Generated numbers are mostly small, so they only seed the choices, which are then even.
pub fn tangle(seed: u64) -> Scene { tangle_among(tangled_menus, seed) }

// A nest is a tangle in which most choices of menu are other plugins' submenus.
pub fn nest(seed: u64) -> Scene {
  tangle_among(
    tangled_menus + ["a.menu", "zed.menu"].flat_map(id => List.filled(6, Text(id))),
    seed,
  )
}

// Misspells about one anchor in six, whoever makes the request.
pub fn with_typos(take scene: Scene, seed: u64) -> Scene {
  var generator = random.stream(seed, 2)
  misspell(edit scene.mine, edit generator)
  for edit other in scene.others { misspell(edit other, edit generator) }
  scene
}

fn misspell(edit one: Plugin, edit generator: random.Rng) {
  for edit item in one.items {
    for edit request in item.place {
      if generator.below(6) == 0 { request.anchor += "x" }
    }
  }
}

fn tangle_among(menus: [Text], seed: u64) -> Scene {
  var generator = random.new(seed)
  var items = List<Item>()
  for id in tangled_ids {
    var item = if id.ends_with("menu") { menu(id) } else { command(id) }
    item.letter = pick(edit generator, tangled_letters)
    item.label = "{id} (SXY)"  // A manifest's letter has to be in its label.
    for _ in 0..pick(edit generator, [0, 1, 1, 1, 2, 3]) {
      item.place.push(Request { relation: :inside, anchor: pick(edit generator, menus) })
    }

    for _ in 0..generator.below(4) {
      relation = pick(edit generator, [Relation.after, :before])
      item.place.push(Request { relation, anchor: pick(edit generator, tangled_anchors) })
    }

    generator.shuffle(edit item.place)
    items.push(item)
  }

  scene_of(items)
}

// A crowd is like a tangle, but all of it is in the File menu, where every request has its anchor.
pub fn crowd(seed: u64) -> Scene {
  var generator = random.new(seed)
  ids = tangled_ids.filter(id => not id.ends_with("menu"))
  anchors = ids + ["editor.open", "editor.save", "editor.quit"].flat_map(id => [id, id])
  scene_of(ids.map(id => {
    var item = command(id, "inside editor.file")
    for _ in 0..pick(edit generator, [0, 1, 1, 1, 2, 2]) {
      relation = pick(edit generator, [Relation.after, :before])
      item.place.push(Request { relation, anchor: pick(edit generator, anchors) })
    }

    item
  }))
}

pub fn pick<T: Copy>(edit generator: random.Rng, choices: [T]) -> T {
  choices[generator.below(choices.size)]
}

// The author's plugin is "me".
pub fn scene_of(items: [Item]) -> Scene {
  plugins = plugins_of(items)
  mine = plugins.first_where(one => one.id == "me") else panic("she has no items")
  Scene { editor: editor(), others: plugins.filter(one => one.id != "me"), mine }
}

// Gives her these items, with the six sample plugins on.
pub fn beside_samples(items: [Item]) -> Scene {
  Scene { editor: samples.editor, others: samples.others, mine: plugin_of(items) }
}

// The setups go by the plugins' ids, as the grid's do.
pub fn survey_of(scene: Scene) -> Survey {
  var survey = Survey(scene.editor, scene.loaded().sorted_by(one => one.id), scene.mine)
  while survey.try_next() is not none {}

  survey
}

// The same plugins are loaded, but those with these ids are switched off.
pub fn switched_off(ids: [Text], all_on: Scene) -> Scene {
  Workspace(all_on.mine, all_on.others).scene(all_on.editor, ids)
}

// Each plugin doubles the list, with those that have it off coming first.
pub fn every_setup(scene: Scene) -> List<Scene> {
  var scenes: List<Scene> = [Scene { ..scene, others: [], off: [] }]
  for one in scene.loaded().sorted_by(other => other.id) {
    scenes += scenes.map(earlier => Scene { ..earlier, others: earlier.others + [one] })
  }

  scenes
}

// The ids in each menu from top to bottom, with those in the fallback group under "".
pub type Outline = Map<Text, List<Text>>

pub fn outline(menus: Layout) -> Outline {
  var rows = Outline()
  rows[""] = menus.ids_in(:fallback)
  for index, item in menus.items {
    if item.kind == :menu { rows[item.id] = menus.ids_in(:menu(index)) }
  }

  rows
}

// Returns the menu that an item is in, or "" for the fallback group.
pub fn menu_with(id: Text, rows: Outline) -> Text {
  rows.keys().first_where(name => rows[name].has(id)) else panic("every item is somewhere")
}

pub fn is_met(id: Str, request: Request, rows: Outline) -> Bool {
  rows.any((name, ids) => {
    at = ids.find(id) else return false
    match request.relation {
      :inside => name == request.anchor
      :after => ids[..at].has(request.anchor)
      :before => ids[at + 1..].has(request.anchor)
    }
  })
}

pub fn in_menus(take rows: Outline) -> Outline {
  rows.retain((name, _) => name != "")
  rows
}

// Takes out other plugins' requests that name her items.
pub fn unnamed(take scene: Scene) -> Scene {
  for edit other in scene.others {
    for edit item in other.items { item.place.retain(one => not one.anchor.starts_with("me.")) }
  }

  scene
}

// Whether the other plugins' rows are where they'd be without her. Her requests can push them.
pub fn leaves_others_alone(scene: Scene) -> Bool {
  with_her = outline(scene.merged())
  outline(layout.merge(scene.editor, scene.others)).all((name, rows) => {
    with_her[name].filter(id => not id.starts_with("me.")) == rows
  })
}

pub fn is_within(id: Str, outer: Str, rows: Outline) -> Bool {
  id == outer or rows.get(outer) is some(inside) and inside.any(row => is_within(id, row, rows))
}

// Returns the rows that a drag or a deletion of this item didn't touch, and that are now in another
// menu, or on the other side of another such row.
pub fn moved_rows(id: Str, setup: Scene, mine: Plugin) -> List<Text> {
  (had, has) = (outline(setup.merged()), outline(setup.merged_with(mine)))
  had.keys().flat_map(name => {
    untouched = had[name].filter(row => not is_within(row, id, had))
    now = (has.get(name) else []).filter(row => untouched.has(row))
    stayed = untouched.filter(row => now.has(row))
    untouched.filter(row => {
      (some(was_at), some(at)) = (stayed.find(row), now.find(row)) else return true
      stayed[..was_at].sorted() != now[..at].sorted()
    })
  })
}

// Drags an item to just above a row, while some plugins are off.
pub fn dragged(all_on: Scene, off: [Text], id: Text, above: Text) -> Scene {
  scene = switched_off(off, all_on)
  drop = Drop { id, menu: menu_with(above, outline(scene.merged())), before: above }
  placed = placing.place(scene, drop)
  expect placed.is_exact
  Scene { ..all_on, mine: placed.mine }
}

// Returns a menu's rows while some plugins are off, without their plugins' ids.
pub fn rows_of(menu: Str, off: [Text], all_on: Scene) -> Text {
  outline(switched_off(off, all_on).merged())[menu].map(id => id.cut('.').1 else id).join(" ")
}
