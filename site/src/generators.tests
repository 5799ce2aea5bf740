// Plugins for tests, generated from a seed or from a test's parameters.
import random
import ./plugin { Item, Kind, Plugin, Relation, Request }
import ./scenes { Scene }
import ./worlds { command, menu, plugins_of, scene_of }

// With so few ids, generated requests often meet and contradict each other.
const added_ids: List<Text> = ["a.menu", "b.menu", "a.one", "a.two", "b.one", "c.one", "c.two"]

const menu_ids: List<Text> = [
  "editor.file", "editor.file", "editor.file", "a.menu", "b.menu", "editor.save", "gone.menu",
]

const anchor_ids = added_ids + ["editor.open", "editor.save", "editor.quit", "gone.one"]

pub data Wishes { menus: List<u8>, neighbors: List<(Bool, u8)> }

pub fn generated(wishes: [Wishes; 7]) -> List<Plugin> {
  plugins_of(List.filled_by(7, index => {
    inside = wishes[index].menus.first_items(3).map(pick => {
      Request { relation: :inside, anchor: menu_ids[pick % menu_ids.size] }
    })

    beside = wishes[index].neighbors.first_items(3).map(((is_after, pick)) => {
      relation: Relation = if is_after { :after } else { :before }
      Request { relation, anchor: anchor_ids[pick % anchor_ids.size] }
    })

    kind: Kind = if added_ids[index].ends_with(".menu") { :menu } else { :command }
    Item { ..command(added_ids[index]), kind, place: inside + beside }
  }))
}

// In a tangle the author, "me", has submenus and requests, and plugins on both sides of hers in the
// order of ids can name her items. A request may be made twice, as it can in a pasted manifest.
const tangled_ids: List<Text> = [
  "me.menu", "me.submenu", "me.one", "me.two", "me.three", "a.menu", "a.one", "a.two", "b.one",
  "zed.menu", "zed.one",
]

const tangled_menus: List<Text> = [
  "editor.file", "editor.file", "editor.file", "me.menu", "editor.file", "zed.menu", "a.menu",
  "me.submenu", "editor.tools", "editor.save", "gone.menu",
]

const tangled_anchors = tangled_ids + ["editor.open", "editor.save", "editor.quit", "gone.one"]
const tangled_letters: List<Char?> = [none, 'S', 'X', 'Y']

// Generated numbers are mostly small, so they only seed the choices, which are then even.
pub fn tangle(seed: u64) -> Scene { tangle_among(tangled_menus, seed) }

// A nest is a tangle in which most choices of menu are other plugins' submenus.
pub fn nest(seed: u64) -> Scene {
  tangle_among(
    tangled_menus + ["a.menu", "zed.menu"].flat_map(id => List.filled(6, Text(id))),
    seed,
  )
}

// Misspells about one anchor in six, whoever makes the request.
pub fn with_typos(take scene: Scene, seed: u64) -> Scene {
  var generator = random.stream(seed, 2)
  misspell(edit scene.mine, edit generator)
  for edit other in scene.on { misspell(edit other, edit generator) }
  scene
}

fn misspell(edit one: Plugin, edit generator: random.Rng) {
  for edit item in one.items {
    for edit request in item.place {
      if generator.below(6) == 0 { request.anchor += "x" }
    }
  }
}

fn tangle_among(menus: [Text], seed: u64) -> Scene {
  var generator = random.new(seed)
  var items = List<Item>()
  for id in tangled_ids {
    var item = if id.ends_with("menu") { menu(id) } else { command(id) }
    item.letter = pick(edit generator, tangled_letters)
    item.label = "{id} (SXY)"  // A manifest's letter has to be in its label.
    for _ in 0..pick(edit generator, [0, 1, 1, 1, 2, 3]) {
      item.place.push(Request { relation: :inside, anchor: pick(edit generator, menus) })
    }

    for _ in 0..generator.below(4) {
      relation = pick(edit generator, [Relation.after, :before])
      item.place.push(Request { relation, anchor: pick(edit generator, tangled_anchors) })
    }

    generator.shuffle(edit item.place)
    items.push(item)
  }

  scene_of(items)
}

// A crowd is like a tangle, but all of it is in the File menu, where every request has its anchor.
pub fn crowd(seed: u64) -> Scene {
  var generator = random.new(seed)
  ids = tangled_ids.filter(id => not id.ends_with("menu"))
  anchors = ids + ["editor.open", "editor.save", "editor.quit"].flat_map(id => [id, id])
  scene_of(ids.map(id => {
    var item = command(id, "inside editor.file")
    for _ in 0..pick(edit generator, [0, 1, 1, 1, 2, 2]) {
      relation = pick(edit generator, [Relation.after, :before])
      item.place.push(Request { relation, anchor: pick(edit generator, anchors) })
    }

    item
  }))
}

pub fn pick<T: Copy>(edit generator: random.Rng, choices: [T]) -> T {
  choices[generator.below(choices.size)]
}

// Takes out other plugins' requests that name her items.
pub fn unnamed(take scene: Scene) -> Scene {
  for edit other in scene.on {
    for edit item in other.items { item.place.retain(one => not one.anchor.starts_with("me.")) }
  }

  scene
}
