import ./samples
import ./worlds { Wishes, command, editor, generated, menu, plugins_of }

// The author's plugin is "me".
fn scene_of(items: [Item]) -> Scene {
  plugins = plugins_of(items)
  mine = plugins.first_where(one => one.id == "me") else panic("she has no items")
  Scene { editor: editor(), others: plugins.filter(one => one.id != "me"), mine }
}

// Drops me.x, and returns the requests of each of the author's items.
fn dropped(items: [Item], into: Text?, before: Text?) -> List<Text> {
  placed = place(scene_of(items), Drop { id: "me.x", menu: into, before })
  expect placed.is_exact
  placed.mine.items.map(item => item.place.map(request => request.text()).join(", "))
}

const crowd: List<Item> = [
  command("me.x"),
  command("a.x", "inside editor.file, after editor.open"),
  command("b.x", "inside editor.file, after editor.open"),
]

test "the editor's item is the anchor, even if a plugin's is the row above" {
  expect dropped(crowd, "editor.file", "editor.quit") == ["inside editor.file, after editor.save"]
  expect dropped(crowd, "editor.file", "editor.save") == ["inside editor.file, before editor.save"]
  expect dropped(crowd, "editor.tools", none) == ["inside editor.tools"]
}

test "a plugin's item is named only to settle a tie, and after the editor's" {
  expect dropped(crowd, "editor.file", "b.x")
    == ["inside editor.file, after editor.open, before b.x"]
}

test "in another plugin's submenu, an item also asks for that submenu's place" {
  items = [
    command("me.x"),
    menu("a.menu", "inside editor.file, after editor.save"),
    command("a.x", "inside a.menu"),
  ]
  expect dropped(items, "a.menu", none)
    == ["inside a.menu, inside editor.file, after a.x, after editor.save"]
}

test "her item that hangs from a plugin's isn't a steady anchor" {
  items = crowd + [command("me.y", "inside editor.file, after b.x")]
  expect dropped(items, "editor.file", "me.y")[0]
    == "inside editor.file, before editor.save, before me.y"
}

test "her item that's only here while a plugin is off isn't a steady anchor" {
  items = [
    command("me.x"),
    command("me.y", "inside off.menu, inside editor.file, after editor.quit"),
  ]
  expect dropped(items, "editor.file", none)[0]
    == "inside editor.file, after editor.quit, after me.y"
}

test "her items that hung from the dragged one stay where they were" {
  items = [
    command("me.x", "inside editor.file, after editor.open"),
    command("me.y", "inside editor.file, after me.x, before off.x"),
    command("me.z", "inside editor.file, after me.y"),
  ]
  expect dropped(items, "editor.tools", none) == [
    "inside editor.tools",
    "inside editor.file, after editor.open, before off.x",
    "inside editor.file, after me.y",
  ]
}

test "her item stays where it was when the one that kept a row below it leaves" {
  items = [
    command("a.x", "inside editor.file, after editor.open"),
    command("me.y", "inside editor.file, after editor.open"),
    command("me.x", "inside editor.file, after editor.open, before a.x"),
  ]
  expect dropped(items, "editor.tools", none)
    == ["inside editor.file, after editor.open, before a.x", "inside editor.tools"]
}

test "a drop in the fallback group clears an item's requests" {
  expect dropped([command("me.x", "inside editor.file, after editor.open")], none, none) == [""]
}

test "some drops are refused" {
  scene = scene_of([menu("me.x"), menu("me.y", "inside me.x"), command("a.x")])
  expect place(scene, Drop { id: "me.x", menu: "me.y", before: none }) fails Refusal.into_itself
  expect place(scene, Drop { id: "me.x", menu: none, before: "a.x" }) fails Refusal.within_fallback
  expect place(scene, Drop { id: "a.x", menu: "me.x", before: none }) fails Refusal.not_mine
}

test "a drop isn't exact if another plugin's submenu leaves the fallback group for hers" {
  scene = scene_of([menu("me.m", "inside zed.m"), menu("zed.m", "inside me.m")])
  expect scene.merged().ids_in(:fallback) == ["zed.m"]

  placed = place(scene, Drop { id: "me.m", menu: "editor.tools", before: none })
  rebuilt = Scene { ..scene, mine: placed.mine }.merged()
  expect rebuilt.ids_in(worlds.home(rebuilt, "me.m")) == ["zed.m"]
  expect not placed.is_exact
}

// Checks a drop against the plain thing: take the row out of its list, and put it in the other.
fn expect_lands(scene: Scene, id: Str, into: Size, position: Int) {
  shown = scene.merged()
  var expected = shown.ids_in(:menu(into)).filter(other => other != id)
  placed = place(scene, Drop { id, menu: shown.items[into].id, before: expected.get(position) })
  expected.insert(position, id)

  rebuilt = Scene { ..scene, mine: placed.mine }.merged()
  expect rebuilt.ids_in(:menu(into)) == expected
  for index, item in shown.items {
    if index == into or item.kind != :menu { continue }
    expect rebuilt.ids_in(:menu(index)) == shown.ids_in(:menu(index)).filter(other => other != id)
  }

  expect placed.is_exact
}

test "each sample command lands in each gap of the sample menus" {
  set_time_limit(120s)
  scene = Scene { editor: samples.editor, others: samples.others, mine: samples.wordsmith }
  shown = scene.merged()
  for item in scene.mine.items {
    for into, target in shown.items {
      if target.kind != :menu { continue }
      gaps = shown.ids_in(:menu(into)).count(id => id != item.id) + 1
      for position in 0..gaps { expect_lands(scene, item.id, into, position) }
    }
  }
}

test "a drop by an author who's heard first leaves other plugins' rows in their order" {
  others = plugins_of([
    command("a.x", "inside editor.file, before a.y"),
    command("a.y", "inside editor.file, after b.x, before c.x"),
    command("b.x", "inside editor.file"),
    command("c.x", "inside editor.file, before editor.quit"),
  ])
  scene = Scene { editor: editor(), others, mine: worlds.plugin_of([command("0.x")]) }
  for position in 0..=7 { expect_lands(scene, "0.x", 0, position) }
}

test "one drag after another lands, whatever other plugins ask" (
  wishes: [Wishes; 7],
  is_heard_first: Bool,
  drags: List<(u8, u8, u8)>,
) {
  author = if is_heard_first { "0" } else { "me" }
  mine = worlds.plugin_of(["x", "y", "z"].map(name => command("{author}.{name}")))
  var scene = Scene { editor: editor(), others: generated(wishes), mine }
  for (which, where_to, gap) in drags.first_items(8) {
    shown = scene.merged()
    id = mine.items[which % 3].id
    into = ["editor.file", "editor.file", "a.menu", "b.menu"][where_to % 4]
    rows = shown.ids_in(worlds.home(shown, into)).filter(other => other != id)
    position = gap % (rows.size + 1)
    expect_lands(scene, id, shown.find(into) else panic("no menu"), position)
    scene.mine = place(scene, Drop { id, menu: into, before: rows.get(position) }).mine
  }
}
