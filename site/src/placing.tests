import random
import ./drags { Target, any_drop_in, dragged, drops_in }
import ./generators { Wishes, crowd, generated, nest, pick, tangle, unnamed }
import ./layout
import ./models { Outline, in_menus, is_within, leaves_others_alone, menu_with, outline }
import ./placing/drops { Refusal }
import ./plugin { Item, Plugin }
import ./reminders
import ./setups
import ./survey
import ./worlds {
  command, editor, menu, plugin_of, plugins_of, sample_scene, scene_of, survey_of, switched_off,
  written,
}

// Returns the requests of each of her items, once me.x has been dragged.
fn requests_after(items: [Item], to: Target) -> List<Text> {
  dragged(scene_of(items), "me.x", to).mine.items.map(item => written(item.place))
}

const two_below_open: List<Item> = [
  command("me.x"),
  command("a.x", "inside editor.file, after editor.open"),
  command("b.x", "inside editor.file, after editor.open"),
]

test "the editor's item is the anchor, even if a plugin's is the row above" {
  expect requests_after(two_below_open, :above("editor.quit"))
    == ["inside editor.file, after editor.save"]
  expect requests_after(two_below_open, :above("editor.save"))
    == ["inside editor.file, before editor.save"]
  expect requests_after(two_below_open, :end_of("editor.tools")) == ["inside editor.tools"]
}

test "a plugin's item is named only to settle a tie, and after the editor's" {
  expect requests_after(two_below_open, :above("b.x"))
    == ["inside editor.file, after editor.open, before b.x"]
}

test "a plugin's item isn't named in a submenu that has no other, if the drop lands without it" {
  items = [
    command("me.x"),
    menu("me.prose", "inside editor.tools"),
    command("zen.dim", "inside me.prose"),
  ]
  expect requests_after(items, :above("zen.dim"))[0] == "inside me.prose"
}

test "in another plugin's submenu, an item also asks for that submenu's place" {
  items = [
    command("me.x"),
    menu("a.menu", "inside editor.file, after editor.save"),
    command("a.x", "inside a.menu"),
  ]
  expect requests_after(items, :end_of("a.menu"))
    == ["inside a.menu, inside editor.file, after a.x, after editor.save"]
}

test "her item that hangs from a plugin's isn't a steady anchor" {
  items = two_below_open + [command("me.y", "inside editor.file, after b.x")]
  expect requests_after(items, :above("me.y"))[0]
    == "inside editor.file, before editor.save, before me.y"
}

test "her item that's only here while a plugin is off isn't a steady anchor" {
  items = [
    command("me.x"),
    command("me.y", "inside off.menu, inside editor.file, after editor.quit"),
  ]
  expect requests_after(items, :end_of("editor.file"))[0]
    == "inside editor.file, after editor.quit, after me.y"
}

test "her item that another plugin carries about isn't a steady anchor" {
  scene = sample_scene()

  // That's just below Curl Quotes, which goes up above Find when Linter is off.
  mine = place(scene, Drop { id: "wordsmith.count", menu: "editor.edit", before: none }).mine
  alone = Scene { ..scene, on: [], mine }.merged()
  expect survey.landing(alone.find("wordsmith.count") else panic("it's lost"), alone)
    == "Edit, below “Replace…”"
}

test "her items that hung from the dragged one stay where they were" {
  items = [
    command("me.x", "inside editor.file, after editor.open"),
    command("me.y", "inside editor.file, after me.x, before off.x"),
    command("me.z", "inside editor.file, after me.y"),
  ]
  expect requests_after(items, :end_of("editor.tools")) == [
    "inside editor.tools",
    "inside editor.file, after editor.open, before off.x",
    "inside editor.file, after me.y",
  ]
}

test "her item stays where it was when the one that settled a tie above it leaves" {
  items = [
    command("a.x", "inside editor.file, after editor.open"),
    command("me.y", "inside editor.file, after editor.open"),
    command("me.x", "inside editor.file, after editor.open, before a.x"),
  ]
  expect requests_after(items, :end_of("editor.tools"))
    == ["inside editor.file, after editor.open", "inside editor.tools"]
}

test "her item stays where it was when the one that held it there leaves" {
  items = [
    command("me.y", "inside editor.file"),
    command("me.x", "inside editor.file, after me.y, before editor.save"),
  ]
  expect requests_after(items, :end_of("editor.tools"))
    == ["inside editor.file, after editor.open", "inside editor.tools"]
}

test "her items keep their order in the submenu of a plugin that's off" {
  items = [
    command("me.x", "inside off.menu"),
    command("me.y", "inside off.menu, after me.x, after me.z"),
    command("me.z", "inside off.menu, after me.x"),
  ]
  expect requests_after(items, :end_of("editor.tools"))
    == ["inside editor.tools", "inside off.menu, after me.z", "inside off.menu"]
}

test "a plugin's item isn't named just because another follows the drop" {
  scene = scene_of([
    command("me.x", "inside editor.tools"),
    command("a.tail", "inside editor.file, after me.x"),
    command("z.x", "inside editor.file, before editor.save"),
  ])
  placed = place(scene, Drop { id: "me.x", menu: "editor.file", before: "z.x" })
  expect placed.mine.items[0].place == worlds.place("inside editor.file, after editor.open")
  expect not placed.is_exact
}

test "a drop in the fallback group clears an item's requests" {
  expect requests_after([command("me.x", "inside editor.file, after editor.open")], :fallback)
    == [""]
}

test "some drops are refused" {
  scene = scene_of([menu("me.x"), menu("me.y", "inside me.x"), command("a.x")])
  expect place(scene, Drop { id: "me.x", menu: "me.y", before: none }) fails Refusal.into_itself
  expect place(scene, Drop { id: "me.x", menu: none, before: "a.x" }) fails Refusal.within_fallback
  expect place(scene, Drop { id: "a.x", menu: "me.x", before: none }) fails Refusal.not_mine
}

test "a drop isn't exact if another plugin's submenu leaves the fallback group for hers" {
  scene = scene_of([menu("me.m", "inside zed.m"), menu("zed.m", "inside me.m")])
  expect scene.merged().ids_in(:fallback) == ["zed.m"]

  placed = place(scene, Drop { id: "me.m", menu: "editor.tools", before: none })
  rebuilt = Scene { ..scene, mine: placed.mine }.merged()
  expect rebuilt.ids_in(worlds.home(rebuilt, "me.m")) == ["zed.m"]
  expect not placed.is_exact
}

test "her submenu stays put when the drag opens the loop that kept it out of another" {
  items = [menu("me.x", "inside me.y"), menu("me.y", "inside me.x, inside editor.file")]
  expect requests_after(items, :end_of("editor.tools"))
    == ["inside editor.tools", "inside editor.file"]
}

test "a drag keeps her refused request if its loop doesn't go through the dragged item" {
  items = [menu("me.x"), menu("me.y", "inside me.y, inside editor.file")]
  expect requests_after(items, :end_of("editor.tools"))[1] == "inside me.y, inside editor.file"
}

test "a drag keeps her refused request for a place, even if its loop went through the item" {
  items = [
    command("me.x", "inside editor.file, after editor.quit, before me.y"),
    command("me.y", "inside editor.file, before editor.open"),
    // These close a longer loop, so the request is still refused afterward.
    command("a.x", "inside editor.file, after editor.quit"),
    command("a.y", "inside editor.file, after a.x, before me.y"),
  ]
  expect requests_after(items, :end_of("editor.tools"))[1]
    == "inside editor.file, before editor.open"
}

test "when a drop can't be made exact, her items that don't hang from it aren't rewritten" {
  scene = scene_of([
    command("me.x", "inside editor.file, after editor.open"),
    command("me.y", "inside editor.file"),
    command("z.tail", "inside editor.file, after me.x"),
  ])
  placed = place(scene, Drop { id: "me.x", menu: "editor.file", before: "editor.quit" })
  expect not placed.is_exact and placed.mine.items[1] == scene.mine.items[1]
}

// Checks a drop against the plain thing: take the row out of its list, and put it in the other.
fn expect_lands(scene: Scene, id: Str, into: Size, position: Int) {
  shown = scene.merged()
  var expected = shown.ids_in(:menu(into)).filter(other => other != id)
  placed = place(scene, Drop { id, menu: shown.items[into].id, before: expected.get(position) })
  expected.insert(position, id)

  rebuilt = Scene { ..scene, mine: placed.mine }.merged()
  expect rebuilt.ids_in(:menu(into)) == expected
  for index, item in shown.items {
    if index == into or item.kind != :menu { continue }
    expect rebuilt.ids_in(:menu(index)) == shown.ids_in(:menu(index)).filter(other => other != id)
  }

  expect placed.is_exact
}

test "each sample command lands in each gap of the sample menus" {
  set_time_limit(120s)
  scene = sample_scene()
  shown = scene.merged()
  for item in scene.mine.items {
    for into, target in shown.items {
      if target.kind != :menu { continue }
      gaps = shown.ids_in(:menu(into)).count(id => id != item.id) + 1
      for position in 0..gaps { expect_lands(scene, item.id, into, position) }
    }
  }
}

test "a drop by an author who's heard first leaves other plugins' rows in their order" {
  others = plugins_of([
    command("a.x", "inside editor.file, before a.y"),
    command("a.y", "inside editor.file, after b.x, before c.x"),
    command("b.x", "inside editor.file"),
    command("c.x", "inside editor.file, before editor.quit"),
  ])
  scene = Scene { editor: editor(), on: others, mine: worlds.plugin_of([command("0.x")]) }
  for position in 0..=7 { expect_lands(scene, "0.x", 0, position) }
}

test "one drag after another lands, whatever other plugins ask" (
  wishes: [Wishes; 7],
  is_heard_first: Bool,
  drags: List<(u8, u8, u8)>,
) {
  author = if is_heard_first { "0" } else { "me" }
  mine = worlds.plugin_of(["x", "y", "z"].map(name => command("{author}.{name}")))
  var scene = Scene { editor: editor(), on: generated(wishes), mine }
  for (which, where_to, gap) in drags.first_items(8) {
    shown = scene.merged()
    id = mine.items[which % 3].id
    into = ["editor.file", "editor.file", "a.menu", "b.menu"][where_to % 4]
    rows = shown.ids_in(worlds.home(shown, into)).filter(other => other != id)
    position = gap % (rows.size + 1)
    expect_lands(scene, id, shown.find(into) else panic("no menu"), position)
    scene.mine = place(scene, Drop { id, menu: into, before: rows.get(position) }).mine
  }
}

// Picks one of her items and a gap that it may go in. Some drops are in the fallback group.
fn any_drop(edit generator: random.Rng, scene: Scene) -> Drop {
  id = pick(edit generator, scene.mine.items).id
  any_drop_of(id, edit generator, scene)
}

fn any_drop_of(id: Text, edit generator: random.Rng, scene: Scene) -> Drop {
  rows = outline(scene.merged())
  if generator.below(8) == 0 and not rows[""].has(id) {
    return Drop { id, menu: none, before: none }
  }

  open = rows.keys().filter(name => name != "" and not is_within(name, id, rows))
  into = pick(edit generator, ["editor.file"] + open)
  any_drop_in(into, id, scene, edit generator)
}

// The plain thing again. In the fallback group any position will do, so it's taken from `rebuilt`.
fn moved(take rows: Outline, drop: Drop, rebuilt: Outline) -> Outline {
  for name in rows.keys() { rows[name].retain(other => other != drop.id) }

  edit target = rows[drop.menu else ""]
  position = if drop.menu is none {
    min(rebuilt[""].find(drop.id) else 0, target.size)
  } else {
    target.find_where(row => drop.before == row) else target.size
  }

  target.insert(position, drop.id)
  rows
}

fn without_requests(mine: Plugin) -> Plugin {
  Plugin { ..mine, items: mine.items.map(item => Item { ..item, place: [] }) }
}

test "in any tangle, she's warned just when the menus differ from her drop" (seed: u64) {
  var scene = tangle(seed), generator = random.stream(seed, 1)
  for _ in 0..12 {
    drop = any_drop(edit generator, scene)
    placed = place(scene, drop)
    rebuilt = outline(Scene { ..scene, mine: placed.mine }.merged())
    expect placed.is_exact == (rebuilt == moved(outline(scene.merged()), drop, rebuilt))

    // Whatever else moves, her item is in the menu that she chose, and only requests have changed.
    expect rebuilt[drop.menu else ""].has(drop.id)
    expect without_requests(placed.mine) == without_requests(scene.mine)
    scene.mine = placed.mine
  }
}

// A drop that moved other rows every time, and said so, would pass the test above.
test "a drop moves nothing else in the menus, unless other plugins' rows depend on her" (
  seed: u64,
) {
  var scene = unnamed(tangle(seed)), generator = random.stream(seed, 1)
  for _ in 0..12 {
    drop = any_drop(edit generator, scene)
    next = Scene { ..scene, mine: place(scene, drop).mine }
    if leaves_others_alone(scene) {
      rebuilt = outline(next.merged())
      expect in_menus(rebuilt) == in_menus(moved(outline(scene.merged()), drop, rebuilt))
    }

    scene = next
  }
}

// Whether naming just the editor's row above her drop, or the one below, would have done as well.
// The requests for her items' order come afterward, so they can't be counted on.
fn needs_only_the_editor(drop: Drop, start: Scene) -> Bool {
  scene = Scene { ..start, mine: landing.land(start, drop).mine }
  (id, rows) = (drop.id, outline(scene.merged()))
  wanted = moved(outline(start.merged()), drop, rows)["editor.file"]
  marks = wanted.filter(row => row == id or row.starts_with("editor."))
  at = marks.find(id) else panic("it was dropped there")
  [("after", at - 1), ("before", at + 1)].any(((word, position)) => {
    anchor = marks.get(position) else return false
    var plain = copy scene
    plain.mine.item(id).place = worlds.place("inside editor.file, {word} {anchor}")
    outline(plain.merged()) == rows
  })
}

test "a drop that the editor's rows could hold lands among the same ones in every setup" (
  seed: u64,
) {
  start = unnamed(crowd(seed))
  for drop in start.mine.items.flat_map(item => drops_in("editor.file", item.id, start)) {
    scene = Scene { ..start, mine: place(start, drop).mine }
    if not needs_only_the_editor(drop, start) { continue }
    landed = survey_of(Scene { ..start, mine: landing.land(start, drop).mine })
    expect landed.fates[drop.id].landings.size == 1

    // It may have to go along with one of her items that wanders, to keep their order.
    if landed.troubles.any(one => one.report.topic == :swap and one.report.is_about(drop.id)) {
      continue
    }

    expect survey_of(scene).fates[drop.id].landings.size == 1
  }
}

test "a drop names no other plugin's item where the editor's would do, exact or not" (seed: u64) {
  start = crowd(seed)
  for drop in start.mine.items.flat_map(item => drops_in("editor.file", item.id, start)) {
    scene = Scene { ..start, mine: place(start, drop).mine }
    if not needs_only_the_editor(drop, start) { continue }
    expect scene.mine.item(drop.id).place.all(one => plugin.owner_of(one.anchor) is "editor" | "me")
  }
}

test "in any menu, a drop needs each plugin's row that it names, if naming that is a problem" (
  seed: u64,
) {
  set_time_limit(120s)
  var all_on = each(tangle(seed), nest(seed)), generator = random.stream(seed, 1)
  for _ in 0..6 {
    start =
      switched_off(["a", "zed"].map(id => Text(id)).filter(_ => generator.below(4) == 0), all_on)
    drop = any_drop(edit generator, start)
    scene = Scene { ..start, mine: place(start, drop).mine }
    (rows, troubles) = (outline(scene.merged()), survey_of(scene).troubles)
    for item in scene.mine.items {
      for request in item.place {
        if request.relation == :inside or plugin.owner_of(request.anchor) is "editor" | "me" {
          continue
        }

        is_beside_drop = item.id == drop.id and rows[drop.menu else ""].has(request.anchor)
        is_named = is_beside_drop or not start.mine.item(item.id).place.has(request)
        is_problem =
          troubles.any(one => one.report.request == request and one.report.parties[0] == item.id)
        var plain = copy scene
        plain.mine.item(item.id).place = item.place.filter(other => other != request)
        expect not (is_named and is_problem) or outline(plain.merged()) != rows
      }
    }

    all_on.mine = scene.mine
  }
}

// Her other items' requests may be rewritten to hold their order in a menu that's on show.
test "a drop keeps every request for a place that isn't about a menu on show" (seed: u64) {
  var scene = tangle(seed), generator = random.stream(seed, 1)
  for _ in 0..12 {
    drop = any_drop(edit generator, scene)
    next = Scene { ..scene, mine: place(scene, drop).mine }
    shown = in_menus(outline(scene.merged()))
    for item in scene.mine.items {
      for request in item.place {
        pair = [item.id, request.anchor]
        is_on_show = shown.any((_, rows) => pair.all(id => rows.has(id)))
        if request.relation == :inside or is_on_show or pair.has(drop.id) { continue }
        expect next.mine.item(item.id).place.has(request)
      }
    }

    scene = next
  }
}

test "an item is still in a plugin's submenu after any drags while that plugin was off" (
  seed: u64,
) {
  var generator = random.stream(seed, 1)
  start = nest(seed)
  already_off = start.on.map(one => one.id).filter(_ => generator.below(4) == 0)
  for item in start.mine.items {
    submenu = menu_with(item.id, outline(switched_off(already_off, start).merged()))
    owner = Text(plugin.owner_of(submenu))
    if owner is "" | "editor" | "me" { continue }
    var scene = switched_off(already_off + [owner], start)
    for _ in 0..4 {
      scene.mine = place(scene, any_drop_of(item.id, edit generator, scene)).mine
      on_again = switched_off(already_off, Scene { ..start, mine: scene.mine })
      expect menu_with(item.id, outline(on_again.merged())) == submenu
      told = reminders.kept_homes(item.id, scene)
      expect told.count(text => text.starts_with("With {owner.upper_ascii()} on")) == 1
    }
  }
}

test "a drop's requests for a place are no problem while the item is in a submenu that it kept" (
  seed: u64,
) {
  var generator = random.stream(seed, 1)
  start = nest(seed)
  for item in start.mine.items {
    scene = switched_off(["a"], start)
    drop = any_drop_of(item.id, edit generator, scene)
    mine = place(scene, drop).mine

    // A second home is kept behind the drop's menu, and A's has no row of its own to be an anchor.
    choices = mine.item(item.id).for_menus().map(one => one.anchor)
    if drop.menu == "zed.menu"
        and choices.first_where(one => one is "zed.menu" | "a.menu") == "zed.menu" {
      continue
    }

    for trouble in survey_of(Scene { ..start, mine }).troubles {
      request = trouble.report.request else continue
      if not trouble.report.is_about(item.id) or trouble.report.topic == :contradiction { continue }
      if request.relation == :inside or request.anchor.starts_with("a.") { continue }
      for setup in trouble.setups {
        menus = layout.merge(start.editor, setups.switched_on(setup, start.on) + [mine])
        expect menu_with(item.id, outline(menus)) != "a.menu"
      }
    }
  }
}

test "deleting a submenu frees what was in it, and leaves its neighbor in place" {
  mine = plugin_of([
    menu("me.menu", "inside editor.file, after editor.open"),
    command("me.child", "inside me.menu"),
    command("me.next", "inside editor.file, after me.menu"),
  ])
  expect delete("me.menu", Scene { editor: editor(), on: [], mine }).mine.items
    == [command("me.child"), command("me.next", "inside editor.file, after editor.open")]
}

test "deleting an item moves only what was inside it" (seed: u64) { delete_each(seed) }

// In both of these tangles, deleting me.one rewrites others of hers to hold them on screen. That
// contradicts an older request of me.submenu's where a plugin is off: Zed in the first, and A in
// the second. Rows once moved on screen to end the contradiction.
test "a deletion moves no row on screen, even if holding one is contradicted in another setup" {
  delete_each(each<u64>(14525443108716631667, 12513847839562264635))
}

fn delete_each(seed: u64) {
  scene = unnamed(tangle(seed))
  if not leaves_others_alone(scene) { return }
  shown = outline(scene.merged())
  for item in scene.mine.items {
    mine = delete(item.id, scene).mine
    expect mine.items.map(one => one.id)
      == scene.mine.items.map(one => one.id).filter(id => id != item.id)
    expect not mine.items.any(one => one.place.any(request => request.anchor == item.id))

    freed = shown.get(item.id) else []
    for name, rows in in_menus(outline(Scene { ..scene, mine }.merged())) {
      stayed = shown[name].filter(id => id != item.id)

      // An item that moves on to its next choice of menu wakes the spare requests that it has
      // there, and those that name it, which may reorder that menu.
      if rows.any(id => freed.has(id)) {
        expect rows.filter(id => not freed.has(id)).sorted() == stayed.sorted()
      } else {
        expect rows == stayed
      }
    }
  }
}

test "in any tangle, she's warned just when a deletion moves a row that wasn't inside it" (
  seed: u64,
) {
  scene = tangle(seed)
  shown = outline(scene.merged())
  for item in scene.mine.items {
    left = delete(item.id, scene)
    expected_to_go = (shown.get(item.id) else []) + [item.id]
    rebuilt = outline(Scene { ..scene, mine: left.mine }.merged())
    expect left.is_exact == rebuilt.all((name, rows) => {
      rows.filter(id => not expected_to_go.has(id))
        == shown[name].filter(id => not expected_to_go.has(id))
    })
  }
}
