import random
import ../drags { any_drop_in, dragged, drops_in, rows_of }
import ../generators { crowd, nest, pick, tangle }
import ../models { Outline, every_setup, menu_with, outline }
import ../placing
import ../reminders
import ../worlds {
  asked_by, beside_samples, command, is_green, large_plugins, survey_of, switched_off,
}
import ./aims { Aims }
import ./change { Change }
import ./landing
import ../scenes { Scene }

fn with_commands(names: [Str]) -> Scene { beside_samples(names.map(name => command("me.{name}"))) }

// Returns each order that her items have in a menu in some setup, such as "cba".
fn orders_in(menu: Str, scene: Scene) -> List<Text> {
  Set.of(every_setup(scene).map(tried => {
    (outline(tried.merged()).get(menu) else [])
      .filter_map(id => id.strip_prefix("me.")?.text())
      .join("")
  }))
    .keys()
    .filter(order => not order.is_empty())
}

fn three_in_view() -> Scene {
  var scene = with_commands(["a", "b", "c"])
  scene = dragged(scene, "me.a", :above("markdown.preview"))
  scene = dragged(scene, "me.b", :above("lint.problems"))
  scene = dragged(scene, "me.c", :above("git.changes"))
  scene
}

test "drops among other plugins' rows keep their order in every setup" {
  scene = three_in_view()
  expect orders_in("editor.view", scene) == ["cba"] and is_green(scene)
  expect asked_by("me.c", scene)
    == "inside editor.view, after editor.sidebar, before git.changes, before me.b"
}

test "a drop doesn't name her item that the editor's rows keep apart from it" {
  var scene = with_commands(["a", "b"])
  scene = dragged(scene, "me.a", :above("editor.sidebar"))
  scene = dragged(scene, "me.b", :above("git.changes"))
  expect not asked_by("me.a", scene).contains("me.") and not asked_by("me.b", scene).contains("me.")
}

test "an item that wanders is named only if it could cross the drop" {
  var scene =
    beside_samples([command("me.a", "inside editor.edit, after snippets.insert"), command("me.b")])
  scene = dragged(scene, "me.b", :above("editor.paste"))
  expect asked_by("me.b", scene) == "inside editor.edit, after editor.copy"
  scene = dragged(scene, "me.b", :above("editor.replace"))
  expect orders_in("editor.edit", scene) == ["ab"]

  // It's the one that wanders that gives way.
  expect survey_of(scene).fates["me.b"].landings.size == 1
}

test "items in another plugin's submenu keep their order where they fall back to" {
  var scene = with_commands(["a", "b"])
  scene = dragged(scene, "me.a", :above("git.push"))
  scene = dragged(scene, "me.b", :above("git.commit"))
  expect orders_in("git.menu", scene) == ["ba"] and orders_in("editor.tools", scene) == ["ba"]
  expect is_green(scene)
}

test "a drop still lands when her own requests rule out its order, and the swap is reported" {
  var scene = beside_samples([
    command("me.a", "inside editor.edit, after lint.fix, before editor.find"),
    command("me.b"),
  ])
  scene = dragged(scene, "me.b", :above("format.document"))
  expect asked_by("me.b", scene)
    == "inside editor.edit, after editor.replace, before format.document"
  expect survey_of(scene).troubles.count(trouble => trouble.report.topic == :swap) == 1
}

test "those left behind keep their order when the one between them goes" {
  var scene = three_in_view()
  if each(true, false) {
    scene.mine = placing.delete("me.b", scene).mine
  } else {
    scene = dragged(scene, "me.b", :end_of("editor.file"))
  }

  expect orders_in("editor.view", scene) == ["ca"] and is_green(scene)
}

test "an item that loses its only anchor that's always there gets another" {
  var scene = with_commands(["a", "b"])
  scene = dragged(scene, "me.a", :above("editor.line-above-full-screen"))
  scene = dragged(scene, "me.b", :above("markdown.preview"))
  scene = dragged(scene, "me.a", :above("editor.zoom-in"))
  expect is_green(scene)

  scene = dragged(scene, "me.b", :end_of("editor.view"))
  expect asked_by("me.a", scene) == "inside editor.view, before editor.zoom-in"
  expect asked_by("me.b", scene) == "inside editor.view, after editor.full-screen"
}

test "an item in a plugin's submenu gets another anchor where it falls back to" {
  var scene = with_commands(["a", "b"])
  scene = dragged(scene, "me.a", :above("git.menu"))
  scene = dragged(scene, "me.b", :above("git.push"))
  expect asked_by("me.b", scene).ends_with("after me.a")
  scene.mine = placing.delete("me.a", scene).mine
  expect asked_by("me.b", scene).ends_with("before editor.spelling") and is_green(scene)
}

test "a drag with a plugin off keeps the order of her items in its submenu" {
  var scene = with_commands(["a", "b"])
  scene = dragged(scene, "me.a", :above("git.push"))
  scene = dragged(scene, "me.b", :above("git.commit"))
  scene = switched_off(["git"], scene)
  scene = dragged(scene, "me.b", :above("editor.zoom-in"))
  expect orders_in("git.menu", scene) == ["ba"] and is_green(scene)
}

const in_git = "inside git.menu, inside editor.tools"

fn b_before_a() -> Scene {
  switched_off(["git"], beside_samples([
    command("me.a", "{in_git}, after git.push, after editor.terminal"),
    command("me.b", "{in_git}, before me.a, after editor.terminal"),
  ]))
}

test "a drag with a plugin off keeps its submenu's order when one item names the other there" {
  scene = dragged(b_before_a(), each("me.a", "me.b"), :above("editor.zoom-in"))
  expect orders_in("git.menu", scene) == ["ba"] and is_green(scene)
  expect reminders.reorderings(b_before_a(), scene.mine) == []
}

test "a submenu that's off keeps its order against an opposite drop, if some requests give both" {
  scene = dragged(b_before_a(), "me.a", :above("me.b"))
  expect orders_in("editor.tools", scene) == ["ab"] and orders_in("git.menu", scene) == ["ba"]
  all_on = beside_samples(scene.mine.items)
  expect is_green(scene) and rows_of("git.menu", [], all_on) == "commit push sync b a"
}

test "a drop wins over the order of a submenu that's off if both can't hold, and she's told" {
  start = switched_off(["git"], beside_samples([
    command("me.a", "{in_git}, after git.push, before editor.terminal"),
    command("me.b", "{in_git}, before git.commit, after editor.terminal"),
  ]))

  // Of two items just above Terminal, the first in her manifest is nearer unless one names the
  // other.
  scene = dragged(start, "me.b", :above("editor.terminal"))
  expect orders_in("editor.tools", scene) == ["ab"] and orders_in("git.menu", scene) == ["ab"]
  expect is_green(scene)
  expect reminders.reorderings(start, scene.mine)
    == ["The order of your items in Git's submenu, Tools › Git, has changed. It's now “a”, “b”."]
}

test "an item gets another anchor even if it and the one that left named only each other" {
  var scene = beside_samples([
    command("me.a", "inside editor.view, before me.b"),
    command("me.b", "inside editor.view, after me.a, before markdown.preview"),
  ])
  scene = dragged(scene, "me.a", :above("editor.open"))
  expect is_green(scene)
}

// Drags or deletes one of her commands. Most drags are to where other rows crowd the editor's.
fn any_change(edit scene: Scene, into: [Text], edit generator: random.Rng) {
  id = copy pick(edit generator, scene.mine.items).id
  if scene.mine.items.size > 3 and generator.below(10) == 0 {
    scene.mine = placing.delete(id, scene).mine
    return
  }

  shown = outline(scene.merged())
  menu = pick(edit generator, into.filter(name => shown.has(name)))
  drops = drops_in(menu, id, scene)
  gaps = List.filled_by(drops.size, gap => Int(gap))
  crowded = gaps.filter(gap => {
    [gap - 1, gap].any(at => drops.get(at)?.before?.starts_with("editor.") == false)
  })

  placed = placing.place(scene, drops[pick(edit generator, gaps + crowded.repeat(3))])
  expect placed.is_exact or not scene.off.is_empty()
  scene.mine = placed.mine
}

const sample_menus: List<List<Text>> = [
  ["editor.view"],
  ["editor.edit"],
  ["editor.file", "editor.export", "editor.view"],
  ["editor.tools", "git.menu", "markdown.menu"],
  ["editor.tools", "git.menu"],
  ["editor.tools", "git.menu", "markdown.menu", "editor.view", "editor.edit"],
]

// Whether every setup that has both in one menu has one of the editor's rows between them.
fn are_kept_apart(upper: Text, lower: Text, outlines: [Outline]) -> Bool {
  outlines.all(menus => {
    rows = menus[menu_with(upper, menus)]
    (some(top), some(bottom)) = (rows.find(upper), rows.find(lower)) else return true
    rows[min(top, bottom)..max(top, bottom)].any(row => row.starts_with("editor."))
  })
}

// Her plugin may be heard before the samples, among them or after them.
fn unplaced(commands: Int, edit generator: random.Rng) -> Scene {
  author = pick(edit generator, ["a", "h", "me", "z"])
  beside_samples(List.filled_by(commands, number => command("{author}.c{number}")))
}

fn drag_about(seed: u64, commands: Int, changes: Int) {
  var generator = random.new(seed)
  into = pick(edit generator, sample_menus)
  var scene = unplaced(commands, edit generator)
  for _ in 0..changes {
    any_change(edit scene, into, edit generator)
    troubles = survey_of(scene).troubles.map(trouble => trouble.report)
    expect troubles.filter(report => report.topic != :no_menu).map(report => report.headline) == []
  }

  outlines = every_setup(scene).map(tried => outline(tried.merged()))
  for item in scene.mine.items {
    for request in item.place {
      is_hers = plugin.owner_of(request.anchor) == scene.mine.id
      expect not is_hers or not are_kept_apart(item.id, request.anchor, outlines)
    }
  }
}

test "commands that she places only by dragging have no problem in any setup" (seed: u64) {
  set_time_limit(120s)
  drag_about(seed, 5, 10)
}

// Returns her items in a menu from top to bottom.
fn hers_in(menu: Str, scene: Scene) -> List<Text> {
  outline(scene.merged())[menu].filter(id => plugin.owner_of(id) == scene.mine.id)
}

fn drag_with_git_off(seed: u64, commands: Int, changes: Int) {
  var generator = random.new(seed)
  var scene = unplaced(commands, edit generator)
  for _ in 0..2 * commands { any_change(edit scene, ["git.menu"], edit generator) }

  into: List<Text> = if generator.below(2) == 0 {
    ["editor.view"]
  } else {
    ["editor.view", "editor.tools"]
  }

  for _ in 0..changes {
    start = switched_off(["git"], scene)
    var changed = copy start
    any_change(edit changed, into, edit generator)
    had = hers_in("git.menu", scene).filter(one => changed.mine.items.any(item => item.id == one))
    scene.mine = changed.mine
    has = hers_in("git.menu", scene)
    expect has.sorted() == had.sorted()
    expect reminders.reorderings(start, scene.mine).size == Int(has != had)
    expect survey_of(scene).troubles
        .filter(one => one.report.topic != :no_menu)
        .map(one => one.report.headline)
      == []

    // Its order may change only if the screen has some pair the other way round.
    expect has == had or ["editor.view", "editor.tools"].any(menu => {
      shown = hers_in(menu, changed)
      shown.filter(one => had.has(one)) != had.filter(one => shown.has(one))
    })
  }
}

test "drags with Git off keep its submenu's order unless they oppose it, and then she's told" (
  seed: u64,
) {
  set_time_limit(120s)
  drag_with_git_off(seed, 4, 5)
}

test "among eight large plugins, drops keep their order though few setups are tried" {
  set_time_limit(120s)
  others = large_plugins(8, 12, is_chained: true)
  var scene = Scene { ..with_commands(["a", "b", "c", "d"]), on: others }
  for (name, above) in [
    ("a", "p6.c9"), ("b", "p1.c11"), ("c", "p4.c10"), ("d", "p0.c11"), ("b", "p7.c11"),
  ] {
    scene = dragged(scene, "me.{name}", :above(above))
  }

  expect orders_in("editor.tools", scene) == ["dcab"] and is_green(scene)
}

// Counts her problems in each setup, apart from swaps.
fn other_problems(scene: Scene) -> List<Int> {
  survey = survey_of(scene)
  swaps = survey.troubles.filter(trouble => trouble.report.topic == :swap)
  counts = survey.tally.counts
  List.filled_by(counts.size, setup => counts[setup] - swaps.count(swap => swap.setups.has(setup)))
}

test "whatever plugins ask, keeping order moves no row, refuses nothing, and names no stranger" (
  seed: u64,
) {
  start = each(crowd(seed), tangle(seed), nest(seed))
  var generator = random.stream(seed, 1)
  for item in start.mine.items {
    drop = any_drop_in("editor.file", item.id, start, edit generator)
    landed = Scene { ..start, mine: landing.land(start, drop).mine }
    change = Change(item.id, start, landed.mine)
    kept = Scene { ..start, mine: in_order(change, Aims(change)).mine }
    expect outline(kept.merged()) == outline(landed.merged())

    had = other_problems(landed)
    for setup, count in other_problems(kept) { expect count <= had[setup] }

    // The dropped item names only her own. Others may also get an anchor that's always in their
    // menu.
    for changed in kept.mine.items {
      asked_before = landed.mine.item(changed.id).place
      expect asked_before.all(request => changed.place.has(request))
      for request in changed.place.filter(one => not asked_before.has(one)) {
        owner = plugin.owner_of(request.anchor)
        is_fixture =
          changed.place.any(one => one.relation == :inside and plugin.owner_of(one.anchor) == owner)
        expect request.relation != :inside
          and (owner == "me" or (changed.id != item.id and is_fixture))
      }
    }
  }
}
