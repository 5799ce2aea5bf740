import random
import ../drags { any_drop_in, dragged, rows_of }
import ../generators { crowd, nest, pick, tangle }
import ../models { every_setup, moved_rows, outline }
import ../placing
import ../plugin { Plugin }
import ../samples
import ../scenes { Scene }
import ../worlds {
  beside_samples, command, is_green, plugin_of, sample_scene, survey_of, switched_off,
}
import ./drops { Drop }
import ./landing
import ./order_search

fn moves_no_other(id: Str, start: Scene, changed: Scene) -> Bool {
  every_setup(start).all(setup => moved_rows(id, setup, changed.mine).is_empty())
}

test "a drop gives way to an earlier one in the menu that they both fall back to" {
  (count, footnote) = ("wordsmith.count", "wordsmith.footnote")
  start = dragged(sample_scene(), footnote, :above("git.menu"), off: ["markdown"])
  scene = dragged(start, count, :above(footnote))
  expect rows_of("markdown.menu", [], scene) == "table link count footnote"
  expect rows_of("editor.tools", ["markdown"], scene)
    .starts_with("terminal count footnote menu spelling")
  expect moves_no_other(count, start, scene)
  expect not survey_of(scene).troubles
    .any(trouble => trouble.report.is_about(count) or trouble.report.is_about(footnote))
}

fn x_y_and_z() -> Scene {
  beside_samples(["x", "y", "z"].map(name => command("w.{name}")))
}

test "an item that follows the dragged one in a submenu that's off doesn't follow it elsewhere" {
  var start = dragged(x_y_and_z(), "w.x", :above("git.commit"))
  start = dragged(start, "w.y", :above("markdown.table"))
  start = dragged(start, "w.z", :above("git.commit"))
  expect rows_of("editor.tools", ["git", "markdown"], start).starts_with("terminal x z spelling y")

  scene = dragged(start, "w.x", :above("markdown.link"), off: ["git"])
  expect moves_no_other("w.x", start, scene) and is_green(scene)
  expect rows_of("git.menu", [], scene).starts_with("x z commit")
}

test "those left behind aren't tied if they have the opposite order in another menu" {
  var start = dragged(x_y_and_z(), "w.x", :above("cloud.sync"))
  start = dragged(start, "w.y", :above("w.x"))
  start = dragged(start, "w.z", :above("w.y"))
  start = dragged(start, "w.y", :above("editor.terminal"), off: ["git"])
  expect rows_of("editor.tools", ["git"], start).starts_with("y terminal z x")

  placed = if each(true, false) {
    placing.place(start, Drop { id: "w.x", menu: "editor.tools", before: "editor.spelling" })
  } else {
    placing.delete("w.x", start)
  }

  scene = Scene { ..start, mine: placed.mine }
  expect rows_of("editor.tools", ["git"], scene).starts_with("y terminal z") and is_green(scene)
  expect placed.is_exact == (rows_of("git.menu", [], scene) == "commit push z y sync")
}

const zen = plugin_of([
  command("zen.dim", "inside editor.tools, before editor.terminal"),
  command("zen.hush", "inside editor.tools, after editor.spelling"),
  command("zen.breathe", "inside editor.view, after editor.zoom-in"),
  command("zen.rest", "inside editor.view, after editor.sidebar"),
])

const crowding = samples.others.filter(one => one.id is "git" | "markdown" | "cloud") + [zen]

const targets: List<List<Text>> = [
  ["editor.tools", "git.menu", "markdown.menu"],
  ["editor.tools", "git.menu"],
  ["editor.tools", "git.menu", "markdown.menu", "editor.view"],
  ["editor.view"],
]

// Returns each menu and pair of its rows, the upper first, that some setup has without this item.
// A row is also paired with itself, so that it counts when it's alone.
fn orders_without(id: Str, all_on: Scene) -> Set<(Text, Text, Text)> {
  var found = Set<(Text, Text, Text)>()
  for setup in every_setup(all_on) {
    for name, all in outline(setup.merged()) {
      rows = all.filter(row => row != id)
      for at, upper in rows {
        for lower in rows[at..] { found.add((name, upper, lower)) }
      }
    }
  }

  found
}

fn changed(id: Text, into: [Text], scene: Scene, edit generator: random.Rng) -> Plugin {
  if scene.mine.items.size > 2 and generator.below(12) == 0 {
    return placing.delete(id, scene).mine
  }

  shown = outline(scene.merged())
  menu = pick(edit generator, into.filter(name => shown.has(name)))
  placing.place(scene, any_drop_in(menu, id, scene, edit generator)).mine
}

// Two rows that already change places can't always be held. The search may miss others too, so
// these series are fixed ones.
test "whichever plugins are off, drags and deletions reverse no other rows and contradict nothing" {
  set_time_limit(120s)
  var generator = random.new(u64(each(0..600)))
  (author, into) = (pick(edit generator, ["a", "h", "w", "zz"]), pick(edit generator, targets))
  mine = plugin_of(List.filled_by(4, number => command("{author}.c{number}")))
  var all_on = Scene { editor: samples.editor, on: crowding, mine }
  for _ in 0..10 {
    off = crowding.map(one => one.id).filter(_ => generator.below(3) == 0)
    id = copy pick(edit generator, all_on.mine.items).id
    had = orders_without(id, all_on)
    all_on.mine = changed(id, into, switched_off(off, all_on), edit generator)
    expect orders_without(id, all_on).keys().filter(order => not had.has(order)) == []
    expect every_setup(all_on).all(setup => {
      not setup.merged().rulings.any(ruling => ruling.verdict is :contradicted(_))
    })
  }
}

// Returns each of her failing requests with a setup in which it fails, and each pair that swaps.
fn troubles_of(scene: Scene) -> List<Text> {
  survey_of(scene).troubles.flat_map(trouble => {
    report = trouble.report
    if report.topic == :swap { return ["{report.parties.sorted().join(" ")} swap"] }
    request = report.request else return []
    if plugin.owner_of(report.parties[0]) != "me" { return [] }
    trouble.setups.map(setup => "{report.parties[0]} {request.text()} in {setup}")
  })
}

test "whatever plugins ask, putting rows back leaves the drop alone, and brings no new trouble" (
  seed: u64,
) {
  set_time_limit(120s)
  start = each(crowd(seed), tangle(seed), nest(seed))
  var generator = random.stream(seed, 1)
  had = troubles_of(start)
  for item in start.mine.items {
    landed = landing.land(start, any_drop_in("editor.file", item.id, start, edit generator)).mine
    change = Change(item.id, start, landed)
    ordered = order_search.in_order(change, Aims(change))
    in_order = Scene { ..start, mine: ordered.mine }
    restored = Scene { ..start, mine: put_back(change, Aims(change), ordered).mine }
    expect drops.drop_in_place(item.id, restored.merged())
      == drops.drop_in_place(item.id, in_order.merged())

    known = had + troubles_of(in_order)
    expect troubles_of(restored).filter(trouble => not known.has(trouble)) == []
  }
}
