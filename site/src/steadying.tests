import random
import ./authoring
import ./drags { any_drop_in }
import ./generators { crowd, nest, pick, tangle }
import ./models { every_setup, outline }
import ./placing
import ./samples
import ./worlds { command, plugin_of, survey_of, switched_off }

const zen = plugin_of([
  command("zen.dim", "inside editor.tools, before editor.terminal"),
  command("zen.hush", "inside editor.tools, after editor.spelling"),
  command("zen.breathe", "inside editor.view, after editor.zoom-in"),
  command("zen.rest", "inside editor.view, after editor.sidebar"),
])

const crowding = samples.others.filter(one => one.id is "git" | "markdown" | "cloud") + [zen]

const targets: List<List<Text>> = [
  ["editor.tools", "git.menu", "markdown.menu"],
  ["editor.tools", "git.menu"],
  ["editor.tools", "git.menu", "markdown.menu", "editor.view"],
  ["editor.view"],
]

// Returns each menu and pair of its rows, the upper first, that some setup has without this item.
// A row is also paired with itself, so that it counts when it's alone.
fn orders_without(id: Str, all_on: Scene) -> Set<(Text, Text, Text)> {
  var found = Set<(Text, Text, Text)>()
  for setup in every_setup(all_on) {
    for name, all in outline(setup.merged()) {
      rows = all.filter(row => row != id)
      for at, upper in rows {
        for lower in rows[at..] { found.add((name, upper, lower)) }
      }
    }
  }

  found
}

fn changed(id: Text, into: [Text], scene: Scene, edit generator: random.Rng) -> Plugin {
  if scene.mine.items.size > 2 and generator.below(12) == 0 {
    return authoring.without(id, scene).mine
  }

  shown = outline(scene.merged())
  menu = pick(edit generator, into.filter(name => shown.has(name)))
  placing.place(scene, any_drop_in(menu, id, scene, edit generator)).mine
}

// Two rows that already change places can't always be held. The search may miss others too, so
// these series are fixed ones.
test "whichever plugins are off, drags and deletions reverse no other rows and contradict nothing" {
  set_time_limit(120s)
  var generator = random.new(u64(each(0..600)))
  (author, into) = (pick(edit generator, ["a", "h", "w", "zz"]), pick(edit generator, targets))
  mine = plugin_of(List.filled_by(4, number => command("{author}.c{number}")))
  var all_on = Scene { editor: samples.editor, others: crowding, mine }
  for _ in 0..10 {
    off = crowding.map(one => one.id).filter(_ => generator.below(3) == 0)
    id = copy pick(edit generator, all_on.mine.items).id
    had = orders_without(id, all_on)
    all_on.mine = changed(id, into, switched_off(off, all_on), edit generator)
    expect orders_without(id, all_on).keys().filter(order => not had.has(order)) == []
    expect every_setup(all_on).all(setup => {
      not setup.merged().rulings.any(ruling => ruling.verdict is :contradicted(_))
    })
  }
}

// Returns each of her failing requests with a setup in which it fails, and each pair that swaps.
fn troubles_of(scene: Scene) -> List<Text> {
  survey_of(scene).troubles.flat_map(trouble => {
    report = trouble.report
    if report.topic == :swap { return ["{report.parties.sorted().join(" ")} swap"] }
    request = report.request else return []
    if plugin.owner_of(report.parties[0]) != "me" { return [] }
    trouble.setups.map(setup => "{report.parties[0]} {request.text()} in {setup}")
  })
}

test "whatever plugins ask, putting rows back leaves the drop alone, and brings no new trouble" (
  seed: u64,
) {
  set_time_limit(120s)
  start = each(crowd(seed), tangle(seed), nest(seed))
  var generator = random.stream(seed, 1)
  had = troubles_of(start)
  for item in start.mine.items {
    landed = placing.land(start, any_drop_in("editor.file", item.id, start, edit generator)).mine
    kept = Scene { ..start, mine: keeping.in_order(item.id, start, landed).mine }
    steady = Scene { ..start, mine: steadied(item.id, start, landed).mine }
    expect placing.drop_in_place(item.id, steady.merged())
      == placing.drop_in_place(item.id, kept.merged())

    known = had + troubles_of(kept)
    expect troubles_of(steady).filter(trouble => not known.has(trouble)) == []
  }
}
