import random
import ./authoring
import ./placing { Drop, Scene }
import ./plugin { Plugin }
import ./samples
import ./worlds { command, every_setup, outline, pick, plugin_of, switched_off }

const zen = plugin_of([
  command("zen.dim", "inside editor.tools, before editor.terminal"),
  command("zen.hush", "inside editor.tools, after editor.spelling"),
  command("zen.breathe", "inside editor.view, after editor.zoom-in"),
  command("zen.rest", "inside editor.view, after editor.sidebar"),
])

const crowding = samples.others.filter(one => one.id is "git" | "markdown" | "cloud") + [zen]

const targets: List<List<Text>> = [
  ["editor.tools", "git.menu", "markdown.menu"],
  ["editor.tools", "git.menu"],
  ["editor.tools", "git.menu", "markdown.menu", "editor.view"],
  ["editor.view"],
]

// Returns each menu and pair of its rows, the upper first, that some setup has without this item.
// A row is also paired with itself, so that it counts when it's alone.
fn orders_without(id: Str, all_on: Scene) -> Set<(Text, Text, Text)> {
  var found = Set<(Text, Text, Text)>()
  for setup in every_setup(all_on) {
    for name, all in outline(setup.merged()) {
      rows = all.filter(row => row != id)
      for at, upper in rows {
        for lower in rows[at..] { found.add((name, upper, lower)) }
      }
    }
  }

  found
}

fn changed(id: Text, into: [Text], scene: Scene, edit generator: random.Rng) -> Plugin {
  if scene.mine.items.size > 2 and generator.below(12) == 0 {
    return authoring.without(id, scene).mine
  }

  shown = outline(scene.merged())
  menu = pick(edit generator, into.filter(name => shown.has(name)))
  rows = shown[menu].filter(row => row != id)
  placing.place(scene, Drop { id, menu, before: rows.get(generator.below(rows.size + 1)) }).mine
}

// Two rows that already change places can't always be held. The search may miss others too, so
// these series are fixed ones.
test "whichever plugins are off, drags and deletions reverse no other rows and contradict nothing" {
  set_time_limit(120s)
  var generator = random.new(u64(each(0..600)))
  (author, into) = (pick(edit generator, ["a", "h", "w", "zz"]), pick(edit generator, targets))
  mine = plugin_of(List.filled_by(4, number => command("{author}.c{number}")))
  var all_on = Scene { editor: samples.editor, others: crowding, mine }
  for _ in 0..10 {
    off = crowding.map(one => one.id).filter(_ => generator.below(3) == 0)
    id = copy pick(edit generator, all_on.mine.items).id
    had = orders_without(id, all_on)
    all_on.mine = changed(id, into, switched_off(off, all_on), edit generator)
    expect orders_without(id, all_on).keys().filter(order => not had.has(order)) == []
    expect every_setup(all_on).all(setup => {
      not setup.merged().rulings.any(ruling => ruling.verdict is :contradicted(_))
    })
  }
}
