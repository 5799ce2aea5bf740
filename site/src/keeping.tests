import ./placing { Drop }
import ./worlds {
  beside_samples, command, every_setup, in_menus, menu_with, outline, pick, survey_of, switched_off,
}

fn with_commands(names: [Str]) -> Scene { beside_samples(names.map(name => command("me.{name}"))) }

// Drags one of her commands to just above a row.
fn drag(edit scene: Scene, name: Str, above: Text) {
  into = menu_with(above, outline(scene.merged()))
  placed = placing.place(scene, Drop { id: "me.{name}", menu: into, before: above })
  expect placed.is_exact
  scene.mine = placed.mine
}

// Returns each order that her items have in a menu in some setup, such as "cba".
fn orders_in(menu: Str, scene: Scene) -> List<Text> {
  Set.of(every_setup(scene).map(tried => {
    (outline(tried.merged()).get(menu) else [])
      .filter_map(id => id.strip_prefix("me.")?.text())
      .join("")
  }))
    .keys()
    .filter(order => not order.is_empty())
}

fn is_green(scene: Scene) -> Bool { survey_of(scene).tally.counts.all(count => count == 0) }

fn asked(name: Str, scene: Scene) -> Text {
  scene.place_of("me.{name}").map(request => request.text()).join(", ")
}

fn three_in_view() -> Scene {
  var scene = with_commands(["a", "b", "c"])
  drag(edit scene, "a", "markdown.preview")
  drag(edit scene, "b", "lint.problems")
  drag(edit scene, "c", "git.changes")
  scene
}

test "drops among other plugins' rows keep their order in every setup" {
  scene = three_in_view()
  expect orders_in("editor.view", scene) == ["cba"] and is_green(scene)
  expect asked("c", scene)
    == "inside editor.view, after editor.sidebar, before git.changes, before me.b"
}

test "a drop doesn't name her item that the editor's rows keep apart from it" {
  var scene = with_commands(["a", "b"])
  drag(edit scene, "a", "editor.sidebar")
  drag(edit scene, "b", "git.changes")
  expect not asked("a", scene).contains("me.") and not asked("b", scene).contains("me.")
}

test "an item that wanders is named only if it could cross the drop" {
  var scene =
    beside_samples([command("me.a", "inside editor.edit, after snippets.insert"), command("me.b")])
  drag(edit scene, "b", "editor.paste")
  expect asked("b", scene) == "inside editor.edit, after editor.copy"
  drag(edit scene, "b", "editor.replace")
  expect orders_in("editor.edit", scene) == ["ab"]

  // It's the one that wanders that gives way.
  expect survey_of(scene).fates["me.b"].landings.size == 1
}

test "items in another plugin's submenu keep their order where they fall back to" {
  var scene = with_commands(["a", "b"])
  drag(edit scene, "a", "git.push")
  drag(edit scene, "b", "git.commit")
  expect orders_in("git.menu", scene) == ["ba"] and orders_in("editor.tools", scene) == ["ba"]
  expect is_green(scene)
}

test "a drop still lands when her own requests rule out its order, and the swap is reported" {
  var scene = beside_samples([
    command("me.a", "inside editor.edit, after lint.fix, before editor.find"),
    command("me.b"),
  ])
  drag(edit scene, "b", "format.document")
  expect asked("b", scene) == "inside editor.edit, after editor.replace, before format.document"
  expect survey_of(scene).troubles.count(trouble => trouble.report.topic == :swap) == 1
}
