import random
import ../drags { any_drop_in, dragged, rows_of }
import ../generators { nest, pick }
import ../models { every_setup, menu_with, outline }
import ../placing
import ../plugin { Plugin }
import ../scenes { Scene }
import ../worlds {
  asked_by, beside_samples, command, menu, sample_scene, scene_of, survey_of, switched_off,
}
import ./drops { Drop }

fn with_samples(requests: Str) -> Scene { beside_samples([command("me.a", requests)]) }

// Returns what becomes of an item's requests if it's dragged to just above Zoom In.
fn rewritten(requests: Str, off: [Text]) -> Text {
  asked_by("me.a", dragged(with_samples(requests), "me.a", :above("editor.zoom-in"), off: off))
}

const by_zoom = "inside editor.view, before editor.zoom-in"

test "an item keeps its place in a submenu that's off, and loses its other requests" {
  asked = rewritten(
    "inside git.menu, inside editor.tools, before git.push, after editor.terminal",
    ["git"],
  )
  expect asked == "inside git.menu, inside editor.view, before git.push, before editor.zoom-in"

  scene = with_samples(asked)
  expect outline(scene.merged())["git.menu"] == ["git.commit", "me.a", "git.push", "cloud.sync"]
  expect outline(switched_off(["git"], scene).merged())["editor.view"][..2]
    == ["me.a", "editor.zoom-in"]
}

test "only submenus ahead of the one that it's dragged from are kept, in their order" {
  off: List<Text> = ["git", "markdown"]
  expect rewritten("inside markdown.menu, inside git.menu", off)
    == "inside markdown.menu, inside git.menu, {by_zoom}"
  expect rewritten(
    "inside git.menu, inside editor.file, inside markdown.menu, after markdown.link, inside git.menu",
    off,
  ) == "inside git.menu, {by_zoom}"
  expect rewritten("inside git.menu, inside markdown.menu", ["markdown"]) == by_zoom
}

test "a drag keeps no request for a menu unless it's a real submenu of a plugin that's loaded" {
  expect rewritten("inside vim.menu, inside git.mneu, inside git.push, after git.push", ["git"])
    == by_zoom
}

test "an anchor for a submenu that's off is kept only if it's that plugin's own row there" {
  asked = "inside git.menu, after git.revert, after cloud.sync, after git.psuh, after git.menu"
  expect rewritten(asked, ["git", "cloud"]) == "inside git.menu, {by_zoom}"
}

test "a drop in the fallback group keeps the item's requests for a submenu that's off" {
  scene =
    with_samples("inside git.menu, inside editor.tools, after git.push, after editor.terminal")
  expect asked_by("me.a", dragged(scene, "me.a", :fallback, off: ["git"]))
    == "inside git.menu, after git.push"
}

test "a later choice is kept if a loop puts the item there whenever its plugin is on" {
  scene = scene_of([
    menu("a.menu", "inside editor.tools"),
    menu("a.loop", "inside me.x"),
    menu("me.y", "inside a.loop"),
    menu("me.x", "inside me.y, inside a.menu"),
  ])
  expect outline(scene.merged())["a.menu"] == ["me.x"]
  drop = Drop { id: "me.x", menu: "editor.tools", before: none }
  expect placing.place(switched_off(["a"], scene), drop).mine.items[1].place
    == worlds.place("inside a.menu, inside editor.tools")
}

test "a drag within a plugin's submenu keeps the item's second home, and a drag out of it doesn't" {
  id = "wordsmith.footnote"
  start = dragged(sample_scene(), id, :above("editor.undo"), off: ["markdown"])
  scene = dragged(start, id, :above("markdown.link"))
  expect rows_of("markdown.menu", [], scene) == "table footnote link"
  expect rows_of("editor.edit", ["markdown"], scene).starts_with("footnote undo")
  expect survey_of(scene).tally.counts == survey_of(start).tally.counts
  expect asked_by(id, dragged(scene, id, :above("editor.zoom-in"))) == by_zoom
}

test "a second home gets an anchor if it has none, and a third if it can be off too" {
  asked = ["inside editor.edit", "inside git.menu, before git.push", "inside vim.menu"].map(
    second => {
      scene = with_samples("inside markdown.menu, {second}")
      asked_by("me.a", dragged(scene, "me.a", :above("markdown.link")))
    }
  )

  expect asked == [
    "inside markdown.menu, inside editor.edit, before markdown.link, after editor.replace",
    "inside markdown.menu, inside git.menu, inside editor.tools, before markdown.link, before git.push, after editor.spelling",
    "inside markdown.menu, inside editor.tools, before markdown.link, after editor.spelling",
  ]
}

test "whatever plugins ask, a drag within a submenu leaves the item its menu in every setup" (
  seed: u64,
) {
  var generator = random.stream(seed, 1)
  all_on = nest(seed)
  scene = switched_off(all_on.on.map(one => one.id).filter(_ => generator.below(4) == 0), all_on)
  for item in scene.mine.items.filter(one => one.kind == :command) {
    submenu = menu_with(item.id, outline(scene.merged()))
    if owner_of(submenu) is "" | "editor" | "me" { continue }
    mine = placing.place(scene, any_drop_in(submenu, item.id, scene, edit generator)).mine
    for setup in every_setup(all_on) {
      had = menu_with(item.id, outline(setup.merged()))
      expect had == "" or menu_with(item.id, outline(setup.merged_with(mine))) == had
    }
  }
}

// The search may miss, so these series are fixed ones.
test "a drag within a submenu keeps the item's place elsewhere, unless her items' order changes" {
  set_time_limit(120s)
  var generator = random.new(u64(each(0..300)))
  author = pick(edit generator, ["a", "h", "w"])
  var all_on = beside_samples(["x", "y", "z"].map(name => command("{author}.{name}")))
  all_on.on.retain(one => one.id is "git" | "markdown" | "cloud")
  for _ in 0..8 {
    id = copy pick(edit generator, all_on.mine.items).id
    if menu_with(id, outline(all_on.merged())) != "git.menu" or generator.below(3) > 0 {
      all_on.mine = drag_within_git(id, all_on, edit generator)
    } else {
      into = pick(edit generator, ["editor.tools", "editor.view", "markdown.menu"])
      scene = switched_off(["git"], all_on)
      all_on.mine = placing.place(scene, any_drop_in(into, id, scene, edit generator)).mine
    }
  }
}

fn drag_within_git(id: Text, all_on: Scene, edit generator: random.Rng) -> Plugin {
  mine = placing.place(all_on, any_drop_in("git.menu", id, all_on, edit generator)).mine
  if menu_with(id, outline(all_on.merged())) != "git.menu" { return mine }
  submenu = outline(all_on.merged_with(mine))["git.menu"]
  for setup in every_setup(all_on) {
    (had, has) = (outline(setup.merged()), outline(setup.merged_with(mine)))
    home = menu_with(id, had)
    expect menu_with(id, has) == home
    if had[home].filter(row => submenu.has(row)) != submenu.filter(row => had[home].has(row)) {
      continue
    }

    expect home == "git.menu" or has[home] == had[home]
  }

  mine
}
