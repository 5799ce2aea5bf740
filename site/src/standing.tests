import ./placing { Drop }
import ./samples
import ./worlds {
  beside_samples, command, menu, outline, plugin_of, rows_of, scene_of, survey_of, switched_off,
}

fn with_samples(requests: Str) -> Scene {
  mine = plugin_of([command("me.a", requests)])
  Scene { editor: samples.editor, others: samples.others, mine }
}

// Drags me.a to just above Zoom In while some plugins are off, and returns its requests.
fn dragged(requests: Str, off: [Text]) -> Text {
  drop = Drop { id: "me.a", menu: "editor.view", before: "editor.zoom-in" }
  placed = placing.place(switched_off(off, with_samples(requests)), drop)
  expect placed.is_exact
  placed.mine.items[0].place.map(request => request.text()).join(", ")
}

const by_zoom = "inside editor.view, before editor.zoom-in"

test "an item keeps its place in a submenu that's off, and loses its other requests" {
  asked =
    dragged("inside git.menu, inside editor.tools, before git.push, after editor.terminal", ["git"])
  expect asked == "inside git.menu, inside editor.view, before git.push, before editor.zoom-in"

  scene = with_samples(asked)
  expect outline(scene.merged())["git.menu"] == ["git.commit", "me.a", "git.push", "cloud.sync"]
  expect outline(switched_off(["git"], scene).merged())["editor.view"][..2]
    == ["me.a", "editor.zoom-in"]
}

test "only submenus ahead of the one that it's dragged from are kept, in their order" {
  off: List<Text> = ["git", "markdown"]
  expect dragged("inside markdown.menu, inside git.menu", off)
    == "inside markdown.menu, inside git.menu, {by_zoom}"
  expect dragged(
    "inside git.menu, inside editor.file, inside markdown.menu, after markdown.link, inside git.menu",
    off,
  ) == "inside git.menu, {by_zoom}"
  expect dragged("inside git.menu, inside markdown.menu", ["markdown"]) == by_zoom
}

test "a request isn't kept unless it's for a real submenu of a plugin that's loaded" {
  expect dragged("inside vim.menu, inside git.mneu, inside git.push, after git.push", ["git"])
    == by_zoom
}

test "an anchor isn't kept unless it's that plugin's row in that submenu" {
  asked = "inside git.menu, after git.revert, after cloud.sync, after git.psuh, after git.menu"
  expect dragged(asked, ["git", "cloud"]) == "inside git.menu, {by_zoom}"
}

test "a drop in the fallback group keeps them too" {
  scene =
    with_samples("inside git.menu, inside editor.tools, after git.push, after editor.terminal")
  placed =
    placing.place(switched_off(["git"], scene), Drop { id: "me.a", menu: none, before: none })
  expect placed.mine.items[0].place == worlds.place("inside git.menu, after git.push")
}

test "a later choice is kept if a loop puts the item there whenever its plugin is on" {
  scene = scene_of([
    menu("a.menu", "inside editor.tools"),
    menu("a.loop", "inside me.x"),
    menu("me.y", "inside a.loop"),
    menu("me.x", "inside me.y, inside a.menu"),
  ])
  expect outline(scene.merged())["a.menu"] == ["me.x"]
  drop = Drop { id: "me.x", menu: "editor.tools", before: none }
  expect placing.place(switched_off(["a"], scene), drop).mine.items[1].place
    == worlds.place("inside a.menu, inside editor.tools")
}

test "she's reminded once of each plugin that would take the item, and of no other" {
  scene = with_samples("inside markdown.menu, inside git.menu, inside git.menu, inside editor.view")
  expect reminders("me.a", switched_off(["git", "markdown"], scene)) == [
    "With Markdown on, “a” still goes in Markdown's submenu, Tools › Markdown. "
      + "To take it out, switch Markdown on and drag it.",
    "With Git on and Markdown off, “a” still goes in Git's submenu, Tools › Git. "
      + "To take it out, switch Git on and drag it.",
  ]
  expect reminders("me.a", switched_off(["git"], scene)) == []
}

test "a drag within a plugin's submenu keeps the item's second home, and a drag out of it doesn't" {
  id = "wordsmith.footnote"
  start = worlds.dragged(beside_samples(samples.wordsmith.items), ["markdown"], id, "editor.undo")
  scene = worlds.dragged(start, [], id, "markdown.link")
  expect rows_of("markdown.menu", [], scene) == "table footnote link"
  expect rows_of("editor.edit", ["markdown"], scene).starts_with("footnote undo")
  expect survey_of(scene).tally.counts == survey_of(start).tally.counts
  expect worlds.dragged(scene, [], id, "editor.zoom-in").place_of(id) == worlds.place(by_zoom)
}
