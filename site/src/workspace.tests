import ./worlds { command, editor, plugin_of }

test "a plugin is refused if it repeats an id, or uses another plugin's" {
  mine = plugin_of([command("me.x")])
  for items in [[command("a.x"), command("a.x")], [command("a.x"), command("me.x")]] {
    expect Workspace(mine, [plugin_of(items)]) fails Unwelcome { .. }
    expect Workspace(plugin_of(items), []) fails Unwelcome { .. }
  }
}

test "a scene has her plugin and the others that are on" {
  [mine, a, b] = ["me.x", "a.x", "b.x"].map(id => plugin_of([command(id)])) else panic("three")
  expect Workspace(mine, [a, b]).scene(editor(), ["a", "me"]).merged().ids_in(:fallback)
    == ["b.x", "me.x"]
}
