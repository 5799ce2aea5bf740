import ./worlds { beside_samples, command, switched_off }

test "she's reminded once of each plugin that would take the item, and of no other" {
  asked = "inside markdown.menu, inside git.menu, inside git.menu, inside editor.view"
  scene = beside_samples([command("me.a", asked)])
  expect kept_homes("me.a", switched_off(["git", "markdown"], scene)) == [
    "With Markdown on, “a” still goes in Markdown's submenu, Tools › Markdown. "
      + "To take it out, switch Markdown on and drag it.",
    "With Git on and Markdown off, “a” still goes in Git's submenu, Tools › Git. "
      + "To take it out, switch Git on and drag it.",
  ]
  expect kept_homes("me.a", switched_off(["git"], scene)) == []
}
