import ./manifest
import ./worlds { command, editor, menu, plugin_of }

test "an id comes from the label, and is never used twice" {
  var mine = plugin_of([command("me.x")])
  for label in ["Sort A–Z…", "sort a z", "統計"] {
    mine.items.push(new_item(label, :command, mine))
  }

  expect mine.items.map(item => item.id) == ["me.x", "me.sort-a-z", "me.sort-a-z-2", "me.item"]
}

test "any label gives an item that can be saved" (label: Text) {
  var mine = plugin_of([command("me.x")])
  mine.items.push(new_item("{label}.", :command, mine))
  expect manifest.read(manifest.write(mine)) == mine
}

test "deleting a submenu frees what was in it, and leaves its neighbor in place" {
  mine = plugin_of([
    menu("me.menu", "inside editor.file, after editor.open"),
    command("me.child", "inside me.menu"),
    command("me.next", "inside editor.file, after me.menu"),
  ])
  expect without("me.menu", Scene { editor: editor(), others: [], mine }).items
    == [command("me.child"), command("me.next", "inside editor.file, after editor.open")]
}
