import ./manifest
import ./worlds {
  command, editor, in_menus, leaves_others_alone, menu, outline, plugin_of, tangle, unnamed,
}

test "an id comes from the label, and is never used twice" {
  var mine = plugin_of([command("me.x")])
  for label in ["Sort A–Z…", "sort a z", "統計"] {
    mine.items.push(new_item(label, :command, mine))
  }

  expect mine.items.map(item => item.id) == ["me.x", "me.sort-a-z", "me.sort-a-z-2", "me.item"]
}

test "any label gives an item that can be saved" (label: Text) {
  var mine = plugin_of([command("me.x")])
  mine.items.push(new_item("{label}.", :command, mine))
  expect manifest.read(manifest.write(mine)) == mine
}

test "deleting a submenu frees what was in it, and leaves its neighbor in place" {
  mine = plugin_of([
    menu("me.menu", "inside editor.file, after editor.open"),
    command("me.child", "inside me.menu"),
    command("me.next", "inside editor.file, after me.menu"),
  ])
  expect without("me.menu", Scene { editor: editor(), others: [], mine }).mine.items
    == [command("me.child"), command("me.next", "inside editor.file, after editor.open")]
}

test "deleting an item moves only what was inside it" (seed: u64) {
  scene = unnamed(tangle(seed))
  if not leaves_others_alone(scene) { return }
  shown = outline(scene.merged())
  for item in scene.mine.items {
    mine = without(item.id, scene).mine
    expect mine.items.map(one => one.id)
      == scene.mine.items.map(one => one.id).filter(id => id != item.id)
    expect not mine.items.any(one => one.place.any(request => request.anchor == item.id))

    freed = shown.get(item.id) else []
    for name, rows in in_menus(outline(Scene { ..scene, mine }.merged())) {
      stayed = shown[name].filter(id => id != item.id)

      // An item that moves on to its next choice of menu wakes the spare requests that it has
      // there, and those that name it, which may reorder that menu.
      if rows.any(id => freed.has(id)) {
        expect rows.filter(id => not freed.has(id)).sorted() == stayed.sorted()
      } else {
        expect rows == stayed
      }
    }
  }
}

test "in any tangle, she's warned just when a deletion moves a row that wasn't inside it" (
  seed: u64,
) {
  scene = tangle(seed)
  shown = outline(scene.merged())
  for item in scene.mine.items {
    left = without(item.id, scene)
    expected_to_go = (shown.get(item.id) else []) + [item.id]
    rebuilt = outline(Scene { ..scene, mine: left.mine }.merged())
    expect left.is_exact == rebuilt.all((name, rows) => {
      rows.filter(id => not expected_to_go.has(id))
        == shown[name].filter(id => not expected_to_go.has(id))
    })
  }
}
