import random
import ./generators { crowd, nest, pick, tangle, with_typos }
import ./manifest
import ./models { every_setup }
import ./worlds { command, menu, plugin_of, survey_of }
import ./scenes { Scene }

test "an id comes from the label, and is never used twice" {
  var mine = plugin_of([command("me.x")])
  for label in ["Sort A–Z…", "sort a z", "統計"] {
    mine.items.push(new_item(label, :command, mine))
  }

  expect mine.items.map(item => item.id) == ["me.x", "me.sort-a-z", "me.sort-a-z-2", "me.item"]
}

test "any label gives an item that can be saved" (label: Text) {
  var mine = plugin_of([command("me.x")])
  mine.items.push(new_item("{label}.", :command, mine))
  expect manifest.read(manifest.write(mine)) == mine
}

test "a rename gives a new id, which each of her requests follows where it stands" {
  mine = plugin_of([
    command("me.a", "after me.old, inside me.old, before me.older, after me.old"),
    menu("me.old", "inside editor.file, before me.old"),
    command("me.older"),
  ])
  expect renamed(1, "new", mine, []).items == [
    command("me.a", "after me.new, inside me.new, before me.older, after me.new"),
    menu("me.new", "inside editor.file, before me.new"),
    command("me.older"),
  ]
}

test "a rename takes no id that another item has, or that a request is waiting for" {
  mine = plugin_of([command("me.x-2"), command("me.x", "after me.x-2, after me.gone")])
  others = [plugin_of([command("zen.dim", "after me.lost, after me.gone-2")])]
  ids = ["X", "Gone", "Lost", "Dim"].map(label => renamed(0, label, mine, others).items[0].id)

  // Its own id isn't in its way, though she names it.
  expect ids == ["me.x-2", "me.gone-3", "me.lost-2", "me.dim"]
}

test "an item that another plugin names keeps its id" {
  mine = plugin_of([command("me.x"), command("me.y", "after me.x")])
  others = [plugin_of([command("zen.dim", "{each("inside", "after", "before")} me.x")])]
  expect renamed(0, "New", mine, others).items
    == [Item { ..command("me.x"), label: "New" }, mine.items[1]]
}

test "a rename keeps the letter just if the new label has it" {
  mine = plugin_of([command("me.count", letter: 'C'), command("me.plain")])
  expect renamed(0, "Word count", mine, []).items[0].letter == 'C'
  expect renamed(0, "Total", mine, []).items[0].letter is none
  expect renamed(1, "Total", mine, []).items[1].letter is none
}

test "any rename can be saved" (label: Text, kind: Kind) {
  mine =
    plugin_of([Item { ..command("me.x", letter: 'X'), kind }, command("me.item", "after me.x")])
  changed = renamed(0, "{label}.", mine, [])
  expect manifest.read(manifest.write(changed)) == changed
}

test "a rename moves no row in any setup, and changes no count" (seed: u64) {
  var generator = random.stream(seed, 3)
  scene = with_typos(pick(edit generator, [tangle(seed), nest(seed), crowd(seed)]), seed)
  counts = survey_of(scene).tally.counts
  for at, _ in scene.mine.items {
    // These give her items' ids, and the misspelled ones.
    stem = pick(edit generator, ["one", "two", "menu", "new"]) + pick(edit generator, ["", "x"])
    var mine = renamed(at, stem, scene.mine, scene.on)
    for setup in every_setup(scene) {
      (before, after) = (setup.merged(), setup.merged_with(mine))
      expect after.homes == before.homes and after.ranks == before.ranks
      expect after.rulings.map(one => one.verdict) == before.rulings.map(one => one.verdict)
    }

    // A letter that's lost may end a clash, which isn't what's being counted here.
    mine.items[at].letter = scene.mine.items[at].letter
    expect survey_of(Scene { ..scene, mine }).tally.counts == counts
  }
}

test "only a change of one id is taken for a rename" {
  earlier = plugin_of([command("me.a"), command("me.b")])
  laters: List<List<Text>> = [
    ["me.c", "me.b"],
    ["me.a", "me.c"],
    ["me.b", "me.a"],
    ["me.b"],
    ["me.c", "me.d"],
  ]
  expect laters.map(ids => id_now("me.a", earlier, plugin_of(ids.map(id => command(id)))))
    == ["me.c", "me.a", "me.a", "me.a", "me.a"]
}
