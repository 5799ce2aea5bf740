import random
import ./generators { crowd, nest, pick, tangle }
import ./models { every_setup, moved_rows }
import ./placing
import ./worlds { command, scene_of, switched_off }

fn first_moved(take search: Search) -> (Item, List<Plugin>)? {
  loop {
    if try search.try_next() is :moved(row, on) { return (row, on) }
  }
}

test "whatever becomes of her requests, a row is found just if a plain comparison has one" (
  seed: u64,
) {
  var generator = random.stream(seed, 1)
  start = switched_off(["a"], each(crowd(seed), tangle(seed), nest(seed)))
  for at, item in start.mine.items {
    var mine = copy start.mine
    match generator.below(3) {
      0 => _ = mine.items.remove(at)
      1 => mine.items[at].place = pick(edit generator, start.mine.items).place
      else => generator.shuffle(edit mine.items[generator.below(mine.items.size)].place)
    }

    if first_moved(Search(item.id, start, mine)) is some((row, on)) {
      expect moved_rows(item.id, Scene { ..start, on: on }, mine).has(row.id)
      expect not row.is_built_in()
    } else {
      expect every_setup(start).all(setup => moved_rows(item.id, setup, mine).is_empty())
    }
  }
}

test "she's told of the row that went along, and not of one that it passed" {
  start = scene_of([
    command("me.lead", "inside editor.file, after editor.open"),
    command("a.passed", "inside editor.file, before editor.quit"),
    command("b.tail", "inside editor.file, after me.lead"),
    command("c.idle", "inside editor.tools"),
  ])
  mine = placing.delete("me.lead", start).mine
  messages = [["a", "b", "c"].list(), ["c"], []].map(off => {
    search = Search("me.lead", switched_off(off.map(id => Text(id)), start), mine)
    (row, on) = first_moved(search) else panic("it has lost its anchor")
    search.message(row, on)
  })

  expect messages == ["only B", "only A and B", "every plugin"].map(on => {
    "Deleting “lead” also moved “tail”, in the setup with {on} on."
  })
}
