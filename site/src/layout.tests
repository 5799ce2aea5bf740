import ./generators { Wishes, crowd, generated }
import ./worlds { command, editor, home, menu, merged }

fn file_menu(items: [Item]) -> Text {
  menus = merged(items)
  menus.ids_in(home(menus, "editor.file")).join(" ").replace("editor.", "")
}

test "an item sits beside its first anchor, and the first id is nearest" {
  expect file_menu([]) == "open save quit"
  expect file_menu([
    command("b.x", "inside editor.file, after editor.open"),
    command("a.x", "inside editor.file, after gone.x, after editor.open"),
    command("c.x", "inside editor.file, after a.x"),
    command("b.y", "inside editor.file, before editor.quit, after editor.open"),
    command("a.y", "inside editor.file, before editor.quit"),
    command("a.z", "inside editor.file"),
  ]) == "open a.x c.x b.x save b.y a.y quit a.z"
}

test "a second request settles a tie" {
  expect file_menu([
    command("a.x", "inside editor.file, after editor.open"),
    command("b.x", "inside editor.file, after editor.open, before a.x"),
  ]) == "open b.x a.x save quit"
}

test "items that lean on each other still sit by the editor's item that they name" {
  expect file_menu([
    command("a.x", "inside editor.file, before b.x, after editor.open"),
    command("b.x", "inside editor.file, before a.x, after editor.open"),
  ]) == "open a.x b.x save quit"
}

test "an item stays beside its anchor when another plugin's item has to leave its own" {
  expect file_menu([
    command("me.x", "inside editor.file, before editor.save"),
    command("z.x", "inside editor.file, before editor.quit, before editor.open"),
    command("z.y", "inside editor.file, after z.x"),
  ]) == "z.x z.y open me.x save quit"
}

test "what has no menu goes in the fallback group, and takes its own items along" {
  menus = merged([
    command("a.x"),
    menu("a.menu", "inside a.menu"),
    command("a.y", "inside a.menu"),
    command("a.z", "inside gone.menu"),
  ])
  expect menus.ids_in(:fallback) == ["a.x", "a.menu", "a.z"]
  expect menus.ids_in(home(menus, "a.menu")) == ["a.y"]
}

// Returns each id that someone could find by opening every menu, with the id of its menu.
fn walk(menus: Layout, from: Home, name: Str) -> List<(Text, Text)> {
  menus.rows(from).flat_map(row => {
    id = menus.items[row].id
    [(id, Text(name))] + walk(menus, :menu(row), id)
  })
}

test "whatever plugins ask, the menus as a person reads them match the rulings" (
  wishes: [Wishes; 7],
) {
  plugins = generated(wishes)
  menus = merge(editor(), plugins)
  seen = walk(menus, :bar, "bar") + walk(menus, :fallback, "fallback")
  ids = seen.map(row => row.0)

  expect ids.size == 12 and Set.of(ids).size == 12
  expect merge(editor(), plugins.reversed()) == menus

  // No plugin can rearrange the editor's own items.
  expect ids.filter(id => id.starts_with("editor."))
    == ["editor.file", "editor.open", "editor.save", "editor.quit", "editor.tools"]

  for ruling in menus.rulings {
    request = ruling.ask.request
    asker = ids.find(menus.items[ruling.ask.asker].id) else panic("an item is lost")
    is_met = ids.find(request.anchor) is some(anchor) and match request.relation {
      :inside => seen[asker].1 == request.anchor
      :after => seen[asker].1 == seen[anchor].1 and asker > anchor
      :before => seen[asker].1 == seen[anchor].1 and asker < anchor
    }

    expect is_met == (ruling.verdict == :honored)
  }
}

// Returns an item's requests for a place that name a row of its own menu.
fn naming_rows(item: Item, rows: [Item]) -> List<Request> {
  item.place.filter(one => one.relation != :inside and rows.any(row => row.id == one.anchor))
}

// Whether going from anchor to anchor, in so many steps, leads from one row to another.
fn leans_on(from: Str, to: Str, rows: [Item], steps: Int) -> Bool {
  row = rows.first_where(row => row.id == from) else panic("an anchor is a row")
  from == to
    or (steps > 0 and naming_rows(row, rows).any(one => leans_on(one.anchor, to, rows, steps - 1)))
}

// Whether a request by either of two rows puts the one above the other.
fn is_held_above(upper: Item, lower: Item) -> Bool {
  upper.place.has(Request { relation: :before, anchor: lower.id })
    or lower.place.has(Request { relation: :after, anchor: upper.id })
}

test "an item is beyond one of the editor's rows from its seat only if a request holds it there" (
  seed: u64,
) {
  menus = crowd(seed).merged()
  rows = menus.items_in(home(menus, "editor.file"))
  for at, item in rows {
    if item.is_built_in() { continue }

    // Its seat is beside its first anchor, or at the end. Rows that name each other can't all be.
    var seat = rows.size
    if naming_rows(item, rows).first() is some(first) {
      if leans_on(first.anchor, item.id, rows, rows.size) { continue }
      seat = rows.find_where(row => row.id == first.anchor) else panic("an anchor is a row")
    }

    for between, row in rows {
      if not row.is_built_in() { continue }
      if at < between < seat {
        expect rows[at + 1..=between].any(lower => is_held_above(item, lower))
      } else if seat < between < at {
        expect rows[between..at].any(upper => is_held_above(upper, item))
      }
    }
  }
}
