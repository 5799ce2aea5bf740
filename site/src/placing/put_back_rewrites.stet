// Suggests small rewrites that might put a row back where it was in one setup.
import ../layout { Layout }
import ../plugin { Item, Plugin, Request, owner_of }
import ./anchors { nearest }
import ./rewrites { Rewrite, singly, with_first, with_last, without }
import ./sketch { is_fixture }

// Her items that are further from the row than these seldom have a hand in it.
const most_suspects = 5

// The menu in which `row` is out of place, with its rows before and after she moved an item. As in
// a drop, the fallback group is no menu.
pub data Site { row: Text, menu: Text?, former: List<Text>, rows: List<Text> }

pub fn Site.new(row: Text, former: Layout, menus: Layout) -> Site {
  Site { row, menu: menus.menu_of(row), former: former.rows_with(row), rows: menus.rows_with(row) }
}

// The moved item gives way first. `start` is her plugin before she moved it.
pub fn Site.suggestions(
  self,
  moved: Text,
  screen: Layout,
  start: Plugin,
  mine: Plugin,
) -> List<Rewrite> {
  hers = mine.items.filter(item => @rows.has(item.id)).sorted_by(item => @distance_to(item.id))
  suspects = hers.filter(item => item.id != moved).first_items(most_suspects)
  yielding =
    hers.filter(item => item.id == moved).flat_map(item => @yielding(item, suspects, screen))
  held = suspects.flat_map(item => @held(item, moved, screen, start))
  restored = suspects.flat_map(item => @restored(item, moved, start))

  // One item may have to let go of a row before another can hold it.
  letting_go = yielding.filter(item => item.place.size < mine.item(moved).place.size)
  singly(yielding + held + restored) + pairs(restored, yielding) + pairs(held, letting_go)
}

fn pairs(ones: [Item], others: [Item]) -> List<Rewrite> {
  ones.flat_map(one => others.map(other => [copy one, other].list()))
}

fn Site.distance_to(self, id: Text) -> Int {
  (some(from), some(to)) = (@rows.find(@row), @rows.find(id)) else panic("both are in the menu")
  (from - to).abs()
}

// The moved item may lose any request about this menu, and go by those that it's tied to instead.
fn Site.yielding(self, item: Item, suspects: [Item], screen: Layout) -> List<Item> {
  (author, loose) = (owner_of(item.id), @about_rows(item.place))
  partners = suspects.filter(other => {
    other.id == @row
      or other.place.any(one => one.anchor == item.id)
      or loose.any(one => one.anchor == other.id)
  })

  var gains = partners.flat_map(other => {
    [
      Request { relation: :before, anchor: other.id },
      Request { relation: :after, anchor: other.id },
    ] + nearest(other.id, @former, row => is_fixture(row, @menu, author))
  })

  if item.id == @row {
    gains += @about_rows(around(item.id, @menu, @former, item.id))
  }

  // If it needs another plugin's row on screen, the one on its other side may do as well.
  (shown, menu) = (screen.rows_with(item.id), screen.menu_of(item.id))
  is_crowded =
    loose.any(one => owner_of(one.anchor) != author and not is_fixture(one.anchor, @menu, author))
  gains += nearest(item.id, shown, row => owner_of(row) == author)
  gains += nearest(item.id, shown, row => is_crowded or is_fixture(row, menu, author))
  variants(item, loose, gains)
}

// An item that she didn't touch loses only a request that's new, or that names the moved one. It
// may name the rows that are around it, or what it or the moved item used to name.
fn Site.held(self, item: Item, moved: Str, screen: Layout, start: Plugin) -> List<Item> {
  had = start.item(item.id).place
  loose = @about_rows(item.place).filter(one => one.anchor == moved or not had.has(one))
  var gains = @about_rows(around(item.id, @menu, @former, moved) + had + start.item(moved).place)

  // What it loses here may be what holds it on screen.
  if not loose.is_empty() and screen.menu_of(item.id) is some(menu) {
    gains += around(item.id, menu, screen.rows_with(item.id), moved)
  }

  variants(item, loose, gains)
}

// Names the nearest fixtures, rows of any kind, and rows that aren't hers.
fn around(id: Text, menu: Text?, rows: [Text], moved: Str) -> List<Request> {
  nearest(id, rows, row => is_fixture(row, menu, owner_of(id)))
    + nearest(id, rows, row => row != moved)
    + nearest(id, rows, row => owner_of(row) != owner_of(id))
}

// Gives an item its old requests, without those that named the moved one, or with that one's own in
// their stead.
fn Site.restored(self, item: Item, moved: Str, start: Plugin) -> List<Item> {
  had = start.item(item.id).place
  inherited =
    @about_rows(start.item(moved).place).filter(one => one.anchor != item.id and not had.has(one))
  Set.of([[], inherited])
    .keys()
    .map(instead => had.flat_map(one => if one.anchor == moved { instead } else { [one] }))
    .map(place => Item { ..item, place })
    .filter(one => one != item)
}

fn Site.about_rows(self, requests: [Request]) -> List<Request> {
  Set.of(requests).keys().filter(one => not one.is_for_menu() and @rows.has(one.anchor))
}

// Takes away one of the loose requests, or all or none of them, and may add another.
fn variants(item: Item, loose: [Request], gains: [Request]) -> List<Item> {
  losses = [List<Request>()] + loose.map(one => [one].list()) + [loose.list()]
  plainer = losses.map(lost => without(item, request => lost.has(request)))
  var found = Set.of(plainer)
  for one in plainer {
    for gain in gains.filter(request => request.anchor != item.id) {
      found.add(with_last(one, gain))
      found.add(with_first(one, [gain]))
    }
  }

  found.keys().filter(one => one != item)
}
