// Suggests small changes to her requests that might put a row back where it was in one setup.
import ./layout { Layout }
import ./plugin { Item, Plugin, Request, owner_of }
import ./sketch { is_fixture }

// Her items that are further from the row than these seldom have a hand in it.
const most_suspects = 5

// The menu in which `row` is out of place, with its rows before and after she moved an item. The
// fallback group has no id.
pub data Site { row: Text, menu: Text, former: List<Text>, rows: List<Text> }

pub fn Site.new(row: Text, former: Layout, menus: Layout) -> Site {
  menu = menus.menu_of(row) else ""
  Site { row, menu, former: rows_with(row, former), rows: rows_with(row, menus) }
}

pub fn rows_with(id: Str, menus: Layout) -> List<Text> {
  menus.ids_in(menus.homes[menus.find(id) else panic("it's in the menus")])
}

// A nudge has new versions of one or two of her items.
pub type Nudge = List<Item>

pub fn applied(nudge: [Item], mine: Plugin) -> Plugin {
  items = mine.items.map(item => nudge.first_where(one => one.id == item.id) else item)
  Plugin { id: mine.id, name: mine.name, items }
}

// The moved item gives way first. `start` is her plugin before she moved it.
pub fn Site.nudges(self, moved: Text, screen: Layout, start: Plugin, mine: Plugin) -> List<Nudge> {
  hers = mine.items.filter(item => @rows.has(item.id)).sorted_by(item => @distance_to(item.id))
  suspects = hers.filter(item => item.id != moved).first_items(most_suspects)
  yielding =
    hers.filter(item => item.id == moved).flat_map(item => @yielding(item, suspects, screen))
  held = suspects.flat_map(item => @held(item, moved, screen, start))
  restored = suspects.flat_map(item => @restored(item, moved, start))

  // One item may have to let go of a row before another can hold it.
  letting_go = yielding.filter(item => item.place.size < mine.item(moved).place.size)
  (yielding + held + restored).map(item => [item].list())
    + pairs(restored, yielding)
    + pairs(held, letting_go)
}

fn pairs(ones: [Item], others: [Item]) -> List<Nudge> {
  ones.flat_map(one => others.map(other => [copy one, other].list()))
}

fn Site.distance_to(self, id: Text) -> Int {
  (some(from), some(to)) = (@rows.find(@row), @rows.find(id)) else panic("both are in the menu")
  (from - to).abs()
}

// The moved item may lose any request about this menu, and go by those that it's tied to instead.
fn Site.yielding(self, item: Item, suspects: [Item], screen: Layout) -> List<Item> {
  (author, loose) = (owner_of(item.id), @about_rows(item.place))
  partners = suspects.filter(other => {
    other.id == @row
      or other.place.any(one => one.anchor == item.id)
      or loose.any(one => one.anchor == other.id)
  })

  var gains = partners.flat_map(other => {
    [
      Request { relation: :before, anchor: other.id },
      Request { relation: :after, anchor: other.id },
    ] + beside(other.id, @former, row => is_fixture(row, @menu, author))
  })

  if item.id == @row {
    gains += @about_rows(around(item.id, @menu, @former, item.id))
  }

  // If it needs another plugin's row on screen, the one on its other side may do as well.
  (shown, menu) = (rows_with(item.id, screen), screen.menu_of(item.id) else "")
  is_crowded =
    loose.any(one => owner_of(one.anchor) != author and not is_fixture(one.anchor, @menu, author))
  gains += beside(item.id, shown, row => owner_of(row) == author)
  gains += beside(item.id, shown, row => is_crowded or is_fixture(row, menu, author))
  variants(item, loose, gains)
}

// An item that she didn't touch loses only a request that's new, or that names the moved one. It
// may name the rows that are around it, or what it or the moved item used to name.
fn Site.held(self, item: Item, moved: Str, screen: Layout, start: Plugin) -> List<Item> {
  had = start.item(item.id).place
  loose = @about_rows(item.place).filter(one => one.anchor == moved or not had.has(one))
  var gains = @about_rows(around(item.id, @menu, @former, moved) + had + start.item(moved).place)

  // What it loses here may be what holds it on screen.
  if not loose.is_empty() and screen.menu_of(item.id) is some(menu) {
    gains += around(item.id, menu, rows_with(item.id, screen), moved)
  }

  variants(item, loose, gains)
}

// Names the nearest fixtures, rows of any kind, and rows that aren't hers.
fn around(id: Text, menu: Str, rows: [Text], moved: Str) -> List<Request> {
  beside(id, rows, row => is_fixture(row, menu, owner_of(id)))
    + beside(id, rows, row => row != moved)
    + beside(id, rows, row => owner_of(row) != owner_of(id))
}

// Gives an item its old requests, without those that named the moved one, or with that one's own in
// their stead.
fn Site.restored(self, item: Item, moved: Str, start: Plugin) -> List<Item> {
  had = start.item(item.id).place
  inherited =
    @about_rows(start.item(moved).place).filter(one => one.anchor != item.id and not had.has(one))
  Set.of([[], inherited])
    .keys()
    .map(instead => had.flat_map(one => if one.anchor == moved { instead } else { [one] }))
    .map(place => Item { ..item, place })
    .filter(one => one != item)
}

fn Site.about_rows(self, requests: [Request]) -> List<Request> {
  Set.of(requests).keys().filter(one => not one.is_for_menu() and @rows.has(one.anchor))
}

// Takes away one of the loose requests, or all or none of them, and may add another. One that comes
// first gives the item a new seat.
fn variants(item: Item, loose: [Request], gains: [Request]) -> List<Item> {
  losses = [List<Request>()] + loose.map(one => [one].list()) + [loose.list()]
  kept = losses.map(lost => item.place.filter(one => not lost.has(one)))
  var places = Set.of(kept)
  for place in kept {
    for gain in gains.filter(one => one.anchor != item.id) {
      rest = place.filter(one => one != gain)
      places.add(rest + [gain])
      places.add(
        rest.filter(one => one.is_for_menu()) + [gain] + rest.filter(one => not one.is_for_menu())
      )
    }
  }

  places.keys().filter(place => place != item.place).map(place => Item { ..item, place })
}

// Names the nearest row that will do on each side of an item, if it's among these rows.
fn beside(id: Text, rows: [Text], will_do: fn(Str) -> Bool) -> List<Request> {
  at = rows.find(id) else return []
  var found = List<Request>()
  if rows[..at].last_where(row => will_do(row)) is some(anchor) {
    found.push(Request { relation: :after, anchor })
  }

  if rows[at + 1..].first_where(row => will_do(row)) is some(anchor) {
    found.push(Request { relation: :before, anchor })
  }

  found
}
