// Suggests requests that might put an item in a gap, with the sturdiest first.
import ./plugin { Item, Request, editor_id, owner_of }

// A gap in a menu. `above` and `below` hold the rows on each side of it, from the nearest outward.
pub data Gap { author: Text, menu: Text, above: List<Item>, below: List<Item> }

pub fn gap_of(id: Str, rows: [Item], author: Str, menu: Str) -> Gap {
  position = rows.find_where(row => row.id == id) else panic("an item is among its menu's rows")
  Gap { author, menu, above: rows[..position].reversed(), below: rows[position + 1..] }
}

// Counts the rows in `had` that are on the other side of an item in `has`.
pub fn rows_passed(id: Text, had: [Text], has: [Text]) -> Int {
  had.count(row => is_above(row, id, had) != is_above(row, id, has))
}

fn is_above(upper: Text, lower: Text, ids: [Text]) -> Bool {
  ids.first_where(id => id == upper or id == lower) == upper
}

// The editor's items and the author's are always loaded, and a plugin's are whenever its menu is.
fn Gap.is_always_loaded(self, id: Str) -> Bool {
  owner = owner_of(id)
  owner == editor_id or owner == @author or owner == owner_of(@menu)
}

// Whether a row is in this menu whenever the menu exists.
fn Gap.is_always_here(self, row: Item) -> Bool {
  first_choice = row.place.first_where(request => request.is_for_menu())
  @is_always_loaded(row.id) and first_choice?.anchor == @menu
}

// Returns the ids of the rows that are always here, and that no other plugin can move. If there are
// none, being always here has to do.
fn Gap.steady_rows(self) -> List<Text> {
  rows = @above + @below
  here = rows.filter(row => @is_always_here(row))
  ids = here.map(row => row.id)
  var shaky = rows.filter(row => {
    not ids.has(row.id) or neighbors_named(row).any(id => not ids.has(id) and not is_editors(id))
  })

  // A request can move either of its two rows, unless that's the editor's.
  var steady = here.filter(row => not shaky.has(row))
  while shaky.pop() is some(moving) {
    shaky.extend(steady.filter(row => not row.is_built_in() and are_tied(row, moving)))
    steady.retain(row => row.is_built_in() or not are_tied(row, moving))
  }

  if steady.is_empty() { ids } else { steady.map(row => row.id) }
}

fn is_editors(id: Str) -> Bool { owner_of(id) == editor_id }

fn neighbors_named(row: Item) -> List<Text> { row.for_places().map(request => request.anchor) }

fn are_tied(one: Item, other: Item) -> Bool {
  neighbors_named(one).has(other.id) or neighbors_named(other).has(one.id)
}

// Names the nearest steady row on each side, with the better of the two first.
pub fn Gap.steady_requests(self) -> List<Request> { @nearest_of(@steady_rows()) }

pub fn Gap.nearest_of(self, ids: [Text]) -> List<Request> {
  var found = List<(Int, Request)>()
  if @above.find_where(row => ids.has(row.id)) is some(distance) {
    row = @above[distance]
    found.push((@cost(row, distance), Request { relation: :after, anchor: row.id }))
  }

  if @below.find_where(row => ids.has(row.id)) is some(distance) {
    row = @below[distance]
    found.push((@cost(row, distance), Request { relation: :before, anchor: row.id }))
  }

  found.sorted_by(one => one.0).map(one => one.1)
}

// A nearer row is better. Of two as near, the author's own is likelier to move than the editor's,
// and a divider means least to someone who reads the manifest.
fn Gap.cost(self, row: Item, distance: Int) -> Int {
  3 * distance + if row.kind == :divider { 2 } else if owner_of(row.id) == @author { 1 } else { 0 }
}

// One steady anchor is best, even if it's the editor's row beyond hers. If other rows crowd it, a
// neighbor is named as well, and failing that both neighbors are. An item sits beside the first of
// its anchors, so each order is worth a try.
pub fn Gap.suggestions(self) -> List<List<Request>> {
  var neighbors = List<Request>()
  if @below.first() is some(row) {
    neighbors.push(Request { relation: :before, anchor: row.id })
  }

  if @above.first() is some(row) { neighbors.push(Request { relation: :after, anchor: row.id }) }

  steady = @steady_requests()
  built_in = (@above + @below).map(row => row.id).filter(id => is_editors(id))
  var suggested = List<List<Request>>()
  for main in steady + @nearest_of(built_in) { suggested.push_unique([main]) }
  for main in steady {
    for neighbor in neighbors {
      if neighbor != main { suggested.extend([[main, neighbor], [neighbor, main]]) }
    }
  }

  suggested.sort_by(requests => requests.count(one => not @is_always_loaded(one.anchor)))
  suggested.push(neighbors + steady.first_items(1).filter(main => not neighbors.has(main)))
  suggested
}
