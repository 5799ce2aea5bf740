// Suggests requests that might put an item in a gap, with the sturdiest first.
import ../layout { Layout }
import ../plugin { Item, Request, editor_id, owner_of }

// The gap that the item with this id stands in, among a menu's rows from top to bottom.
pub data Gap { id: Text, rows: List<Item>, menu: Text, author: Text }

// Returns the gap that one of her items has in these menus.
pub fn gap_in(menus: Layout, id: Text) -> Gap {
  menu = menus.menu_of(id) else panic("only an item in a menu needs an anchor")
  Gap { id, rows: menus.items_in(menus.home_of(id)), menu, author: owner_of(id) }
}

// Names the nearest row that will do on each side of an item, if it's among these rows. The one
// above comes first.
pub fn nearest(id: Text, rows: [Text], will_do: fn(Str) -> Bool) -> List<Request> {
  at = rows.find(id) else return []
  var found = List<Request>()
  if rows[..at].last_where(row => will_do(row)) is some(anchor) {
    found.push(Request { relation: :after, anchor })
  }

  if rows[at + 1..].first_where(row => will_do(row)) is some(anchor) {
    found.push(Request { relation: :before, anchor })
  }

  found
}

// Counts the rows in `had` that are on the other side of an item in `has`.
pub fn rows_passed(id: Text, had: [Text], has: [Text]) -> Int {
  had.count(row => is_above(row, id, had) != is_above(row, id, has))
}

fn is_above(upper: Text, lower: Text, ids: [Text]) -> Bool {
  ids.first_where(id => id == upper or id == lower) == upper
}

// The editor's items and the author's are always loaded, and a plugin's are whenever its menu is.
fn Gap.is_always_loaded(self, id: Str) -> Bool {
  owner = owner_of(id)
  owner == editor_id or owner == @author or owner == owner_of(@menu)
}

// Whether a row is in this menu whenever the menu exists.
fn Gap.is_always_here(self, row: Item) -> Bool {
  first_choice = row.place.first_where(request => request.is_for_menu())
  @is_always_loaded(row.id) and first_choice?.anchor == @menu
}

// Returns the ids of the rows that are always here, and that no other plugin can move. If there are
// none, being always here has to do.
fn Gap.steady_rows(self) -> List<Text> {
  rows = @rows.filter(row => row.id != @id)
  here = rows.filter(row => @is_always_here(row))
  ids = here.map(row => row.id)
  var shaky = rows.filter(row => {
    not ids.has(row.id) or neighbors_named(row).any(id => not ids.has(id) and not is_editors(id))
  })

  // A request can move either of its two rows, unless that's the editor's.
  var steady = here.filter(row => not shaky.has(row))
  while shaky.pop() is some(moving) {
    shaky.extend(steady.filter(row => not row.is_built_in() and are_tied(row, moving)))
    steady.retain(row => row.is_built_in() or not are_tied(row, moving))
  }

  if steady.is_empty() { ids } else { steady.map(row => row.id) }
}

fn is_editors(id: Str) -> Bool { owner_of(id) == editor_id }

fn neighbors_named(row: Item) -> List<Text> { row.for_places().map(request => request.anchor) }

fn are_tied(one: Item, other: Item) -> Bool {
  neighbors_named(one).has(other.id) or neighbors_named(other).has(one.id)
}

pub fn Gap.ids(self) -> List<Text> { @rows.map(row => row.id) }

// Gives the same requests as `nearest`, but with the better of the two first.
pub fn Gap.best_of(self, will_do: fn(Str) -> Bool) -> List<Request> {
  nearest(@id, @ids(), will_do).sorted_by(request => @cost(request.anchor))
}

pub fn Gap.steady_requests(self) -> List<Request> {
  steady = @steady_rows()
  @best_of(id => steady.has(id))
}

// A nearer row is better. Of two as near, the author's own is likelier to move than the editor's,
// and a divider means least to someone who reads the manifest.
fn Gap.cost(self, id: Str) -> Int {
  at = @position_of(id)
  penalty = if @rows[at].kind == :divider { 2 } else if owner_of(id) == @author { 1 } else { 0 }
  3 * (at - @position_of(@id)).abs() + penalty
}

fn Gap.position_of(self, id: Str) -> Int {
  @rows.find_where(row => row.id == id) else panic("it's among the menu's rows")
}

// One steady anchor is best, even if it's the editor's row beyond hers. If other rows crowd it, a
// neighbor is named as well, and failing that both neighbors are. An item sits beside the first of
// its anchors, so each order is worth a try.
pub fn Gap.suggestions(self) -> List<List<Request>> {
  neighbors = nearest(@id, @ids(), _ => true).reversed()  // The one below is tried first.
  steady = @steady_requests()
  var suggested = List<List<Request>>()
  for main in steady + @best_of(is_editors) { suggested.push_unique([main]) }
  for main in steady {
    for neighbor in neighbors {
      if neighbor != main { suggested.extend([[main, neighbor], [neighbor, main]]) }
    }
  }

  suggested.sort_by(requests => requests.count(one => not @is_always_loaded(one.anchor)))
  suggested.push(neighbors + steady.first_items(1).filter(main => not neighbors.has(main)))
  suggested
}
