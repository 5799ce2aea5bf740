// Suggests requests that might put an item in a gap, with the sturdiest first.
import ./plugin { Item, Request, editor_id, owner_of }

// A gap in a menu. `above` and `below` hold the rows on each side of it, from the nearest outward.
pub data Gap { author: Text, menu: Text, above: List<Item>, below: List<Item> }

// The editor's items and the author's are always loaded, and a plugin's are whenever its menu is.
fn Gap.is_always_loaded(self, id: Str) -> Bool {
  owner = owner_of(id)
  owner == editor_id or owner == @author or owner == owner_of(@menu)
}

// Whether a row is in this menu whenever the menu exists, without depending on another plugin for
// its own place.
fn Gap.is_steady(self, row: Item) -> Bool {
  first_choice = row.place.first_where(request => request.relation == :inside) else return false
  beside = row.place.filter(request => request.relation != :inside)
  @is_always_loaded(row.id)
    and first_choice.anchor == @menu
    and (beside.is_empty() or beside.any(request => @is_always_loaded(request.anchor)))
}

// Names the nearest steady row on each side, with the better of the two first.
pub fn Gap.steady_requests(self) -> List<Request> {
  var found = List<(Int, Request)>()
  if @above.find_where(row => @is_steady(row)) is some(distance) {
    row = @above[distance]
    found.push((@cost(row, distance), Request { relation: :after, anchor: row.id }))
  }

  if @below.find_where(row => @is_steady(row)) is some(distance) {
    row = @below[distance]
    found.push((@cost(row, distance), Request { relation: :before, anchor: row.id }))
  }

  found.sorted_by(one => one.0).map(one => one.1)
}

// A nearer row is better. Of two as near, the author's own is likelier to move than the editor's,
// and a divider means least to someone who reads the manifest.
fn Gap.cost(self, row: Item, distance: Int) -> Int {
  3 * distance + if row.kind == :divider { 2 } else if owner_of(row.id) == @author { 1 } else { 0 }
}

// One steady anchor is best. If other rows crowd it, a neighbor is named as well, and failing that
// both neighbors are. An item sits beside the first of its anchors, so each order is worth a try.
pub fn Gap.suggestions(self) -> List<List<Request>> {
  var neighbors = List<Request>()
  if @below.first() is some(row) {
    neighbors.push(Request { relation: :before, anchor: row.id })
  }

  if @above.first() is some(row) { neighbors.push(Request { relation: :after, anchor: row.id }) }

  steady = @steady_requests()
  var suggested = List<List<Request>>()
  for main in steady { suggested.push([main]) }
  for main in steady {
    for neighbor in neighbors {
      if neighbor != main { suggested.extend([[main, neighbor], [neighbor, main]]) }
    }
  }

  suggested.sort_by(requests => requests.count(one => not @is_always_loaded(one.anchor)))
  suggested.push(neighbors + steady.first_items(1).filter(main => not neighbors.has(main)))
  suggested
}
