// Suggests changes to her requests that might keep her items in order, with the gentlest first.
import ./layout { Layout }
import ./placing
import ./plugin { Plugin, Request, owner_of }
import ./sketch { Order, is_fixture }

// Has one of the two name the other, and by choice the one that she moved. A request that comes last
// leaves the item's seat alone.
pub fn tied(order: Order, moved: Str, mine: Plugin) -> List<Plugin> {
  ties = [
    (order.lower, Request { relation: :after, anchor: order.upper }),
    (order.upper, Request { relation: :before, anchor: order.lower }),
  ].sorted_by(((id, _)) => id != moved)

  ties.map(((id, request)) => with_last(id, request, mine))
    + ties.map(((id, request)) => with_first(id, request, mine))
}

// Gives an item an anchor for the place that it has in these menus: a fixture, or else one of her
// items that stayed.
pub fn anchored(id: Str, moved: Str, menus: Layout, mine: Plugin) -> List<Plugin> {
  requests = nearest(id, menus, (row, menu) => is_fixture(row, menu, mine.id))
    + nearest(id, menus, (row, _) => owner_of(row) == mine.id and row != moved)

  requests.map(request => with_last(id, request, mine))
    + requests.map(request => with_first(id, request, mine))
}

// Names the nearest row that will do on each side of her item, given the row's id and the menu's.
fn nearest(id: Str, menus: Layout, will_do: fn(Str, Str) -> Bool) -> List<Request> {
  menu = placing.menu_of(id, menus) else panic("only an item in a menu needs an anchor")
  rows = menus.items_in(:menu(menus.find(menu) else panic("it's in that menu")))
  ids = rows.map(row => row.id).filter(row => will_do(row, menu))
  placing.gap_of(id, rows, owner_of(id), menu).nearest_of(ids)
}

fn with_last(id: Str, request: Request, mine: Plugin) -> Plugin {
  rewritten(id, mine, place => place.filter(other => other != request) + [request])
}

// The item sits beside this anchor, since only its requests for a menu come earlier.
fn with_first(id: Str, request: Request, mine: Plugin) -> Plugin {
  rewritten(id, mine, place => {
    place.filter(other => other.relation == :inside)
      + [request]
      + place.filter(other => other.relation != :inside and other != request)
  })
}

fn rewritten(id: Str, take mine: Plugin, change: fn([Request]) -> List<Request>) -> Plugin {
  edit item = mine.items.first_where(one => one.id == id) else panic("it's one of her items")
  item.place = change(item.place)
  mine
}
