// Suggests changes to her requests that might keep her items in order, with the gentlest first.
import ./anchors
import ./layout { Layout }
import ./plugin { Item, Plugin, Request, owner_of }
import ./sketch { Order, Sketch, is_fixture }

// Has one of the two name the other, and by choice the one that she moved. A request that comes
// last leaves the item's seat alone.
pub fn tied(order: Order, moved: Str, mine: Plugin) -> List<Plugin> {
  ties = [
    (order.lower, Request { relation: :after, anchor: order.upper }),
    (order.upper, Request { relation: :before, anchor: order.lower }),
  ].sorted_by(((id, _)) => id != moved)

  ties.map(((id, request)) => with_last(id, request, mine))
    + ties.map(((id, request)) => with_first(id, request, mine))
}

// Gives an item an anchor for the place that it has in these menus: a fixture, or else one of her
// items that stayed.
pub fn anchored(id: Str, moved: Str, menus: Layout, mine: Plugin) -> List<Plugin> {
  requests = nearest(id, menus, (row, menu) => is_fixture(row, menu, mine.id))
    + nearest(id, menus, (row, _) => owner_of(row) == mine.id and row != moved)

  requests.map(request => with_last(id, request, mine))
    + requests.map(request => with_first(id, request, mine))
}

// Gives an item back a request that held it in these earlier menus, and that names one of hers.
pub fn restored(id: Str, former: Layout, mine: Plugin) -> List<Plugin> {
  former.rulings
    .filter(ruling => ruling.verdict == :honored and former.items[ruling.ask.asker].id == id)
    .map(ruling => ruling.ask.request)
    .filter(request => not request.is_for_menu() and mine.find(request.anchor) is not none)
    .map(request => with_last(id, request, mine))
}

// Stops two items naming each other, and looks for another way to hold one of them on screen.
pub fn parted(
  order: Order,
  moved: Str,
  screen: Layout,
  small: Sketch,
  mine: Plugin,
) -> List<Plugin> {
  pairs =
    [(order.upper, order.lower), (order.lower, order.upper)].sorted_by(((id, _)) => id != moved)
  var apart = copy mine
  for (id, other) in pairs {
    apart = rewritten(id, apart, place => place.filter(request => request.anchor != other))
  }

  var suggested: List<Plugin> = [apart]
  for (id, other) in pairs {
    menu = screen.menu_of(id) else continue
    rows = rows_of(menu, screen).filter(row => row.id != other and small.has(row.id))
    theirs = rows.map(row => row.id).filter(row => owner_of(row) != mine.id)
    for beside in anchors.gap_of(id, rows, mine.id, menu).suggestions() {
      suggested.push(with_instead(id, beside, theirs, apart))
    }
  }

  suggested
}

// Holds two items in order in another plugin's submenu by its own rows, where they can't name each
// other. Those come first that take away none of her requests.
pub fn reseated(order: Order, former: Layout, mine: Plugin) -> List<Plugin> {
  fixtures = rows_of(order.menu, former)
    .map(row => row.id)
    .filter(row => is_fixture(row, order.menu, mine.id))
  pair = [order.upper, order.lower]
  near = pair.flat_map(id => nearest(id, former, (row, _) => fixtures.has(row)))
  beyond = near.map(request => Request {
    ..request,
    relation: if request.relation == :after { :before } else { :after },
  })

  choices = Set.of(near + beyond).keys().flat_map(request => pair.map(id => (id, request)))
  had = former.items.filter(item => pair.has(item.id))
  choices
    .sorted_by(((id, request)) => {
      had.any(
        item => item.id == id and item.place.any(one => one != request and fixtures.has(one.anchor))
      )
    })
    .map(((id, request)) => with_instead(id, [request], fixtures, mine))
}

pub fn without(id: Str, request: Request, mine: Plugin) -> Plugin {
  rewritten(id, copy mine, place => place.filter(other => other != request))
}

fn rows_of(menu: Str, menus: Layout) -> List<Item> {
  menus.items_in(:menu(menus.find(menu) else panic("an item is in that menu")))
}

// Names the nearest row that will do on each side of her item, given the row's id and the menu's.
fn nearest(id: Str, menus: Layout, will_do: fn(Str, Str) -> Bool) -> List<Request> {
  menu = menus.menu_of(id) else panic("only an item in a menu needs an anchor")
  rows = rows_of(menu, menus)
  ids = rows.map(row => row.id).filter(row => will_do(row, menu))
  anchors.gap_of(id, rows, owner_of(id), menu).nearest_of(ids)
}

fn with_last(id: Str, request: Request, mine: Plugin) -> Plugin {
  rewritten(id, mine, place => place.filter(other => other != request) + [request])
}

fn with_first(id: Str, request: Request, mine: Plugin) -> Plugin {
  with_instead(id, [request], [], mine)
}

// Seats an item by new requests, which replace any that name these rows.
fn with_instead(id: Str, beside: [Request], rows: [Text], mine: Plugin) -> Plugin {
  rewritten(id, mine, place => {
    kept = place.filter(other => not other.is_for_menu() and not rows.has(other.anchor))
    place.filter(other => other.is_for_menu())
      + beside
      + kept.filter(other => not beside.has(other))
  })
}

fn rewritten(id: Str, take mine: Plugin, change: fn([Request]) -> List<Request>) -> Plugin {
  edit item = mine.item(id)
  item.place = change(item.place)
  mine
}
