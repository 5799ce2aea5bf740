// Suggests rewrites that might keep her items in order, with the gentlest first.
import ../layout { Layout }
import ../plugin { Item, Plugin, Request, owner_of }
import ./anchors
import ./rewrites { Rewrite, singly, with_first, with_last, without }
import ./sketch { Order, Sketch, is_fixture }

// Has one of the two name the other, and by choice the one that she moved.
pub fn tied(order: Order, moved: Str, mine: Plugin) -> List<Rewrite> {
  ties = [
    (order.lower, Request { relation: :after, anchor: order.upper }),
    (order.upper, Request { relation: :before, anchor: order.lower }),
  ].sorted_by(((id, _)) => id != moved)

  singly(ties.map(((id, request)) => with_last(mine.item(id), request)))
    + singly(ties.map(((id, request)) => with_first(mine.item(id), [request])))
}

// Gives an item an anchor for the place that it has in these menus: a fixture, or else one of her
// items that stayed.
pub fn anchored(item: Item, moved: Str, menus: Layout) -> List<Rewrite> {
  gap = anchors.gap_in(menus, item.id)
  requests = gap.best_of(row => is_fixture(row, gap.menu, gap.author))
    + gap.best_of(row => owner_of(row) == gap.author and row != moved)

  singly(requests.map(request => with_last(item, request)))
    + singly(requests.map(request => with_first(item, [request])))
}

// Gives an item back a request that held it in these earlier menus, and that names one of hers.
pub fn restored(id: Str, former: Layout, mine: Plugin) -> List<Rewrite> {
  requests = former.rulings
    .filter(ruling => ruling.verdict == :honored and former.items[ruling.ask.asker].id == id)
    .map(ruling => ruling.ask.request)
    .filter(request => not request.is_for_menu() and mine.find(request.anchor) is not none)

  singly(requests.map(request => with_last(mine.item(id), request)))
}

// Stops two items naming each other, and looks for another way to hold one of them on screen.
pub fn parted(
  order: Order,
  moved: Str,
  screen: Layout,
  small: Sketch,
  mine: Plugin,
) -> List<Rewrite> {
  upper = without(mine.item(order.upper), request => request.anchor == order.lower)
  lower = without(mine.item(order.lower), request => request.anchor == order.upper)
  var suggested: List<Rewrite> = [[copy upper, copy lower]]
  for (item, other) in [(upper, lower), (lower, upper)].sorted_by(((one, _)) => one.id != moved) {
    if screen.menu_of(item.id) is none { continue }
    var gap = anchors.gap_in(screen, item.id)
    gap.rows.retain(row => row.id != other.id and small.has(row.id))
    theirs = gap.ids().filter(row => owner_of(row) != mine.id)
    for beside in gap.suggestions() { suggested.push([with_instead(item, beside, theirs), other]) }
  }

  suggested
}

// Holds two items in order in another plugin's submenu by its own rows, where they can't name each
// other. Those come first that take away none of her requests.
pub fn reseated(order: Order, former: Layout, mine: Plugin) -> List<Rewrite> {
  fixtures = former.rows_with(order.upper).filter(row => is_fixture(row, order.menu, mine.id))
  pair = [order.upper, order.lower]
  near = pair.flat_map(id => anchors.gap_in(former, id).best_of(row => fixtures.has(row)))
  beyond = near.map(request => Request {
    ..request,
    relation: if request.relation == :after { :before } else { :after },
  })

  had = former.items.filter(item => pair.has(item.id))
  choices = Set.of(near + beyond)
    .keys()
    .flat_map(request => pair.map(id => (id, request)))
    .sorted_by(((id, request)) => {
      had.any(
        item => item.id == id and item.place.any(one => one != request and fixtures.has(one.anchor))
      )
    })

  singly(choices.map(((id, request)) => with_instead(mine.item(id), [request], fixtures)))
}

// Seats an item by new requests, which replace any for a place beside these rows.
fn with_instead(item: Item, beside: [Request], rows: [Text]) -> Item {
  with_first(
    without(item, request => not request.is_for_menu() and rows.has(request.anchor)),
    beside,
  )
}
