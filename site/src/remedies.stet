// Suggests changes to her requests that might keep her items in order, with the gentlest first.
import ./plugin { Plugin, Request }
import ./sketch { Order }

// Has one of the two name the other, and by choice the one that she moved. A request that comes last
// leaves the item's seat alone.
pub fn tied(order: Order, moved: Str, mine: Plugin) -> List<Plugin> {
  ties = [
    (order.lower, Request { relation: :after, anchor: order.upper }),
    (order.upper, Request { relation: :before, anchor: order.lower }),
  ].sorted_by(((id, _)) => id != moved)

  ties.map(((id, request)) => with_last(id, request, mine))
    + ties.map(((id, request)) => with_first(id, request, mine))
}

fn with_last(id: Str, request: Request, mine: Plugin) -> Plugin {
  rewritten(id, mine, place => place.filter(other => other != request) + [request])
}

// The item sits beside this anchor, since only its requests for a menu come earlier.
fn with_first(id: Str, request: Request, mine: Plugin) -> Plugin {
  rewritten(id, mine, place => {
    place.filter(other => other.relation == :inside)
      + [request]
      + place.filter(other => other.relation != :inside and other != request)
  })
}

fn rewritten(id: Str, take mine: Plugin, change: fn([Request]) -> List<Request>) -> Plugin {
  edit item = mine.items.first_where(one => one.id == id) else panic("it's one of her items")
  item.place = change(item.place)
  mine
}
