// The changes to her requests that the searches try.
import ../layout { Asked }
import ../plugin { Item, Plugin, Request }

// A rewrite has new versions of one or two of her items.
pub type Rewrite = List<Item>

pub fn applied(rewrite: [Item], mine: Plugin) -> Plugin {
  items = mine.items.map(item => rewrite.first_where(one => one.id == item.id) else item)
  Plugin { id: mine.id, name: mine.name, items }
}

// Makes a rewrite of each item by itself.
pub fn singly(items: [Item]) -> List<Rewrite> { items.map(item => [item].list()) }

pub fn withdrawing(asked: Asked, mine: Plugin) -> Rewrite {
  [without(mine.item(asked.asker), request => request == asked.request)]
}

pub fn without(item: Item, is_lost: fn(Request) -> Bool) -> Item {
  Item { ..item, place: item.place.filter(request => not is_lost(request)) }
}

// A request that comes last leaves the item's seat alone.
pub fn with_last(item: Item, request: Request) -> Item {
  Item { ..item, place: item.place.filter(other => other != request) + [request] }
}

// Requests that come first, after those for a menu, give the item a new seat.
pub fn with_first(item: Item, requests: [Request]) -> Item {
  rest = item.place.filter(other => not requests.has(other))
  Item {
    ..item,
    place: rest.filter(one => one.is_for_menu())
      + requests
      + rest.filter(one => not one.is_for_menu()),
  }
}
