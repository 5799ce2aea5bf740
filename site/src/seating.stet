// Proposes the order that items start in, before any request is heard. "After Save" is met by any
// row below Save, but its author means the next one, so each item starts beside its first anchor.
// Nothing that's proved depends on this order.
import ./plugin { Item }
import ./rulings { Home, index_of }

data Seat { anchor: Size, is_below: Bool }

pub fn starting_ranks(items: [Item], homes: [Home]) -> List<Size> {
  var seats = List.filled_by(items.size, _ => no_seat)
  for index, item in items {
    // The editor's items stay as they're listed, so that plugins' items can come between them.
    if not item.is_built_in() { seats[index] = seat_for(index, items, homes, seats) }
  }

  addresses = List.filled_by(items.size, index => address_of(index, seats))
  var ranks = List.filled(items.size, Size(0))
  for rank, index in addresses.sorted_indexes((a, b) => a < b) { ranks[index] = rank }

  ranks
}

const no_seat: Seat? = none

// Passes over an anchor that's itself seated by way of this item, so seats never form a loop.
fn seat_for(index: Size, items: [Item], homes: [Home], seats: [Seat?]) -> Seat? {
  for request in items[index].place {
    if request.relation == :inside { continue }
    anchor = index_of(items, request.anchor) else continue
    if homes[anchor] == homes[index] and not leans_on(anchor, index, seats) {
      return Seat { anchor, is_below: request.relation == :after }
    }
  }

  none
}

fn leans_on(item: Size, other: Size, seats: [Seat?]) -> Bool {
  var current = item
  while current != other {
    seat = seats[current] else return false
    current = seat.anchor
  }

  true
}

// An item's address is its anchor's and then one more step, which is negative if it's above the
// anchor. Each address ends in 0, so sorting puts an anchor between those above and below it. Of
// several items with the same anchor, the one that's listed first is nearest to it.
fn address_of(item: Size, seats: [Seat?]) -> List<Int> {
  var steps: List<Int> = [0]
  var current = item
  while seats[current] is some(seat) {
    distance = Int(current) + 1
    steps.push(if seat.is_below { distance } else { -distance })
    current = seat.anchor
  }

  steps.push(current)
  steps.reversed()
}
