// Proposes the order that items would like, before any request is heard. "After Save" is met by any
// row below Save, but its author means the next one, so each item has a seat beside its first
// anchor.
// Nothing that's proved depends on this order.
import ./plugin { Item }
import ./rulings { Home, index_of }

pub data Seat { anchor: Size, is_below: Bool }

// `ranks` has each item in its seat, and those that have none at the end.
pub type Plan { pub readonly seats: List<Seat?>, pub readonly ranks: List<Size> }
  claim @ranks.size == @seats.size and every taken in @seats {
    if taken is some(seat) { seat.anchor < @seats.size }
  }

// Going from an item to its seat's anchor, and on from there, ends at `root` after `steps` of them.
spec data Trail { root: Int, steps: Int }

// Seats never form a loop, which is why following them comes to an end.
type Seats { taken: List<Seat?>, trails: ProofOnly<List<Trail>> }
  claim @trails.size == @taken.size and every item, trail in @trails {
    trail.steps >= 0 and match @taken[item] {
      none => trail.root == item
      some(seat) => seat.anchor < @taken.size
        and @trails[seat.anchor].root == trail.root
        and @trails[seat.anchor].steps < trail.steps
    }
  }

pub fn plan(items: [Item], homes: [Home]) -> Plan {
  claim result.seats.size == items.size

  var seats = Seats {
    taken: List.filled_by(items.size, _ => no_seat),
    trails: proof_only(range_list(0, items.size).map(root => Trail { root, steps: 0 })),
  }

  for index, item in items {
    invariant seats.taken.size == items.size
    invariant every later in index..items.size { seats.taken[later] is none }

    // The editor's items stay as they're listed, so that plugins' items can come between them.
    if item.is_built_in() { continue }
    if seat_for(index, items, homes, seats) is some(seat) { seats.give(index, seat) }
  }

  addresses = List.filled_by(items.size, index => seats.address_of(index))
  var ranks = List.filled(items.size, Size(0))
  for rank, index in addresses.sorted_indexes((a, b) => a < b) { ranks[index] = rank }

  Plan { seats: seats.taken, ranks }
}

const no_seat: Seat? = none

// Passes over an anchor that's itself seated by way of this item.
fn seat_for(index: Size, items: [Item], homes: [Home], seats: Seats) -> Seat? {
  proved require index < items.size == seats.taken.size and seats.taken[index] is none
  claim if result is some(seat) {
    seat.anchor < items.size and seats.trails[seat.anchor].root != index
  }

  for request in items[index].place {
    if request.relation == :inside { continue }
    anchor = index_of(items, request.anchor) else continue
    if homes[anchor] == homes[index] and seats.root_of(anchor) != index {
      return Seat { anchor, is_below: request.relation == :after }
    }
  }

  none
}

fn Seats.give(edit self, item: Size, seat: Seat) {
  proved require item < @taken.size and @taken[item] is none
  proved require seat.anchor < @taken.size and @trails[seat.anchor].root != item
  claim @taken == (old @taken).with_item_at(item, some(seat))

  spec onward = @trails[seat.anchor]
  @taken[item] = seat
  @trails = proof_only(
    @trails.map(trail => {
      if trail.root != item { return trail }
      Trail { root: onward.root, steps: trail.steps + 1 + onward.steps }
    })
  )
}

fn Seats.root_of(self, item: Size) -> Size {
  proved require item < @taken.size
  claim result == @trails[item].root

  var current = item
  while @taken[current] is some(seat) {
    decreases @trails[current].steps

    current = seat.anchor
  }

  current
}

// An item's address is its anchor's and then one more step, which is negative if it's above the
// anchor. Each address ends in 0, so sorting puts an anchor between those above and below it. Of
// several items with the same anchor, the one that's listed first is nearest to it.
fn Seats.address_of(self, item: Size) -> List<Int> {
  proved require item < @taken.size

  var steps: List<Int> = [0]
  var current = item
  while @taken[current] is some(seat) {
    decreases @trails[current].steps

    distance = Int(current) + 1
    steps.push(if seat.is_below { distance } else { -distance })
    current = seat.anchor
  }

  steps.push(current)
  steps.reversed()
}
