// Decides which way round each pair of her items should be after a change.
import ./change { Change }
import ./sketch { Order }

// A needed order has to hold. For a preferred one, the opposite will do if it's in every setup.
pub data Aims { needed: Set<Order> = Set(), preferred: Set<Order> = Set() }

pub fn Aims.new(change: Change) -> Aims {
  var aims = Aims {}
  for seen in change.landed.outlook.orders {
    if aims.for_pair(seen) is none { aims.decide(seen, change) }
  }

  aims
}

pub fn Aims.for_pair(self, seen: Order) -> Order? {
  [seen, seen.reversed()].first_where(order => @needed.has(order) or @preferred.has(order))
}

pub fn Aims.for_item(self, id: Str) -> List<Order> {
  (@needed.keys() + @preferred.keys()).filter(order => order.has(id))
}

fn Aims.decide(edit self, seen: Order, change: Change) {
  // Pairs that the drop says nothing about keep their order, if they had just one. A swap that they
  // had is left for her to mend, unless their requests are being rewritten anyway.
  if not change.is_moved_in(seen) {
    had = [seen, seen.reversed()].filter(order => change.earlier.orders.has(order))
    if had is [only] {
      @needed.add(only)
    } else if change.touched.has(seen.upper) or change.touched.has(seen.lower) {
      @preferred.add(seen)
    }

    return
  }

  // The screen also gives an order for the menu that a submenu's items fall back to.
  screen = change.landed.screen
  on_screen = if change.lines[seen.upper] < change.lines[seen.lower] {
    seen
  } else {
    seen.reversed()
  }

  if not [seen.upper, seen.lower].all(id => change.is_under(seen.menu, id)) {
    @preferred.add(seen)
  } else if screen.menu_of(seen.upper) == screen.menu_of(seen.lower) {
    @needed.add(on_screen)
  } else {
    @preferred.add(on_screen)
  }
}
