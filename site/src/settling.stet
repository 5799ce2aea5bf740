// Brings items back to their seats, as far as the granted requests allow. They sit down one at a
// time, and none is moved again, so an item that can't have its seat doesn't unseat others.
import ./ordering { Link, Ordering }
import ./seating { Plan }

// The ranks depend only on what was granted, and not on the moves that were made to grant it.
pub fn ranks_nearest(plan: Plan, order: Ordering) -> List<Size> {
  proved require order.ranks.size == plan.seats.size
  claim terminates
  claim never panics

  if order.granted.all(link => plan.ranks[link.upper()] < plan.ranks[link.lower()]) {
    return plan.ranks
  }

  count = plan.seats.size
  heights = order.granted.map(link => order.ranks[link.upper()])
  links = heights.sorted_indexes((a, b) => a < b).map(index => order.granted[index])

  // An item that can't have its seat leads a party, of those whose seats hang from it. All the
  // others are one party, with no leader.
  var leaders = List.filled_by(count, _ => no_leader)
  var rows = List<Size>()
  for item in turns(plan, links) {
    if plan.seats[item] is some(seat) { leaders[item] = leaders[seat.anchor] }
    wanted = planned_gap(item, rows, plan, leaders)
    (first, last) = open_gaps(item, rows, links, count)
    gap = min(max(wanted, first), last)
    if gap != wanted { leaders[item] = item }
    rows.insert(gap, item)
  }

  var ranks = List.filled(count, Size(0))
  for rank, item in rows { ranks[item] = rank }

  ranks
}

spec fn are_within(links: [Link], count: Int) -> Bool {
  every link in links { link.asker < count and link.anchor < count }
}

const no_leader: Size? = none

// An item's turn comes after those that it names, so that it's the asker who gives way. Where they
// name each other, it waits only for its seat's anchor. Seats form no loop, so one can always sit.
fn turns(plan: Plan, links: [Link]) -> List<Size> {
  proved require are_within(links, plan.seats.size)
  claim result.size == plan.seats.size and every item in result { item < plan.seats.size }
  claim terminates
  claim never panics

  count = plan.seats.size
  var named = List.filled(count, List<Size>())
  for link in links {
    invariant every anchors in named {
      every anchor in anchors { anchor < count }
    }

    named[link.asker].push(link.anchor)
  }

  var has_sat = List.filled(count, false)
  var waiting = List.filled_by(count, item => Size(item)), taken = List<Size>()
  while not waiting.is_empty() {
    at = waiting.find_where(item => {
      can_sit(item, plan, has_sat) and named[item].all(anchor => has_sat[anchor])
    })
      else waiting.find_where(item => can_sit(item, plan, has_sat))
      else 0

    item = waiting.remove(at)
    has_sat[item] = true
    taken.push(item)
  }

  taken
}

fn can_sit(item: Size, plan: Plan, has_sat: [Bool]) -> Bool {
  if plan.seats[item] is some(seat) { has_sat[seat.anchor] } else { true }
}

// A party keeps to the plan's order, and each member sits next to the one on its anchor's side.
fn planned_gap(item: Size, rows: [Size], plan: Plan, leaders: [Size?]) -> Int {
  proved require item < leaders.size == plan.seats.size and every row in rows { row < leaders.size }

  (leader, rank) = (leaders[item], plan.ranks[item])
  if plan.seats[item] is some(seat) and seat.is_below {
    gap_after(rows.find_last_where(row => leaders[row] == leader and plan.ranks[row] < rank))
  } else {
    rows.find_where(row => leaders[row] == leader and plan.ranks[row] > rank) else rows.size
  }
}

// Returns the first and last gaps that an item may take. Links count even by way of items that are
// still to sit, which leaves each of those a gap. `links` go from top to bottom.
fn open_gaps(item: Size, rows: [Size], links: [Link], count: Size) -> (Int, Int) {
  proved require are_within(links, count) and every row in rows { row < count }
  claim 0 <= result.0 and 0 <= result.1 <= rows.size
  claim never panics

  var is_above = List.filled(count, false), is_below = List.filled(count, false)
  for link in links {
    if link.upper() == item or is_below[link.upper()] { is_below[link.lower()] = true }
  }

  for _, link in reverse links {
    if link.lower() == item or is_above[link.lower()] { is_above[link.upper()] = true }
  }

  first = gap_after(rows.find_last_where(row => is_above[row]))
  (first, rows.find_where(row => is_below[row]) else rows.size)
}

fn gap_after(position: Int?) -> Int {
  if position is some(row) { row + 1 } else { 0 }
}
