// Finds the rows that a drag or a deletion has moved, though she didn't touch them.
import ./layout { Layout }
import ./plugin { Item, Plugin }
import ./reports { listed, quoted }
import ./scenes { Scene }
import ./setups

// Rows are known by their indexes in the earlier menus, where `upper` was above `lower`.
pub type Shift = left_menu(Size) | crossed(upper: Size, lower: Size)

pub fn Shift.rows(self) -> List<Size> {
  match self {
    :left_menu(row) => [row]
    :crossed(upper, lower) => [upper, lower]
  }
}

// `id` is the item that she dragged or deleted.
pub fn between(id: Str, earlier: Layout, later: Layout) -> List<Shift> {
  claim every shift: Shift { result.has(shift) == has_happened(shift, id, earlier, later) }

  count = earlier.items.size
  is_left = List.filled_by(count, row => is_untouched(row, id, earlier))
  ranks = List.filled_by(count, row => rank_in_same_menu(row, earlier, later))
  var found = List<Shift>()
  for upper in 0..count {
    invariant every shift: Shift {
      found.has(shift) == (first_row(shift) < upper and has_happened(shift, id, earlier, later))
    }

    if not is_left[upper] { continue }
    upper_rank = ranks[upper] else {
      found.push(:left_menu(upper))
      continue
    }

    for lower in 0..count {
      invariant every shift: Shift {
        found.has(shift)
          == (has_happened(shift, id, earlier, later)
            and (first_row(shift) < upper
              or (shift is :crossed(one, other) and one == upper and other < lower)))
      }

      if ranks[lower] is some(rank) and rank <= upper_rank and was_above(upper, lower, earlier) {
        if is_left[lower] { found.push(:crossed(upper, lower)) }
      }
    }
  }

  found
}

spec fn has_happened(shift: Shift, id: Str, earlier: Layout, later: Layout) -> Bool {
  match shift {
    :left_menu(row) => row < earlier.items.size
      and is_untouched(row, id, earlier)
      and rank_in_same_menu(row, earlier, later) is none

    :crossed(upper, lower) => upper < earlier.items.size
      and lower < earlier.items.size
      and is_untouched(upper, id, earlier)
      and is_untouched(lower, id, earlier)
      and was_above(upper, lower, earlier)
      and rank_in_same_menu(upper, earlier, later) is some(upper_rank)
      and rank_in_same_menu(lower, earlier, later) is some(lower_rank)
      and not (upper_rank < lower_rank)
  }
}

spec fn first_row(shift: Shift) -> Size {
  match shift {
    :left_menu(row) | :crossed(row, _) => row
  }
}

// Rows inside the item count as touched, however deep they are.
fn is_untouched(row: Size, id: Str, menus: Layout) -> Bool {
  menus.items[row].id != id
    and menus.menus_around(menus.homes[row]).all(menu => menus.items[menu].id != id)
}

fn was_above(upper: Size, lower: Size, menus: Layout) -> Bool {
  menus.ranks[upper] < menus.ranks[lower] and menus.homes[upper] == menus.homes[lower]
}

// The fallback group counts as a menu here.
fn rank_in_same_menu(row: Size, earlier: Layout, later: Layout) -> Size? {
  now = try later.find(earlier.items[row].id)
  is_same = match (earlier.homes[row], later.homes[now]) {
    (:menu(had), :menu(has)) => earlier.items[had].id == later.items[has].id
    (had, has) => had == has
  }

  if is_same { later.ranks[now] } else { none }
}

// Of rows that have changed places, it's the one that passed the most that seems to have moved. The
// editor's never do.
pub fn farthest(found: [Shift], earlier: Layout) -> Size? {
  claim (result is none) == found.is_empty()
  claim if result is some(row) {
    any shift in found { shift.rows().has(row) }
  }

  rows = found.flat_map(shift => shift.rows())
  var passed = List.filled(earlier.items.size, 0)
  for row in rows { passed[row] += 1 }

  rows.max_by(row => (not earlier.items[row].is_built_in(), passed[row]))
}

// Looks through every setup, one at a time, for a row that a change to her plugin has moved.
pub type Search { id: Text, start: Scene, mine: Plugin, waiting: List<Int> }
  // A setup is passed over only if nothing has moved in it.
  claim every setup in 0..setups.count(@start.loaded()) {
    @waiting.has(setup) or is_still(setup, @id, @start, @mine)
  }

spec fn is_still(setup: Int, id: Str, start: Scene, mine: Plugin) -> Bool {
  every shift: Shift {
    not has_happened(shift, id, menus_in(setup, start, start.mine), menus_in(setup, start, mine))
  }
}

fn menus_in(setup: Int, start: Scene, mine: Plugin) -> Layout {
  layout.merge(start.editor, setups.switched_on(setup, start.loaded()) + [mine])
}

pub type Step =
  | working(items: Int)  // It went through this many items.
  | moved(row: Item, on: List<Plugin>)

// The setup on screen is tried first, and then the simplest, which say most about the cause.
pub fn Search.new(id: Text, start: Scene, mine: Plugin) -> Search {
  claim result.id == id and result.start == start and result.mine == mine

  on_screen = setups.number_of(start.loaded(), start.off.map(one => one.id))
  all = List.filled_by(setups.count(start.loaded()), setup => Int(setup))
  Search { id, start, mine, waiting: all.sorted_by(one => (one != on_screen, one.count_ones())) }
}

// Tries one setup, or returns none if nothing has moved in any.
pub fn Search.try_next(edit self) -> Step? {
  claim @id == old @id and @start == old @start and @mine == old @mine
  claim if result is none {
    every setup in 0..setups.count(@start.loaded()) { is_still(setup, @id, @start, @mine) }
  }

  claim if result is some(:moved(_, _)) { not is_still(@waiting[0], @id, @start, @mine) }

  setup = try @waiting.first()
  earlier = menus_in(setup, @start, @start.mine)
  if farthest(between(@id, earlier, menus_in(setup, @start, @mine)), earlier) is some(row) {
    return :moved(earlier.items[row], setups.switched_on(setup, @start.loaded()))
  }

  _ = @waiting.remove(0)
  :working(2 * earlier.items.size)
}

pub fn Search.message(self, row: Item, on: [Plugin]) -> Text {
  item = @start.mine.item(@id)
  verb = if @mine.find(@id) is not none { "Dragging" } else { "Deleting" }
  plugins = if on.is_empty() {
    "no other plugins"
  } else if on.size == @start.loaded().size {
    "every plugin"
  } else {
    "only {listed(on.sorted_by(one => one.id).map(one => one.name))}"
  }

  "{verb} {quoted(item)} also moved {quoted(row)}, in the setup with {plugins} on."
}
