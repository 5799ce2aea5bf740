// Sorts the menus into the board's columns. Each menu in the bar has one, for itself and its
// submenus.
import ./layout { Layout }
import ./rulings { Home }

part proofs/columns

// The fallback group is drawn under the View menu, where there's most room.
const fallback_column = 2

pub fn of(menus: Layout) -> List<List<Home>> {
  require menus.rows(:bar).size > fallback_column

  // Whatever holds an item is listed once, apart from the bar, whose menus head the columns.
  claim every index, home in menus.homes {
    times_listed(if home == :bar { :menu(index) } else { home }, result) == 1
  }

  claim terminates
  claim never panics

  var columns = List<List<Home>>()
  bar = menus.rows(:bar)
  for at, menu in bar {
    invariant every home: Home {
      times_listed(home, columns)
        == Int(is_drawn(home, menus) and top_of(home, menus) is :menu(top) and bar[..at].has(top))
    }

    columns.push(with_submenus(:menu(menu), menus))
  }

  columns[fallback_column].append(with_submenus(:fallback, menus))
  columns
}

spec fn times_listed(home: Home, columns: [List<Home>]) -> Int {
  columns.sum(column => column.count_of(home))
}

fn with_submenus(top: Home, menus: Layout) -> List<Home> {
  proved require is_top(top, menus)
  claim every home: Home {
    result.count_of(home) == Int(is_drawn(home, menus) and top_of(home, menus) == top)
  }

  claim terminates

  var found = List<Home>(), waiting: List<Home> = [top]
  while waiting.pop() is some(home) {
    invariant every one: Home {
      found.count_of(one) + waiting.count_of(one) == Int(is_reached(one, top, found, menus))
    }

    invariant every one in found { top_of(one, menus) == top }
    decreases left_to_find(found, menus)

    spec earlier = found
    found.push(home)
    proof one_less_to_find(home, earlier, menus)
    waiting.extend(submenus_in(home, menus).reversed())
  }

  prove every home: Home {
    if is_drawn(home, menus) and top_of(home, menus) == top { found.has(home) }
  } by {
    all_are_found(home, top, found, menus)
  }

  found
}

fn submenus_in(home: Home, menus: Layout) -> List<Home> {
  claim every one: Home {
    result.count_of(one)
      == Int(is_submenu(one, menus) and one is :menu(menu) and menus.homes[menu] == home)
  }

  var submenus = List<Home>()
  rows = menus.rows(home)
  for at, row in rows {
    invariant every one: Home {
      submenus.count_of(one)
        == if is_submenu(one, menus) and one is :menu(menu) { rows[..at].count_of(menu) } else { 0 }
    }

    if menus.items[row].kind == :menu { submenus.push(:menu(row)) }
  }

  submenus
}
