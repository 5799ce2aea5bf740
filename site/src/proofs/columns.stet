// Why the search for submenus finds each of them once, and ends.
part of columns

// Whether a home heads a column, or is the fallback group.
spec fn is_top(home: Home, menus: Layout) -> Bool {
  home == :fallback or (home is :menu(menu) and menus.homes.get(menu) == :bar)
}

spec fn is_drawn(home: Home, menus: Layout) -> Bool {
  is_top(home, menus) or is_submenu(home, menus)
}

// The menu in the bar that a home hangs from, or else the fallback group.
spec fn top_of(home: Home, menus: Layout) -> Home {
  claim if is_drawn(home, menus) { is_top(result, menus) }
  decreases menus.depth_of(home)

  if home is :menu(menu) and menu < menus.items.size and not is_top(home, menus) {
    top_of(menus.homes[menu], menus)
  } else {
    home
  }
}

spec fn is_submenu(home: Home, menus: Layout) -> Bool {
  home is :menu(menu) and menu < menus.items.size and menus.items[menu].kind == :menu
}

// Whether the search has come to a home, once it has opened those in `found`.
spec fn is_reached(home: Home, top: Home, found: [Home], menus: Layout) -> Bool {
  home == top or (is_submenu(home, menus) and home is :menu(menu) and found.has(menus.homes[menu]))
}

proof fn all_are_found(home: Home, top: Home, found: [Home], menus: Layout) {
  require every one: Home {
    if is_reached(one, top, found, menus) { found.has(one) }
  }

  require is_drawn(home, menus) and top_of(home, menus) == top
  claim found.has(home)
  decreases menus.depth_of(home)

  if home is :menu(menu) and not is_top(home, menus) {
    all_are_found(menus.homes[menu], top, found, menus)
  }
}

spec fn left_to_find(found: [Home], menus: Layout) -> Int {
  Int(not found.has(:fallback))
    + range_list(0, menus.items.size).count(index => not has_menu(found, index))
}

spec fn has_menu(found: [Home], index: Int) -> Bool {
  any one in found { one is :menu(menu) and menu == index }
}

proof fn one_less_to_find(home: Home, found: [Home], menus: Layout) {
  require is_drawn(home, menus) and not found.has(home)
  claim 0 <= left_to_find(found + [home], menus) < left_to_find(found, menus)

  all = range_list(0, menus.items.size)
  if home is :menu(menu) {
    count_differs_at(
      all,
      menu,
      index => not has_menu(found, index),
      index => not has_menu(found + [home], index),
    )
  }
}
