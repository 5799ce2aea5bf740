// What a drop asks for, and whether some menus show it.
import ../layout { Layout }
import ../plugin { Plugin }

// A drop with no menu is in the fallback group, and one that's before nothing is at the end.
pub data Drop { id: Text, menu: Text?, before: Text? }

pub type Refusal = not_mine | no_such_menu | into_itself | within_fallback

// It's exact if the item landed in its gap, and every other row stayed where it was.
pub data Placed { mine: Plugin, is_exact: Bool }

pub fn is_as_dropped(drop: Drop, shown: Layout, merged: Layout) -> Bool {
  dragged = shown.find(drop.id) else panic("her items are all shown")
  is_in_gap(dragged, drop, merged) and merged.differs_only_by(dragged, shown)
}

// The fallback group has no gaps, since an item there asks for no place in it.
fn is_in_gap(dragged: Size, drop: Drop, menus: Layout) -> Bool {
  home = menus.homes[dragged]
  :menu(menu) = home else return drop.menu is none
  rows = menus.rows(home)
  position = rows.find(dragged) else panic("an item is among its menu's rows")
  drop.menu == menus.items[menu].id
    and drop.before == rows.get(position + 1).map(row => menus.items[row].id)
}

// Returns the drop that would leave an item where it is, unless that's in the fallback group.
pub fn drop_in_place(id: Str, shown: Layout) -> Drop? {
  rows = shown.ids_in(shown.homes[try shown.find(id)])
  position = try rows.find_where(row => row == id)
  Drop { id, menu: try shown.menu_of(id), before: rows.get(position + 1) }
}
