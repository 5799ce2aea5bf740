// Finds the pairs of her items that change places from one setup to another. Her items are known by
// their positions in her manifest.
import ./layout { Layout }
import ./plugin { Plugin }

// Of two items in one menu, the one with the smaller rank is higher up.
pub data Spot { menu: Text, rank: Size }

// Where each of her items is in one setup. One that's in the fallback group has no spot.
pub type Spots = List<Spot?>

// `upper` is meant to be above `lower` in this menu.
pub data Pair { menu: Text, upper: Int, lower: Int }

pub fn spots_of(mine: Plugin, menus: Layout) -> Spots {
  mine.items.map(item => spot_of(item.id, menus))
}

fn spot_of(id: Str, menus: Layout) -> Spot? {
  index = try menus.find(id)
  :menu(menu) = menus.homes[index] else return none
  Spot { menu: menus.items[menu].id, rank: menus.ranks[index] }
}

pub fn Pair.reversed(self) -> Pair { Pair { menu: @menu, upper: @lower, lower: @upper } }

// Whether both are in the menu, in either order.
pub fn Pair.meets_in(self, spots: [Spot?]) -> Bool {
  rank_in(@menu, @upper, spots) is not none and rank_in(@menu, @lower, spots) is not none
}

// Whether both are in the menu, in this order.
pub fn Pair.holds_in(self, spots: [Spot?]) -> Bool {
  rank_in(@menu, @upper, spots) is some(upper)
    and rank_in(@menu, @lower, spots) is some(lower)
    and upper < lower
}

fn rank_in(menu: Str, item: Int, spots: [Spot?]) -> Size? {
  if spots.get(item) is some(some(spot)) and spot.menu == menu { spot.rank } else { none }
}

// Of the setups that have a pair in its menu, the one with the most weight gives its meant order.
pub fn weight(setup: Int) -> (Int, Int) { (setup.count_ones(), setup) }

// Returns the pairs that a setup has the wrong way round. `all` has every setup's spots.
pub fn swaps_in(setup: Int, all: [Spots]) -> List<Pair> {
  require 0 <= setup < all.size

  heaviest_first = List.filled_by(all.size, one => Int(one)).sorted_by(weight).reversed()
  var swaps = List<Pair>()
  for upper, spot in all[setup] {
    menu = spot?.menu else continue
    for lower in 0..all[setup].size {
      pair = Pair { menu, upper, lower }
      if not pair.reversed().holds_in(all[setup]) { continue }
      meant = heaviest_first.first_where(one => pair.meets_in(all[one])) else continue
      if pair.holds_in(all[meant]) { swaps.push(pair) }
    }
  }

  swaps
}
