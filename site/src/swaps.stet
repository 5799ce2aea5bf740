// Finds the pairs of her items that change places from one setup to another. Her items are known by
// their positions in her manifest.
import ./layout { Layout }
import ./ordering { Link }
import ./plugin { Plugin }

// Of two items in one menu, the one with the smaller rank is higher up.
pub data Spot { menu: Text, rank: Size }

// Where each of her items is in one setup. One that's in the fallback group has no spot.
pub type Spots = List<Spot?>

// `upper` is meant to be above `lower` in this menu.
pub data Pair { menu: Text, upper: Int, lower: Int }

pub fn spots_of(mine: Plugin, menus: Layout) -> Spots {
  claim result.size == mine.items.size
    and every at, item in mine.items { result[at] == spot_of(item.id, menus) }

  mine.items.map(item => spot_of(item.id, menus))
}

fn spot_of(id: Str, menus: Layout) -> Spot? {
  index = try menus.find(id)
  :menu(menu) = menus.homes[index] else return none
  Spot { menu: menus.items[menu].id, rank: menus.ranks[index] }
}

pub fn Pair.reversed(self) -> Pair { Pair { menu: @menu, upper: @lower, lower: @upper } }

// Whether both are in the menu, in either order.
pub fn Pair.meets_in(self, spots: [Spot?]) -> Bool {
  rank_in(@menu, @upper, spots) is not none and rank_in(@menu, @lower, spots) is not none
}

// Whether both are in the menu, in this order. A menu would list equal ranks as her manifest does.
pub fn Pair.holds_in(self, spots: [Spot?]) -> Bool {
  rank_in(@menu, @upper, spots) is some(upper)
    and rank_in(@menu, @lower, spots) is some(lower)
    and (upper, @upper) < (lower, @lower)
}

fn rank_in(menu: Str, item: Int, spots: [Spot?]) -> Size? {
  if spots.get(item) is some(some(spot)) and spot.menu == menu { spot.rank } else { none }
}

// Of the setups that have a pair in its menu, the one with the most weight gives its meant order.
pub fn weight(setup: Int) -> (Int, Int) { (setup.count_ones(), setup) }

// Whether the setup with the most plugins on that has both in the menu, or the last of several
// such, has them in this order.
pub spec fn is_meant(pair: Pair, all: [Spots]) -> Bool {
  any setup in 0..all.size {
    pair.holds_in(all[setup]) and is_heaviest_with(pair, setup, all)
  }
}

spec fn is_heaviest_with(pair: Pair, setup: Int, all: [Spots]) -> Bool {
  every other in 0..all.size {
    if pair.meets_in(all[other]) {
      other.count_ones() < setup.count_ones()
        or (other.count_ones() == setup.count_ones() and other <= setup)
    }
  }
}

// Returns the pairs that a setup has the wrong way round. `all` has every setup's spots.
pub fn swaps_in(setup: Int, all: [Spots]) -> List<Pair> {
  require 0 <= setup < all.size
  claim terminates
  claim never panics
  claim every pair: Pair {
    result.count_of(pair) == Int(pair.reversed().holds_in(all[setup]) and is_meant(pair, all))
  }

  lightest_first = List.filled_by(all.size, one => Int(one)).sorted_by(weight)
  var swaps = List<Pair>()
  for upper, spot in all[setup] {
    menu = spot?.menu else continue
    for lower in 0..all[setup].size {
      invariant every pair: Pair {
        swaps.count_of(pair) == Int(
          (pair.upper < upper or (pair.upper == upper and pair.lower < lower))
            and pair.reversed().holds_in(all[setup])
            and is_meant(pair, all)
        )
      }

      pair = Pair { menu, upper, lower }
      if pair.reversed().holds_in(all[setup]) and holds_in_heaviest(pair, lightest_first, all) {
        swaps.push(pair)
      }
    }
  }

  swaps
}

fn holds_in_heaviest(pair: Pair, lightest_first: [Int], all: [Spots]) -> Bool {
  proved require every setup: Int { lightest_first.has(setup) == (0 <= setup < all.size) }
  proved require every j in 0..lightest_first.size {
    every i in 0..j { weight(lightest_first[i]) <= weight(lightest_first[j]) }
  }

  claim result == is_meant(pair, all)

  heaviest = lightest_first.last_where(setup => pair.meets_in(all[setup])) else return false
  pair.holds_in(all[heaviest])
}

// Whether the menus have both items in this one, in this order.
pub spec fn is_above(pair: Pair, mine: Plugin, menus: Layout) -> Bool {
  mine.items.get(pair.upper) is some(upper)
    and mine.items.get(pair.lower) is some(lower)
    and menus.find(upper.id) is some(asker)
    and menus.find(lower.id) is some(anchor)
    and menus.meets(Link { asker, relation: :before, anchor })
    and menus.homes[asker] is :menu(home)
    and menus.items[home].id == pair.menu
}

pub proof fn spots_show_the_order(pair: Pair, mine: Plugin, menus: Layout) {
  claim if is_above(pair, mine, menus) { pair.holds_in(spots_of(mine, menus)) }
}

// Two items that change places have a swap in one of the two setups.
pub proof fn a_change_of_places_is_a_swap(pair: Pair, one: Int, other: Int, all: [Spots]) {
  require 0 <= one < all.size and 0 <= other < all.size
  require pair.holds_in(all[one]) and pair.reversed().holds_in(all[other])
  claim swaps_in(one, all).size + swaps_in(other, all).size > 0

  heaviest = heaviest_below(all.size, pair, one, all)
  prove is_heaviest_with(pair, heaviest, all) and is_heaviest_with(pair.reversed(), heaviest, all)
}

// Returns the heaviest setup that has a pair in its menu, of `first` and those below `end`.
spec fn heaviest_below(end: Int, pair: Pair, first: Int, all: [Spots]) -> Int {
  require 0 <= end <= all.size and 0 <= first < all.size and pair.meets_in(all[first])
  claim 0 <= result < all.size and pair.meets_in(all[result])
  claim every other in 0..end {
    if pair.meets_in(all[other]) { weight(other) <= weight(result) }
  }

  if end == 0 { return first }
  so_far = heaviest_below(end - 1, pair, first, all)
  if pair.meets_in(all[end - 1]) and weight(end - 1) > weight(so_far) { end - 1 } else { so_far }
}
