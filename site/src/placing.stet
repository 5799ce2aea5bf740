// Turns a drag or a deletion into requests. This file has the order of the steps, and each step has
// its own file in placing/.
//
// 1. `landing` makes the screen show the change.
// 2. `order_search` adds requests that keep her items in one order in every setup.
// 3. `put_back_search` puts back the rows that she didn't touch, and that have moved in some setup.
// 4. `pruning` takes out requests that name another plugin's row for nothing. If it takes any,
//    steps 2 to 4 are done once more.
import ./layout { Layout }
import ./placing/aims { Aims }
import ./placing/change { Change }
import ./placing/drops { Drop, Placed, is_as_dropped }
import ./placing/landing
import ./placing/order_search
import ./placing/pruning
import ./placing/put_back_search
import ./plugin { Plugin }
import ./scenes { Scene }

// What was needless on screen may have been holding a row in another setup, so pruning can call for
// a second round.
const most_rounds = 2

pub fn place(start: Scene, drop: Drop) -> Placed {
  // She's warned just when the menus that her new requests give differ from her drop.
  claim if succeeds {
    result.is_exact
      == is_as_dropped(drop, start.merged(), Scene { ..start, mine: result.mine }.merged())
  }

  mine = in_every_setup(drop.id, start, landing.land(start, drop).mine)
  Placed { mine, is_exact: is_as_dropped(drop, start.merged(), Scene { ..start, mine }.merged()) }
}

// It's exact if only the rows that were inside the item have moved.
pub fn delete(id: Str, start: Scene) -> Placed {
  require start.mine.items.any(item => item.id == id)

  // The item is first dropped in the fallback group, so that those that hung from it stay in place.
  var landed = (landing.land(start, Drop { id, menu: none, before: none }).mine) catch refusal {
    // This refusal means that the item is there already, and so needs no drop.
    if refusal != :within_fallback { panic("it's hers, and the drop names no menu") }
    start.mine
  }

  landed.items.retain(item => item.id != id)
  for edit item in landed.items { item.place.retain(request => request.anchor != id) }
  mine = in_every_setup(id, start, landed)

  shown = start.merged()
  deleted = shown.find(id) else panic("her items are all shown")
  going = shown.ids_in(:menu(deleted)) + [Text(id)]
  rebuilt = start.merged_with(mine)
  Placed { mine, is_exact: places_of_all_but(going, rebuilt) == places_of_all_but(going, shown) }
}

// Takes steps 2 to 4. `landed` is her plugin after she has moved or deleted the item with this id.
fn in_every_setup(id: Text, start: Scene, landed: Plugin) -> Plugin {
  var mine = copy landed
  for _ in 0..most_rounds {
    change = Change(id, start, mine)
    aims = Aims(change)
    ordered = order_search.in_order(change, aims)
    put_back = put_back_search.put_back(change, aims, ordered)
    mine = pruning.without_needless(change, put_back)
    if mine == put_back.mine { break }
  }

  mine
}

// Takes step 2 alone, for an item that stays where it is.
pub fn hold_order(id: Text, scene: Scene) -> Plugin {
  change = Change(id, scene, scene.mine)
  order_search.in_order(change, Aims(change)).mine
}

// Gives each of the other rows its menu, if it has one, and its position among them there.
fn places_of_all_but(going: [Text], menus: Layout) -> Map<Text, (Text?, Int)> {
  var places = Map<Text, (Text?, Int)>()
  for home in Set.of(menus.homes) {
    name: Text? = if home is :menu(menu) { menus.items[menu].id } else { none }
    for at, id in menus.ids_in(home).filter(row => not going.has(row)) { places[id] = (name, at) }
  }

  places
}
