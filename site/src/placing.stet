// Turns a drag into requests. Each suggestion is tried in a real merge, and the first one that
// gives the menu as the author left it is kept.
import ./anchors { Gap }
import ./layout { Asked, Layout }
import ./plugin { Item, Plugin, Request }
import ./rulings { Home }
import ./scenes { Scene }
import ./standing
import ./steadying

// A drop with no menu is in the fallback group, and one that's before nothing is at the end.
pub data Drop { id: Text, menu: Text?, before: Text? }

pub type Refusal = not_mine | no_such_menu | into_itself | within_fallback

// It's exact if the item landed in its gap, and every other row stayed where it was.
pub data Placed { mine: Plugin, is_exact: Bool }

// Lands a drop, and then sees to the other setups.
pub fn place(start: Scene, drop: Drop) -> Placed {
  // She's warned just when the menus that her new requests give differ from her drop.
  claim if succeeds {
    result.is_exact
      == is_as_dropped(drop, start.merged(), Scene { ..start, mine: result.mine }.merged())
  }

  mine = steadying.in_place(drop.id, start, land(start, drop).mine)
  Placed { mine, is_exact: is_as_dropped(drop, start.merged(), Scene { ..start, mine }.merged()) }
}

// The author moved one row, so her others should stay where they are. Those that hang from it would
// go along, so they're cut loose, and then fixed again.
pub fn land(start: Scene, drop: Drop) -> Placed {
  claim if succeeds {
    result.is_exact
      == is_as_dropped(drop, start.merged(), Scene { ..start, mine: result.mine }.merged())
  }

  shown = start.merged()
  scene = without_loops_through(drop.id, start, shown)
  hanging = followers(drop.id, scene.mine)
  placed = attempt(scene, drop, shown, hanging)
  if placed.is_exact { return placed }

  // An item can also owe its place to one that it doesn't name, if that keeps a third row below it.
  menus = (hanging + [drop.id]).filter_map(id => shown.menu_of(id))
  nearby = scene.mine.items.map(item => item.id).filter(id => {
    id != drop.id and shown.menu_of(id) is some(menu) and menus.has(menu)
  })

  thorough = attempt(scene, drop, shown, nearby + hanging.filter(id => not nearby.has(id)))
  if thorough.is_exact { thorough } else { placed }
}

// Moving a submenu opens any loop of menus that it's in. Her request that the loop had blocked
// would then be granted, and would move its item, so it's taken out.
fn without_loops_through(id: Str, scene: Scene, shown: Layout) -> Scene {
  var freed = copy scene
  for ruling in shown.rulings {
    if not ruling.ask.request.is_for_menu() { continue }
    if not shown.loop_against(ruling).any(granted => granted.asker == id) { continue }
    Asked { asker, request } = shown.asked_in(ruling)
    if edit freed.mine.find(asker) is some(item) { item.place.retain(other => other != request) }
  }

  freed
}

fn attempt(scene: Scene, drop: Drop, shown: Layout, take loose: List<Text>) -> Placed {
  claim if succeeds {
    result.is_exact == is_as_dropped(drop, shown, Scene { ..scene, mine: result.mine }.merged())
  }

  home = home_for(drop, scene.mine, shown)
  wanted = rows_after(drop, shown)
  var draft = copy scene
  for id in loose { draft.mine.item(id).place = scene.mine.item(id).for_menus() }

  // What still stands goes first, so that it decides the item's place when those plugins are on.
  (kept_inside, kept_beside) = standing.requests_of(drop.id, scene, shown)
  (new_inside, new_spare) = ways_for(drop, home, scene, shown, loose)
  leading = kept_inside + new_inside.filter(one => not kept_inside.has(one)) + kept_beside
  spare = new_spare.filter(one => not kept_beside.has(one))
  draft.mine.item(drop.id).place = kept_inside + kept_beside
  if drop.menu is some(menu) {
    pin(edit draft, drop.id, menu, settled(wanted, menu, loose), leading, spare)
  }

  for id in copy loose {
    loose.retain(other => other != id)
    its_menu = shown.menu_of(id)
    kept = scene.mine.item(id).place.filter(request => {
      anchor = request.anchor
      is_adrift = loose.has(anchor) and its_menu is not none and shown.menu_of(anchor) == its_menu
      request.is_for_menu() or (anchor != drop.id and not is_adrift)
    })

    draft.mine.item(id).place = kept
    if its_menu is some(menu) {
      pin_again(edit draft, id, menu, settled(wanted, menu, loose))
    }
  }

  // Only now that her other items are back can it be seen which anchors are steady, and enough.
  if drop.menu is some(menu) {
    pin_better(edit draft, drop.id, menu, settled(wanted, menu, []), leading, spare)
  }

  Placed { is_exact: is_as_dropped(drop, shown, draft.merged()), mine: draft.mine }
}

fn is_as_dropped(drop: Drop, shown: Layout, merged: Layout) -> Bool {
  dragged = shown.find(drop.id) else panic("her items are all shown")
  is_in_gap(dragged, drop, merged) and merged.differs_only_by(dragged, shown)
}

// The fallback group has no gaps, since an item there asks for no place in it.
fn is_in_gap(dragged: Size, drop: Drop, menus: Layout) -> Bool {
  home = menus.homes[dragged]
  :menu(menu) = home else return drop.menu is none
  rows = menus.rows(home)
  position = rows.find(dragged) else panic("an item is among its menu's rows")
  drop.menu == menus.items[menu].id
    and drop.before == rows.get(position + 1).map(row => menus.items[row].id)
}

// Returns the drop that would leave an item where it is, unless that's in the fallback group.
pub fn drop_in_place(id: Str, shown: Layout) -> Drop? {
  rows = shown.ids_in(shown.homes[try shown.find(id)])
  position = try rows.find_where(row => row == id)
  Drop { id, menu: try shown.menu_of(id), before: rows.get(position + 1) }
}

fn home_for(drop: Drop, mine: Plugin, shown: Layout) -> Home {
  if mine.find(drop.id) is none { fail Refusal.not_mine }
  menu_id = drop.menu else {
    if shown.menu_of(drop.id) is none { fail Refusal.within_fallback }
    return :fallback
  }

  home = Home.menu(shown.find(menu_id) else fail Refusal.no_such_menu)
  if shown.menus_around(home).any(menu => shown.items[menu].id == drop.id) {
    fail Refusal.into_itself
  }

  home
}

// Returns each menu's rows as the author sees them when she lets go.
fn rows_after(drop: Drop, shown: Layout) -> Map<Text, List<Item>> {
  dragged =
    shown.items.first_where(item => item.id == drop.id) else panic("her items are all shown")
  var wanted = Map<Text, List<Item>>()
  for index, menu in shown.items {
    if menu.kind != :menu { continue }
    var rows = shown.items_in(:menu(index)).filter(row => row.id != drop.id)
    if drop.menu == menu.id {
      rows.insert(rows.find_where(row => drop.before == row.id) else rows.size, dragged)
    }

    wanted[menu.id] = rows
  }

  wanted
}

fn settled(wanted: Map<Text, List<Item>>, menu: Str, loose: [Text]) -> List<Item> {
  rows = wanted.get(menu) else panic("every menu has its rows")
  rows.filter(row => not loose.has(row.id))
}

// Returns the author's items that are placed by way of this one, each after the one that it names.
fn followers(id: Str, mine: Plugin) -> List<Text> {
  var found: List<Text> = [id]
  loop {
    next = mine.items.first_where(item => {
      not found.has(item.id)
        and item.place.any(request => not request.is_for_menu() and found.has(request.anchor))
    }) else return found[1..]

    found.push(next.id)
  }
}

// An item that stays in a plugin's submenu keeps its second home. It also asks for the submenu's
// own place, unless it has a home with every plugin off.
fn ways_for(
  drop: Drop,
  home: Home,
  scene: Scene,
  shown: Layout,
  loose: [Text],
) -> (List<Request>, List<Request>) {
  (inside, spare) = ways_in(home, shown, scene.mine.id, loose + [drop.id])
  submenu = drop.menu else return (inside, spare)
  if not standing.stays_in(submenu, drop.id, shown) { return (inside, spare) }

  (homes, places) = standing.second_homes(submenu, drop.id, scene, shown)
  if layout.merge(scene.editor, [scene.mine]).menu_of(drop.id) is not none {
    return (inside[..1] + homes, places)
  }

  (Set.of(inside[..1] + homes + inside).keys(), Set.of(places + spare).keys())
}

// Returns the requests for a menu, and some spare ones for a place. Another plugin's submenu goes
// when that plugin is off, so the item also asks to stand where the submenu stood.
fn ways_in(
  home: Home,
  shown: Layout,
  author: Str,
  moving: [Text],
) -> (List<Request>, List<Request>) {
  var inside = List<Request>(), spare = List<Request>()
  for index in shown.menus_around(home) {
    menu = shown.items[index]
    inside.push(Request { relation: :inside, anchor: menu.id })
    if menu.is_built_in() or plugin.owner_of(menu.id) == author { break }
    outer = shown.menu_of(menu.id) else break
    rows = shown.items_in(shown.homes[index]).filter(row => not moving.has(row.id))
    spare.extend(Gap { id: menu.id, rows, menu: outer, author }.steady_requests().first_items(1))
  }

  (inside, spare)
}

// If no suggestion works, it takes the sturdiest of those that leave the fewest rows on the wrong
// side of the item.
fn pin(edit draft: Scene, id: Text, menu: Str, rows: [Item], leading: [Request], spare: [Request]) {
  wanted = rows.map(row => row.id)
  latest = rows.map(row => draft.mine.find(row.id) else row)
  var tried = List<(Int, List<Request>)>()
  gap = Gap { id, rows: latest, menu, author: draft.mine.id }
  for beside in gap.suggestions() {
    draft.mine.item(id).place = leading + beside + spare
    order = order_of(wanted, menu, draft.merged())
    if order == wanted { return }
    tried.push((anchors.rows_passed(id, wanted, order), draft.mine.item(id).place))
  }

  draft.mine.item(id).place =
    (tried.min_by(one => one.0) else panic("there's always a suggestion")).1
}

// Pins an item afresh, but goes back to requests that worked if the new ones don't, or are more.
fn pin_better(
  edit draft: Scene,
  id: Text,
  menu: Str,
  rows: [Item],
  leading: [Request],
  spare: [Request],
) {
  (earlier, did_work) = (draft.mine.item(id).place, shows(draft, menu, rows))
  pin(edit draft, id, menu, rows, leading, spare)
  if did_work and (not shows(draft, menu, rows) or draft.mine.item(id).place.size > earlier.size) {
    draft.mine.item(id).place = earlier
  }
}

// Leaves an item alone if the requests that it has left still hold it in its place.
fn pin_again(edit draft: Scene, id: Text, menu: Str, rows: [Item]) {
  kept = draft.mine.item(id).place
  ids = rows.map(row => row.id)
  if kept.any(request => ids.has(request.anchor)) and shows(draft, menu, rows) { return }
  spare = kept.filter(request => not request.is_for_menu() and not ids.has(request.anchor))
  pin(edit draft, id, menu, rows, draft.mine.item(id).for_menus(), spare)
}

// Whether a menu has these rows in this order, whatever else it has.
fn shows(draft: Scene, menu: Str, rows: [Item]) -> Bool {
  ids = rows.map(row => row.id)
  order_of(ids, menu, draft.merged()) == ids
}

fn order_of(ids: [Text], menu: Str, menus: Layout) -> List<Text> {
  index = menus.find(menu) else panic("a drop takes no menu away")
  menus.ids_in(:menu(index)).filter(id => ids.has(id))
}
