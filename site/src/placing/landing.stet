// Gives her plugin the requests that show a drop on screen, and leave the other rows where they
// are.
import ../layout { Asked, Layout }
import ../plugin { Item, Plugin }
import ../rulings { Home }
import ../scenes { Scene }
import ./drops { Drop, Placed, Refusal, is_as_dropped }
import ./menu_choices
import ./pinning { pin, pin_again, pin_better }

// The author moved one row, so her others should stay where they are. Those that hang from it would
// go along, so they're cut loose, and then fixed again.
pub fn land(start: Scene, drop: Drop) -> Placed {
  claim if succeeds {
    result.is_exact
      == is_as_dropped(drop, start.merged(), Scene { ..start, mine: result.mine }.merged())
  }

  shown = start.merged()
  scene = without_loops_through(drop.id, start, shown)
  hanging = followers(drop.id, scene.mine)
  placed = attempt(scene, drop, shown, hanging)
  if placed.is_exact { return placed }

  // An item can also owe its place to one that it doesn't name, if that keeps a third row below it.
  menus = (hanging + [drop.id]).filter_map(id => shown.menu_of(id))
  nearby = scene.mine.items.map(item => item.id).filter(id => {
    id != drop.id and shown.menu_of(id) is some(menu) and menus.has(menu)
  })

  thorough = attempt(scene, drop, shown, nearby + hanging.filter(id => not nearby.has(id)))
  if thorough.is_exact { thorough } else { placed }
}

// Moving a submenu opens any loop of menus that it's in. Her request that the loop had blocked
// would then be granted, and would move its item, so it's taken out.
fn without_loops_through(id: Str, scene: Scene, shown: Layout) -> Scene {
  var freed = copy scene
  for ruling in shown.rulings {
    if not ruling.ask.request.is_for_menu() { continue }
    if not shown.loop_against(ruling).any(granted => granted.asker == id) { continue }
    Asked { asker, request } = shown.asked_in(ruling)
    if edit freed.mine.find(asker) is some(item) { item.place.retain(other => other != request) }
  }

  freed
}

fn attempt(scene: Scene, drop: Drop, shown: Layout, take loose: List<Text>) -> Placed {
  claim if succeeds {
    result.is_exact == is_as_dropped(drop, shown, Scene { ..scene, mine: result.mine }.merged())
  }

  home = home_for(drop, scene.mine, shown)
  wanted = rows_after(drop, shown)
  var draft = copy scene
  for id in loose { draft.mine.item(id).place = scene.mine.item(id).for_menus() }

  frame = menu_choices.frame_for(drop, home, scene, shown, loose)
  draft.mine.item(drop.id).place = frame.leading
  if drop.menu is some(menu) {
    pin(edit draft, drop.id, menu, settled(wanted, menu, loose), frame)
  }

  for id in copy loose {
    loose.retain(other => other != id)
    its_menu = shown.menu_of(id)
    kept = scene.mine.item(id).place.filter(request => {
      anchor = request.anchor
      is_adrift = loose.has(anchor) and its_menu is not none and shown.menu_of(anchor) == its_menu
      request.is_for_menu() or (anchor != drop.id and not is_adrift)
    })

    draft.mine.item(id).place = kept
    if its_menu is some(menu) {
      pin_again(edit draft, id, menu, settled(wanted, menu, loose))
    }
  }

  // Only now that her other items are back can it be seen which anchors are steady, and enough.
  if drop.menu is some(menu) {
    pin_better(edit draft, drop.id, menu, settled(wanted, menu, []), frame)
  }

  Placed { is_exact: is_as_dropped(drop, shown, draft.merged()), mine: draft.mine }
}

fn home_for(drop: Drop, mine: Plugin, shown: Layout) -> Home {
  if mine.find(drop.id) is none { fail Refusal.not_mine }
  menu_id = drop.menu else {
    if shown.menu_of(drop.id) is none { fail Refusal.within_fallback }
    return :fallback
  }

  home = Home.menu(shown.find(menu_id) else fail Refusal.no_such_menu)
  if shown.menus_around(home).any(menu => shown.items[menu].id == drop.id) {
    fail Refusal.into_itself
  }

  home
}

// Returns each menu's rows as the author sees them when she lets go.
fn rows_after(drop: Drop, shown: Layout) -> Map<Text, List<Item>> {
  dragged =
    shown.items.first_where(item => item.id == drop.id) else panic("her items are all shown")
  var wanted = Map<Text, List<Item>>()
  for index, menu in shown.items {
    if menu.kind != :menu { continue }
    var rows = shown.items_in(:menu(index)).filter(row => row.id != drop.id)
    if drop.menu == menu.id {
      rows.insert(rows.find_where(row => drop.before == row.id) else rows.size, dragged)
    }

    wanted[menu.id] = rows
  }

  wanted
}

fn settled(wanted: Map<Text, List<Item>>, menu: Str, loose: [Text]) -> List<Item> {
  rows = wanted.get(menu) else panic("every menu has its rows")
  rows.filter(row => not loose.has(row.id))
}

// Returns the author's items that are placed by way of this one, each after the one that it names.
fn followers(id: Str, mine: Plugin) -> List<Text> {
  var found: List<Text> = [id]
  loop {
    next = mine.items.first_where(item => {
      not found.has(item.id)
        and item.place.any(request => not request.is_for_menu() and found.has(request.anchor))
    }) else return found[1..]

    found.push(next.id)
  }
}
