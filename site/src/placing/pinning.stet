// Holds one of her items in its gap on screen. Each suggested anchor is tried in a real merge, and
// the first that gives the menu these rows is kept.
import ../layout { Layout }
import ../plugin { Item, Request }
import ../scenes { Scene }
import ./anchors { Gap }

// The requests that an item makes whatever holds it in its gap. Those go between the two lists.
pub data Frame { leading: List<Request>, trailing: List<Request> }

// If no suggestion works, it takes the sturdiest of those that leave the fewest rows on the wrong
// side of the item.
pub fn pin(edit draft: Scene, id: Text, menu: Str, rows: [Item], frame: Frame) {
  wanted = rows.map(row => row.id)
  latest = rows.map(row => draft.mine.find(row.id) else row)
  gap = Gap { id, rows: latest, menu, author: draft.mine.id }
  var tried = List<(Int, List<Request>)>()
  for beside in gap.suggestions() {
    place = frame.leading + beside + frame.trailing
    draft.mine.item(id).place = place
    order = order_of(wanted, menu, draft.merged())
    if order == wanted { return }
    tried.push((anchors.rows_passed(id, wanted, order), place))
  }

  (_, closest) = tried.min_by(((misses, _)) => misses) else panic("there's always a suggestion")
  draft.mine.item(id).place = closest
}

// Pins an item afresh, but goes back to requests that worked if the new ones don't, or are more.
pub fn pin_better(edit draft: Scene, id: Text, menu: Str, rows: [Item], frame: Frame) {
  (earlier, did_work) = (draft.mine.item(id).place, shows(draft, menu, rows))
  pin(edit draft, id, menu, rows, frame)
  if did_work and (not shows(draft, menu, rows) or draft.mine.item(id).place.size > earlier.size) {
    draft.mine.item(id).place = earlier
  }
}

// Leaves an item alone if the requests that it has left still hold it in its place.
pub fn pin_again(edit draft: Scene, id: Text, menu: Str, rows: [Item]) {
  (item, ids) = (draft.mine.item(id), rows.map(row => row.id))
  if item.place.any(request => ids.has(request.anchor)) and shows(draft, menu, rows) { return }
  trailing = item.for_places().filter(request => not ids.has(request.anchor))
  frame = Frame { leading: item.for_menus(), trailing }
  pin(edit draft, id, menu, rows, frame)
}

// Whether a menu has these rows in this order, whatever else it has.
fn shows(draft: Scene, menu: Str, rows: [Item]) -> Bool {
  ids = rows.map(row => row.id)
  order_of(ids, menu, draft.merged()) == ids
}

fn order_of(ids: [Text], menu: Str, menus: Layout) -> List<Text> {
  index = menus.find(menu) else panic("a drop takes no menu away")
  menus.ids_in(:menu(index)).filter(id => ids.has(id))
}
