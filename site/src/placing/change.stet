// What the steps after landing all know of a drag or a deletion, and what each hands to the next.
import ../layout { Layout }
import ../plugin { Plugin, owner_of }
import ../scenes { Scene }
import ./menu_choices
import ./sketch { Order, Outlook, Sketch }

// A version of her plugin, with the menus that it gives on screen and how it fares in the sketch.
pub data Version { mine: Plugin, screen: Frozen<Layout>, outlook: Frozen<Outlook> }

pub data Change {
  // The item that she dragged or deleted, the scene before that, and her plugin once it has landed.
  id: Text,
  start: Scene,
  landed: Version,
  // That item, and any others whose requests have changed.
  touched: List<Text>,
  sketch: Sketch,
  // How her plugin fared before the change.
  earlier: Outlook,
  // Where each of her items is, reading down the screen and into each submenu on the way.
  lines: Map<Text, Int>,
  // The rows of another plugin's submenu as they were, if she only moved the item among them.
  stayed_among: List<Text>,
}

pub fn Change.new(id: Text, start: Scene, mine: Plugin) -> Change {
  touched =
    start.mine.items.filter(item => item.id == id or not mine.items.has(item)).map(item => item.id)
  (screen, small) = (Frozen.of(start.merged_with(mine)), Sketch(touched, start, mine))
  Change {
    id,
    start,
    touched,
    earlier: small.outlook(start.mine),
    lines: lines_of(mine, screen),
    stayed_among: stayed_among(id, small.on_screen(start.mine), screen),
    landed: Version { mine, screen, outlook: Frozen.of(small.outlook(mine)) },
    sketch: small,
  }
}

fn stayed_among(id: Str, shown: Layout, screen: Layout) -> List<Text> {
  menu = screen.menu_of(id) else return []
  if menu_choices.stays_in(menu, id, shown) { shown.rows_with(id) } else { [] }
}

fn lines_of(mine: Plugin, screen: Layout) -> Map<Text, Int> {
  var lines = Map<Text, Int>()
  for item in mine.items.sorted_by(one => trail_to(one.id, screen).map(row => screen.ranks[row])) {
    lines[item.id] = lines.size
  }

  lines
}

// Returns the menus that lead to an item from the outermost inward, and then the item.
fn trail_to(id: Str, screen: Layout) -> List<Size> {
  index = screen.find(id) else panic("her items are all shown")
  screen.menus_around(screen.homes[index]).reversed() + [index]
}

pub fn Change.lines_apart(self, order: Order) -> Int {
  (@lines[order.upper] - @lines[order.lower]).abs()
}

// A plugin's submenu and its rows are hidden while it's off.
pub fn Change.is_hidden(self, id: Str) -> Bool { @start.off.any(one => one.id == owner_of(id)) }

// Whether she has chosen this order by her drag.
pub fn Change.is_moved_in(self, order: Order) -> Bool {
  order.has(@id) and not @is_hidden(order.menu) and not @stands_in_second_home(order)
}

// A drag within a submenu has a say in another menu only about the items that it passed.
fn Change.stands_in_second_home(self, order: Order) -> Bool {
  if @stayed_among.is_empty() or @landed.screen.menu_of(@id) == order.menu { return false }
  if @earlier.orders.has(order) == @earlier.orders.has(order.reversed()) { return false }
  (some(upper), some(lower)) =
    (@stayed_among.find(order.upper), @stayed_among.find(order.lower)) else return true
  (upper < lower) == (@lines[order.upper] < @lines[order.lower])
}

pub fn Change.is_under(self, menu: Str, id: Str) -> Bool {
  trail_to(id, @landed.screen).any(row => @landed.screen.items[row].id == menu)
}
