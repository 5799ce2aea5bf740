// Once a drop has landed, this adds the requests that keep her items in order in other setups. It
// takes one fault at a time, and tries remedies until one works and leaves the screen as it is.
import ./layout { Layout }
import ./placing { Scene, menu_of }
import ./plugin { Plugin }
import ./remedies
import ./sketch { Order, Outlook, Sketch }

type Fault =
  | adrift(id: Text, trial: Int)  // It has lost what anchored it in one of the sketch's setups.
  | disordered(Order)             // Some setup has them the other way round.
  | untied(Order)                 // Only chance keeps these neighbors in order.

type Keeper {
  // The item that she moved, and the scene and the menus once it has landed.
  id: Text,
  scene: Scene,
  screen: Layout,
  sketch: Sketch,
  // How her plugin fared before she moved it.
  earlier: Outlook,
  // Where each of her items is, reading down the screen and into each submenu on the way.
  lines: Map<Text, Int>,
  // The orders that have to hold. For the moved item's other pairs, either will do if it's steady.
  needed: Set<Order> = Set(),
  preferred: Set<Order> = Set(),
}

data Draft { mine: Plugin, outlook: Outlook, faults: List<Fault> }

// `landed` is her plugin after she has moved or deleted the item with this id.
pub fn in_order(id: Str, start: Scene, landed: Plugin) -> Plugin {
  scene = Scene { ..start, mine: landed }
  (screen, small) = (scene.merged(), Sketch(id, start, landed))
  var keeper = Keeper {
    id,
    scene,
    screen,
    earlier: small.outlook(start.mine),
    sketch: small,
    lines: lines_of(landed, screen),
  }

  first = keeper.sketch.outlook(landed)
  for order in first.orders { keeper.take_aim(order) }

  // A remedy can bring a new fault that turns out to have none, so the best draft is kept.
  var draft = keeper.judged(landed, first), tried = Set<Fault>()
  var best = (draft.harm(), landed)
  loop {
    fault = copy (draft.faults.first_where(one => not tried.has(one)) else return best.1)
    tried.add(fault)
    draft = keeper.mended(fault, draft) else continue
    if fault is :adrift(_, _) or draft.harm() <= best.0 { best = (draft.harm(), draft.mine) }
  }
}

fn lines_of(mine: Plugin, screen: Layout) -> Map<Text, Int> {
  var lines = Map<Text, Int>()
  for item in mine.items.sorted_by(one => trail_to(one.id, screen).map(row => screen.ranks[row])) {
    lines[item.id] = lines.size
  }

  lines
}

// Returns the menus that lead to an item from the outermost inward, and then the item.
fn trail_to(id: Str, screen: Layout) -> List<Size> {
  index = screen.find(id) else panic("her items are all shown")
  screen.menus_around(screen.homes[index]).reversed() + [index]
}

// Decides which way round a pair should be, the first time that it's seen.
fn Keeper.take_aim(edit self, seen: Order) {
  if @aim_for(seen) is not none { return }

  // Those left behind keep their order, if they had just one.
  if not seen.has(@id) {
    had = [seen, seen.reversed()].filter(order => @earlier.orders.has(order))
    if had is [only] { @needed.add(only) }
    return
  }

  // The screen also gives an order for the menu that a submenu's items fall back to.
  on_screen = if @lines[seen.upper] < @lines[seen.lower] { seen } else { seen.reversed() }
  if not [seen.upper, seen.lower].all(id => @is_under(seen.menu, id)) {
    @preferred.add(seen)
  } else if menu_of(seen.upper, @screen) == menu_of(seen.lower, @screen) {
    @needed.add(on_screen)
  } else {
    @preferred.add(on_screen)
  }
}

fn Keeper.is_under(self, menu: Str, id: Str) -> Bool {
  trail_to(id, @screen).any(row => @screen.items[row].id == menu)
}

fn Keeper.aim_for(self, seen: Order) -> Order? {
  [seen, seen.reversed()].first_where(order => @needed.has(order) or @preferred.has(order))
}

// The nearest pairs come first, since one request for them often mends those beyond.
fn Keeper.judged(self, mine: Plugin, take outlook: Outlook) -> Draft {
  broken = outlook.orders.keys().map(seen => seen.reversed()).filter(order => {
    @needed.has(order) or (@preferred.has(order) and outlook.orders.has(order))
  })

  nearest_first = broken.sorted_by(order => (@lines[order.upper] - @lines[order.lower]).abs())
  untied = outlook.untied.keys()
    .filter(seen => not @was_left_to_chance(seen))
    .filter_map(seen => @aim_for(seen))
  faults = @adrift_in(outlook)
    + nearest_first.map(order => Fault.disordered(order))
    + untied.map(order => Fault.untied(order))
  Draft { mine, outlook, faults }
}

// Those left behind aren't tied if nothing tied them before, not even by way of the moved item.
fn Keeper.was_left_to_chance(self, seen: Order) -> Bool {
  ways = [seen, Order { ..seen, upper: @id }, Order { ..seen, lower: @id }]
  not seen.has(@id) and ways.any(order => @earlier.untied.has(order))
}

fn Keeper.adrift_in(self, outlook: Outlook) -> List<Fault> {
  var faults = List<Fault>()
  for trial, anchored in @earlier.anchored {
    for id in anchored {
      if id == @id or outlook.anchored[trial].has(id) { continue }
      menu = menu_of(id, @earlier.trials[trial].menus) else continue
      if menu_of(id, outlook.trials[trial].menus) == menu { faults.push(:adrift(id, trial)) }
    }
  }

  faults
}

fn Draft.harm(self) -> Int { @faults.count(fault => fault is :disordered(_)) }

// Takes the first remedy that has no drawback, or else the one with the least.
fn Keeper.mended(self, fault: Fault, draft: Draft) -> Draft? {
  var least: Draft? = none
  for mine in @remedies_for(fault, draft) {
    next = @judged(mine, @sketch.outlook(mine))
    if next.faults.has(fault) or adds_problems(next.outlook, draft.outlook) { continue }
    if fault is :untied(_) and next.harm() > draft.harm() { continue }
    if least is some(other) and other.drawback(draft) <= next.drawback(draft) { continue }
    if not @scene.merged_with(mine).looks_like(@screen) { continue }
    if next.drawback(draft) == (0, 0) { return next }
    least = next
  }

  least
}

// Says how much harm it adds, and then how much more her items wander.
fn Draft.drawback(self, earlier: Draft) -> (Int, Int) {
  (max(@harm() - earlier.harm(), 0), max(@outlook.places.size - earlier.outlook.places.size, 0))
}

fn adds_problems(next: Outlook, earlier: Outlook) -> Bool {
  for at, trial in next.trials {
    if trial.problems.size > earlier.trials[at].problems.size { return true }
  }

  false
}

fn Keeper.remedies_for(self, fault: Fault, draft: Draft) -> List<Plugin> {
  match fault {
    :adrift(id, trial) => {
      former = @earlier.trials[trial].menus
      menus = if menu_of(id, former) == menu_of(id, @screen) { @screen } else { former }
      remedies.anchored(id, @id, menus, draft.mine)
    }
    :disordered(order) | :untied(order) => {
      ways: List<Order> = if @needed.has(order) { [order] } else { [order, order.reversed()] }
      ways.flat_map(way => remedies.tied(way, @id, draft.mine))
    }
  }
}
