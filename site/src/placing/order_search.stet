// Once a drop has landed, this adds the requests that keep her items in order in other setups. It
// takes one fault at a time, and tries remedies until one works and leaves the screen as it is.
import ../layout { Asked, Layout }
import ../plugin { Plugin, owner_of }
import ../rulings { Ruling }
import ../scenes { Scene }
import ../tally { Trial }
import ./menu_choices
import ./order_rewrites
import ./rewrites { Rewrite }
import ./sketch { Order, Outlook, Sketch }

// Faults are mended in this order. A menu is hidden if it's the submenu of a plugin that's off, and
// the middle four are about such menus.
type Fault =
  | adrift(id: Text, trial: Int)  // It has lost what anchored it in one of the sketch's setups.
  | disordered(Order)             // Some setup has them the other way round.
  | opposed(Order)                // A new request asks for the opposite.
  | looped(Asked)                 // The drop has brought this request into a loop.
  | upset(Order)                  // They're the other way round, and a request might mend that.
  | stuck(Order)                  // They still are.
  | untied(Order)                 // Only chance keeps these neighbors in order.

type Keeper {
  // The item that she moved, the scene before that, and the menus once it has landed.
  id: Text,
  start: Scene,
  screen: Layout,
  // That item, and any others whose requests have changed.
  touched: List<Text>,
  sketch: Sketch,
  // How her plugin fared before she moved it.
  earlier: Outlook,
  // Where each of her items is, reading down the screen and into each submenu on the way.
  lines: Map<Text, Int>,
  // The rows of another plugin's submenu as they were, if she only moved the item among them.
  stayed_among: List<Text>,
  // The orders that have to hold. For other pairs of a touched item, either will do if it's steady.
  needed: Set<Order> = Set(),
  preferred: Set<Order> = Set(),
}

// The drop wins, so the order of a hidden menu counts for least.
data Harm is Ordered { disordered: Int, hidden_problems: Int, upset: Int }

// `problems` counts those in each trial, apart from refusals in hidden menus.
data Draft {
  mine: Plugin,
  outlook: Frozen<Outlook>,
  faults: List<Fault>,
  harm: Harm,
  problems: List<Int>,
  hidden_refusals: Int,
}

// Her plugin once it's in order, with how it fares, and what a further search would start from.
pub data Kept {
  mine: Plugin,
  outlook: Frozen<Outlook>,
  screen: Layout,
  sketch: Sketch,
  earlier: Outlook,
  // The orders that were aimed for, and whether the item only moved within a plugin's submenu.
  aims: Set<Order>,
  has_stayed: Bool,
}

// `landed` is her plugin after she has moved or deleted the item with this id.
pub fn in_order(id: Str, start: Scene, landed: Plugin) -> Kept {
  touched = start.mine.items
    .filter(item => item.id == id or not landed.items.has(item))
    .map(item => item.id)
  (screen, small) = (start.merged_with(landed), Sketch(touched, start, landed))
  var keeper = Keeper {
    id,
    start,
    screen,
    touched,
    earlier: small.outlook(start.mine),
    stayed_among: stayed_among(id, small.on_screen(start.mine), screen),
    sketch: small,
    lines: lines_of(landed, screen),
  }

  first = keeper.sketch.outlook(landed)
  for order in first.orders { keeper.take_aim(order) }

  // A remedy can bring a new fault that turns out to have none, so the best draft is kept.
  var draft = keeper.judged(landed, first), tried = Set<Fault>()
  var best = copy draft, tries_left = keeper.sketch.tries_allowed()
  while tries_left > 0 {
    fault = copy (draft.faults.first_where(one => not tried.has(one)) else break)
    tried.add(fault)
    draft = keeper.mended(fault, draft, edit tries_left) else continue
    is_better =
      draft.harm <= best.harm or (fault is :adrift(_, _) and tried.all(one => one is :adrift(_, _)))
    if is_better and draft.hidden_refusals <= best.hidden_refusals { best = copy draft }
  }

  Kept {
    mine: best.mine,
    outlook: best.outlook,
    screen: keeper.screen,
    sketch: keeper.sketch,
    earlier: keeper.earlier,
    aims: Set.of(keeper.needed.keys() + keeper.preferred.keys()),
    has_stayed: not keeper.stayed_among.is_empty(),
  }
}

fn stayed_among(id: Str, shown: Layout, screen: Layout) -> List<Text> {
  menu = screen.menu_of(id) else return []
  if not menu_choices.stays_in(menu, id, shown) { return [] }
  shown.ids_in(:menu(shown.find(menu) else panic("the item was in it")))
}

fn lines_of(mine: Plugin, screen: Layout) -> Map<Text, Int> {
  var lines = Map<Text, Int>()
  for item in mine.items.sorted_by(one => trail_to(one.id, screen).map(row => screen.ranks[row])) {
    lines[item.id] = lines.size
  }

  lines
}

// Returns the menus that lead to an item from the outermost inward, and then the item.
fn trail_to(id: Str, screen: Layout) -> List<Size> {
  index = screen.find(id) else panic("her items are all shown")
  screen.menus_around(screen.homes[index]).reversed() + [index]
}

// Decides which way round a pair should be, the first time that it's seen.
fn Keeper.take_aim(edit self, seen: Order) {
  if @aim_for(seen) is not none { return }

  // Pairs that the drop says nothing about keep their order, if they had just one. A swap that they
  // had is left for her to mend, unless their requests are being rewritten anyway.
  if not @is_moved_in(seen) {
    had = [seen, seen.reversed()].filter(order => @earlier.orders.has(order))
    if had is [only] {
      @needed.add(only)
    } else if @touched.has(seen.upper) or @touched.has(seen.lower) {
      @preferred.add(seen)
    }

    return
  }

  // The screen also gives an order for the menu that a submenu's items fall back to.
  on_screen = if @lines[seen.upper] < @lines[seen.lower] { seen } else { seen.reversed() }
  if not [seen.upper, seen.lower].all(id => @is_under(seen.menu, id)) {
    @preferred.add(seen)
  } else if @screen.menu_of(seen.upper) == @screen.menu_of(seen.lower) {
    @needed.add(on_screen)
  } else {
    @preferred.add(on_screen)
  }
}

fn Keeper.is_hidden(self, id: Str) -> Bool { @start.off.any(one => one.id == owner_of(id)) }

fn Keeper.is_moved_in(self, order: Order) -> Bool {
  order.has(@id) and not @is_hidden(order.menu) and not @stands_in_second_home(order)
}

// A drag within a submenu has a say in another menu only about the items that it passed.
fn Keeper.stands_in_second_home(self, order: Order) -> Bool {
  if @stayed_among.is_empty() or @screen.menu_of(@id) == order.menu { return false }
  if @earlier.orders.has(order) == @earlier.orders.has(order.reversed()) { return false }
  (some(upper), some(lower)) =
    (@stayed_among.find(order.upper), @stayed_among.find(order.lower)) else return true
  (upper < lower) == (@lines[order.upper] < @lines[order.lower])
}

fn Keeper.is_under(self, menu: Str, id: Str) -> Bool {
  trail_to(id, @screen).any(row => @screen.items[row].id == menu)
}

fn Keeper.aim_for(self, seen: Order) -> Order? {
  [seen, seen.reversed()].first_where(order => @needed.has(order) or @preferred.has(order))
}

// Needed orders come first, and of those the nearest pairs, whose requests often mend those beyond.
fn Keeper.judged(self, mine: Plugin, take outlook: Outlook) -> Draft {
  broken = outlook.orders.keys()
    .map(seen => seen.reversed())
    .filter(order => @needed.has(order) or (@preferred.has(order) and outlook.orders.has(order)))
    .sorted_by(order => (not @needed.has(order), (@lines[order.upper] - @lines[order.lower]).abs()))

  disordered = broken.filter(order => not @is_hidden(order.menu))
  upset = broken.filter(order => @is_hidden(order.menu))
  untied = outlook.untied.keys()
    .filter(seen => not @was_left_to_chance(seen))
    .filter_map(seen => @aim_for(seen))

  faults = @adrift_in(outlook)
    + disordered.map(order => Fault.disordered(order))
    + @opposed_by(mine)
    + @looped_in(outlook)
    + upset.map(order => Fault.upset(order))
    + upset.map(order => Fault.stuck(order))
    + untied.map(order => Fault.untied(order))

  problems = outlook.trials.map(trial => trial.problems.size - @hidden_refusals(trial).size)
  hidden_refusals = outlook.trials.sum(trial => @hidden_refusals(trial).size)
  hidden_problems = hidden_refusals + upset.count(order => outlook.orders.has(order))
  harm = Harm { disordered: disordered.size, hidden_problems, upset: upset.size }
  Draft { mine, outlook: Frozen.of(outlook), faults, harm, problems, hidden_refusals }
}

// Those left behind aren't tied if nothing tied them before, not even by way of the moved item.
fn Keeper.was_left_to_chance(self, seen: Order) -> Bool {
  ways = [seen, Order { ..seen, upper: @id }, Order { ..seen, lower: @id }]
  not @is_moved_in(seen) and ways.any(order => @earlier.untied.has(order))
}

fn Keeper.adrift_in(self, outlook: Outlook) -> List<Fault> {
  var faults = List<Fault>()
  for trial, holds in @earlier.holds {
    for id, hold in holds {
      if outlook.holds[trial].get(id) is some(now) and (now == hold or now == :firm) { continue }
      menu = @earlier.trials[trial].menus.menu_of(id) else continue

      // The drop has replaced the moved item's anchors, but says nothing about a hidden menu.
      named_hers =
        @start.mine.item(id).place.any(request => owner_of(request.anchor) == @start.mine.id)
      if id == @id and not (named_hers and @is_hidden(menu)) { continue }
      if outlook.trials[trial].menus.menu_of(id) == menu { faults.push(:adrift(id, trial)) }
    }
  }

  faults
}

// A request about two of her items holds in every menu that they share, hidden or not.
fn Keeper.opposed_by(self, mine: Plugin) -> List<Fault> {
  var faults = List<Fault>()
  for item in mine.items {
    hidden = item.place.filter(one => one.is_for_menu() and @is_hidden(one.anchor))
    for inside in hidden {
      for request in item.place {
        if request.is_for_menu() or @start.mine.item(item.id).place.has(request) { continue }
        below = Order { menu: inside.anchor, upper: request.anchor, lower: item.id }
        opposite = if request.relation == :after { below.reversed() } else { below }
        if @needed.has(opposite) { faults.push(:opposed(opposite)) }
      }
    }
  }

  faults
}

// Returns her requests that are in a new loop and do nothing on screen, the moved item's first.
fn Keeper.looped_in(self, outlook: Outlook) -> List<Fault> {
  var looped = Set<Asked>()
  for at, trial in outlook.trials {
    had = @hidden_loops(@earlier.trials[at])
    for requests in @hidden_loops(trial) {
      if had.has(requests) { continue }
      for asked in requests {
        (id, anchor) = (asked.asker, asked.request.anchor)
        is_idle = @screen.menu_of(anchor) != @screen.menu_of(id) or @is_hidden(anchor)
        if owner_of(id) == @start.mine.id and is_idle { looped.add(asked) }
      }
    }
  }

  looped.keys().sorted_by(asked => asked.asker != @id).map(asked => Fault.looped(asked))
}

fn Keeper.hidden_refusals(self, trial: Trial) -> List<Ruling> {
  trial.refusals().filter(ruling => {
    menu = trial.menus.menu_of(trial.menus.items[ruling.ask.asker].id) else return false
    not ruling.ask.request.is_for_menu() and @is_hidden(menu)
  })
}

// Returns each loop in a hidden menu, which ends with the request that was refused.
fn Keeper.hidden_loops(self, trial: Trial) -> List<List<Asked>> {
  @hidden_refusals(trial)
    .filter(ruling => ruling.verdict is :contradicted(_))
    .map(ruling => trial.menus.loop_against(ruling) + [trial.menus.asked_in(ruling)])
}

// Takes the first remedy that has no drawback, or else the one with the least.
fn Keeper.mended(self, fault: Fault, draft: Draft, edit tries_left: Int) -> Draft? {
  var least: Draft? = none
  for rewrite in @remedies_for(fault, draft) {
    mine = rewrites.applied(rewrite, draft.mine)
    tries_left -= 1
    next = @judged(mine, @sketch.outlook(mine))
    if not next.mends(fault, draft) { continue }
    if least is some(other) and other.drawback(draft) <= next.drawback(draft) { continue }
    if not @start.merged_with(mine).looks_like(@screen) { continue }
    if next.drawback(draft) == (0, 0, 0, 0) { return next }
    least = next
  }

  least
}

fn Draft.mends(self, fault: Fault, earlier: Draft) -> Bool {
  for trial, count in @problems {
    if count > earlier.problems[trial] { return false }
  }

  match fault {
    // These may make other orders worse for now, since those have remedies of their own.
    :adrift(_, _) => not @faults.has(fault) and @hidden_refusals <= earlier.hidden_refusals
    :disordered(_) => not @faults.has(fault)
    :looped(_) => @harm.disordered <= earlier.harm.disordered
    :upset(_) => not @faults.has(fault)
      and @harm.disordered <= earlier.harm.disordered
      and @hidden_refusals <= earlier.hidden_refusals

    :stuck(_) => @harm < earlier.harm
    :opposed(_) | :untied(_) => not @faults.has(fault) and @harm <= earlier.harm
  }
}

// Says how much each kind of harm has grown, and then how much more her items wander.
fn Draft.drawback(self, earlier: Draft) -> (Int, Int, Int, Int) {
  (
    max(@harm.disordered - earlier.harm.disordered, 0),
    max(@harm.hidden_problems - earlier.harm.hidden_problems, 0),
    max(@harm.upset - earlier.harm.upset, 0),
    max(@outlook.places.size - earlier.outlook.places.size, 0),
  )
}

fn Keeper.remedies_for(self, fault: Fault, draft: Draft) -> List<Rewrite> {
  match fault {
    :adrift(id, trial) => {
      former = @earlier.trials[trial].menus
      menus = if former.menu_of(id) == @screen.menu_of(id) { @screen } else { former }
      is_unseen = former.menu_of(id) is some(menu) and @is_hidden(menu)
      lost = if is_unseen { order_rewrites.restored(id, former, draft.mine) } else { [] }
      lost + order_rewrites.anchored(draft.mine.item(id), @id, menus)
    }
    :disordered(order) | :upset(order) | :untied(order) => @ties_for(order, draft.mine)
    :opposed(order) => order_rewrites.parted(order, @id, @screen, @sketch, draft.mine)
    :looped(asked) => [rewrites.withdrawing(asked, draft.mine)]

    // If its old order can't be had, at least the new one should hold in every setup.
    :stuck(order) => {
      at = @earlier.trials.find_where(trial => {
        [order.upper, order.lower].all(id => trial.menus.menu_of(id) == order.menu)
      }) else return []

      former = @earlier.trials[at].menus
      [order.upper, order.lower].flat_map(id => order_rewrites.restored(id, former, draft.mine))
        + order_rewrites.reseated(order, former, draft.mine)
        + order_rewrites.tied(order.reversed(), @id, draft.mine)
    }
  }
}

fn Keeper.ties_for(self, order: Order, mine: Plugin) -> List<Rewrite> {
  ways: List<Order> = if @needed.has(order) { [order] } else { [order, order.reversed()] }
  ways.flat_map(way => order_rewrites.tied(way, @id, mine))
}
