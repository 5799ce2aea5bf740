// Once a drop has landed, this adds the requests that keep her items in order in other setups. It
// takes one fault at a time, and tries remedies until one works and leaves the screen as it is.
import ../layout { Asked, Layout }
import ../plugin { Plugin, owner_of }
import ../rulings { Ruling }
import ../tally { Trial }
import ./aims { Aims }
import ./change { Change, Version }
import ./order_rewrites
import ./rewrites { Rewrite }
import ./sketch { Order, Outlook }

// Faults are mended in this order. A menu is hidden if it's the submenu of a plugin that's off, and
// the middle four are about such menus.
type Fault =
  | adrift(id: Text, trial: Int)  // It has lost what anchored it in one of the sketch's setups.
  | disordered(Order)             // Some setup has them the other way round.
  | opposed(Order)                // A new request asks for the opposite.
  | looped(Asked)                 // The drop has brought this request into a loop.
  | hidden_disordered(Order)      // They're the other way round, and a request might mend that.
  | stuck(Order)                  // They still are.
  | untied(Order)                 // Only chance keeps these neighbors in order.

type OrderSearch { change: read Change, aims: read Aims }

// The drop wins, so the order of a hidden menu counts for least.
data Harm is Ordered { disordered: Int = 0, hidden_problems: Int = 0, hidden_disordered: Int = 0 }

// What a remedy costs: how much more harm it does, and then how much more her items wander.
data Drawback is Ordered { harm: Harm = Harm {}, wandering: Int = 0 }

const no_drawback = Drawback {}

// What's wrong with the order in one version of her plugin. `problems` counts those in each trial,
// apart from refusals in hidden menus.
data Diagnosis {
  mine: Plugin,
  outlook: Frozen<Outlook>,
  faults: List<Fault>,
  harm: Harm,
  problems: List<Int>,
  hidden_refusals: Int,
}

pub fn in_order(change: Change, aims: Aims) -> Version {
  search = OrderSearch { change, aims }

  // A remedy can bring a new fault that turns out to have none, so the best version is kept.
  var current = search.diagnosed(change.landed.mine, change.landed.outlook), tried = Set<Fault>()
  var best = copy current, tries_left = change.sketch.tries_allowed()
  while tries_left > 0 {
    fault = copy (current.faults.first_where(one => not tried.has(one)) else break)
    tried.add(fault)
    current = search.remedied(fault, current, edit tries_left) else continue

    // Lost anchors are mended first, and Harm doesn't count them. So an anchor that disorders some
    // pair would look like a step back, and be thrown away if that pair then found no remedy.
    is_anchoring = tried.all(one => one is :adrift(_, _))
    is_better = is_anchoring or current.harm <= best.harm
    if is_better and current.hidden_refusals <= best.hidden_refusals { best = copy current }
  }

  Version { mine: best.mine, screen: change.landed.screen, outlook: best.outlook }
}

// Needed orders come first, and of those the nearest pairs, whose requests often mend those beyond.
fn OrderSearch.diagnosed(self, mine: Plugin, outlook: Frozen<Outlook>) -> Diagnosis {
  broken = outlook.orders.keys()
    .map(seen => seen.reversed())
    .filter(order => {
      @aims.needed.has(order) or (@aims.preferred.has(order) and outlook.orders.has(order))
    })
    .sorted_by(order => (not @aims.needed.has(order), @change.lines_apart(order)))

  disordered = broken.filter(order => not @change.is_hidden(order.menu))
  hidden_disordered = broken.filter(order => @change.is_hidden(order.menu))
  untied = outlook.untied.keys()
    .filter(seen => not @was_left_to_chance(seen))
    .filter_map(seen => @aims.for_pair(seen))

  faults = @adrift_in(outlook)
    + disordered.map(order => Fault.disordered(order))
    + @opposed_by(mine)
    + @looped_in(outlook)
    + hidden_disordered.map(order => Fault.hidden_disordered(order))
    + hidden_disordered.map(order => Fault.stuck(order))
    + untied.map(order => Fault.untied(order))

  problems = outlook.trials.map(trial => trial.problems.size - @hidden_refusals(trial).size)
  hidden_refusals = outlook.trials.sum(trial => trial.problems.size) - problems.sum()
  hidden_problems = hidden_refusals + hidden_disordered.count(order => outlook.orders.has(order))
  harm = Harm {
    disordered: disordered.size,
    hidden_problems,
    hidden_disordered: hidden_disordered.size,
  }

  Diagnosis { mine, outlook, faults, harm, problems, hidden_refusals }
}

// Those left behind aren't tied if nothing tied them before, not even by way of the moved item.
fn OrderSearch.was_left_to_chance(self, seen: Order) -> Bool {
  ways = [seen, Order { ..seen, upper: @change.id }, Order { ..seen, lower: @change.id }]
  not @change.is_moved_in(seen) and ways.any(order => @change.earlier.untied.has(order))
}

fn OrderSearch.adrift_in(self, outlook: Outlook) -> List<Fault> {
  var faults = List<Fault>()
  for trial, holds in @change.earlier.holds {
    for id, hold in holds {
      if outlook.holds[trial].get(id) is some(now) and (now == hold or now == :firm) { continue }
      menu = @change.earlier.trials[trial].menus.menu_of(id) else continue

      // The drop has replaced the moved item's anchors, but says nothing about a hidden menu.
      named_hers = @change.start.mine.item(id).place
        .any(request => owner_of(request.anchor) == @change.start.mine.id)
      if id == @change.id and not (named_hers and @change.is_hidden(menu)) { continue }
      if outlook.trials[trial].menus.menu_of(id) == menu { faults.push(:adrift(id, trial)) }
    }
  }

  faults
}

// A request about two of her items holds in every menu that they share, hidden or not.
fn OrderSearch.opposed_by(self, mine: Plugin) -> List<Fault> {
  var faults = List<Fault>()
  for item in mine.items {
    hidden = item.place.filter(one => one.is_for_menu() and @change.is_hidden(one.anchor))
    for inside in hidden {
      for request in item.place {
        if request.is_for_menu() or @change.start.mine.item(item.id).place.has(request) { continue }
        below = Order { menu: inside.anchor, upper: request.anchor, lower: item.id }
        opposite = if request.relation == :after { below.reversed() } else { below }
        if @aims.needed.has(opposite) { faults.push(:opposed(opposite)) }
      }
    }
  }

  faults
}

// Returns her requests that are in a new loop and do nothing on screen, the moved item's first.
fn OrderSearch.looped_in(self, outlook: Outlook) -> List<Fault> {
  screen = @change.landed.screen
  var looped = Set<Asked>()
  for at, trial in outlook.trials {
    had = @hidden_loops(@change.earlier.trials[at])
    for requests in @hidden_loops(trial) {
      if had.has(requests) { continue }
      for asked in requests {
        (id, anchor) = (asked.asker, asked.request.anchor)
        is_idle = screen.menu_of(anchor) != screen.menu_of(id) or @change.is_hidden(anchor)
        if owner_of(id) == @change.start.mine.id and is_idle { looped.add(asked) }
      }
    }
  }

  looped.keys().sorted_by(asked => asked.asker != @change.id).map(asked => Fault.looped(asked))
}

fn OrderSearch.hidden_refusals(self, trial: Trial) -> List<read Ruling> {
  trial.refusals().filter(ruling => {
    menu = trial.menus.menu_of(trial.menus.items[ruling.ask.asker].id) else return false
    not ruling.ask.request.is_for_menu() and @change.is_hidden(menu)
  })
}

// Returns each loop in a hidden menu, which ends with the request that was refused.
fn OrderSearch.hidden_loops(self, trial: Trial) -> List<List<Asked>> {
  @hidden_refusals(trial)
    .filter(ruling => ruling.verdict is :contradicted(_))
    .map(ruling => trial.menus.loop_against(ruling) + [trial.menus.asked_in(ruling)])
}

// Takes the first remedy that has no drawback, or else the one with the least.
fn OrderSearch.remedied(
  self,
  fault: Fault,
  current: Diagnosis,
  edit tries_left: Int,
) -> Diagnosis? {
  var least: Diagnosis? = none
  for rewrite in @remedies_for(fault, current) {
    mine = rewrites.applied(rewrite, current.mine)
    tries_left -= 1
    next = @diagnosed(mine, Frozen.of(@change.sketch.outlook(mine)))
    if not next.mends(fault, current) { continue }
    if least is some(other) and other.drawback(current) <= next.drawback(current) { continue }
    if not @change.start.merged_with(mine).looks_like(@change.landed.screen) { continue }
    if next.drawback(current) == no_drawback { return next }
    least = next
  }

  least
}

fn Diagnosis.mends(self, fault: Fault, earlier: Diagnosis) -> Bool {
  for trial, count in @problems {
    if count > earlier.problems[trial] { return false }
  }

  match fault {
    // These may make other orders worse for now, since those have remedies of their own.
    :adrift(_, _) => not @faults.has(fault) and @hidden_refusals <= earlier.hidden_refusals
    :disordered(_) => not @faults.has(fault)
    :looped(_) => @harm.disordered <= earlier.harm.disordered
    :hidden_disordered(_) => not @faults.has(fault)
      and @harm.disordered <= earlier.harm.disordered
      and @hidden_refusals <= earlier.hidden_refusals

    :stuck(_) => @harm < earlier.harm
    :opposed(_) | :untied(_) => not @faults.has(fault) and @harm <= earlier.harm
  }
}

fn Diagnosis.drawback(self, earlier: Diagnosis) -> Drawback {
  harm = Harm {
    disordered: max(@harm.disordered - earlier.harm.disordered, 0),
    hidden_problems: max(@harm.hidden_problems - earlier.harm.hidden_problems, 0),
    hidden_disordered: max(@harm.hidden_disordered - earlier.harm.hidden_disordered, 0),
  }

  Drawback { harm, wandering: max(@outlook.places.size - earlier.outlook.places.size, 0) }
}

fn OrderSearch.remedies_for(self, fault: Fault, current: Diagnosis) -> List<Rewrite> {
  match fault {
    :adrift(id, trial) => {
      former = @change.earlier.trials[trial].menus
      screen: read Layout = @change.landed.screen
      menus = if former.menu_of(id) == screen.menu_of(id) { screen } else { former }
      is_unseen = former.menu_of(id) is some(menu) and @change.is_hidden(menu)
      lost = if is_unseen { order_rewrites.restored(id, former, current.mine) } else { [] }
      lost + order_rewrites.anchored(current.mine.item(id), @change.id, menus)
    }
    :disordered(order) | :hidden_disordered(order) | :untied(order) =>
      @ties_for(order, current.mine)
    :opposed(order) =>
      order_rewrites.parted(order, @change.id, @change.landed.screen, @change.sketch, current.mine)
    :looped(asked) => [rewrites.withdrawing(asked, current.mine)]

    // If its old order can't be had, at least the new one should hold in every setup.
    :stuck(order) => {
      at = @change.earlier.trials.find_where(trial => {
        [order.upper, order.lower].all(id => trial.menus.menu_of(id) == order.menu)
      }) else return []

      former = @change.earlier.trials[at].menus
      [order.upper, order.lower].flat_map(id => order_rewrites.restored(id, former, current.mine))
        + order_rewrites.reseated(order, former, current.mine)
        + order_rewrites.tied(order.reversed(), @change.id, current.mine)
    }
  }
}

fn OrderSearch.ties_for(self, order: Order, mine: Plugin) -> List<Rewrite> {
  ways: List<Order> = if @aims.needed.has(order) { [order] } else { [order, order.reversed()] }
  ways.flat_map(way => order_rewrites.tied(way, @change.id, mine))
}
