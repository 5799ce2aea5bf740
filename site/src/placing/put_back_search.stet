// A drop's requests can move rows that she didn't touch, or contradict others, in setups that
// aren't on screen. This mends that by one rewrite at a time.
import ../layout { Asked, Layout }
import ../plugin { owner_of }
import ../shifts { Shift }
import ../tally { Trial }
import ./aims { Aims }
import ./anchors
import ./change { Change, Version }
import ./drops
import ./put_back_rewrites { Site }
import ./rewrites { Rewrite }
import ./sketch { Order, Outlook }

type PutBackSearch {
  change: read Change,
  // Her plugin once it has been put in order, and the moved item's orders that were aimed for.
  ordered: read Version,
  aims: List<Order>,
  // Her items that wander, and that had to move for that order.
  excused: List<Text>,
}

// What has gone wrong in one setup: the items that are newly contradicted, the rows that moved, and
// how many the moved item has passed in its second home.
data Damage { looped: List<Text>, shifts: List<Shift>, strayed: Int }

// A measure of damage, with the worst kind first.
data Extent is Ordered { looped: Int = 0, shifts: Int = 0, strayed: Int = 0 }

const no_damage = Extent {}

fn Damage.extent(self) -> Extent {
  Extent { looped: @looped.size, shifts: @shifts.size, strayed: @strayed }
}

// What decides between two rewrites, summed over the setups. The worst comes first.
data Cost is Ordered {
  looped: Int,
  problems: Int,
  swaps: Int,
  shifts: Int,
  // The moved item's orders that have been given up: those that it already had, and then all.
  undone: Int,
  unmet: Int,
  strayed: Int,
  // How often one of her items has no anchor.
  adrift: Int,
}

// A version of her plugin, with the damage that it does in each of the sketch's setups.
data Appraisal { version: Version, damages: List<Damage>, cost: Cost }

// Counts the setups that have each kind of damage, however much of it.
fn Appraisal.setups_damaged(self) -> Extent {
  Extent {
    looped: @damages.count(one => not one.looped.is_empty()),
    shifts: @damages.count(one => not one.shifts.is_empty()),
    strayed: @damages.count(one => one.strayed > 0),
  }
}

pub fn put_back(change: Change, aims: Aims, ordered: Version) -> Version {
  excused = ordered.mine.items
    .filter(item => not change.landed.mine.items.has(item))
    .filter(item => item.place.any(one => one.anchor == change.id))
    .map(item => item.id)
    .filter(id => change.earlier.wanders(id))

  search = PutBackSearch { change, ordered, aims: aims.for_item(change.id), excused }
  var current = search.appraised(ordered)
  if current.setups_damaged() == no_damage { return current.version }

  var best = copy current, tried = Set<(Text, Text?)>()
  var merges_left = change.sketch.merges_allowed()
  while merges_left > 0 {
    (at, site) = search.next_site(current, tried) else break
    tried.add((site.row, site.menu))
    mine = current.version.mine
    suggested = site.suggestions(change.id, change.sketch.on_screen(mine), change.start.mine, mine)

    // Those left behind may move on screen, sooner than be tied in a way that's contradicted.
    current = search.improved(at, suggested, :everything, current, edit merges_left)
      else search.improved(at, search.untyings(at, current), :the_drop, current, edit merges_left)
      else continue

    tried.clear()

    // A row that moves less far has still moved, which isn't worth a request.
    if current.setups_damaged() < best.setups_damaged() { best = copy current }
  }

  best.version
}

fn PutBackSearch.appraised(self, take version: Version) -> Appraisal {
  outlook = version.outlook
  damages = List.filled_by(outlook.trials.size, at => @damage_in(at, outlook.trials[at]))
  given_up = @aims.filter(aim => outlook.orders.has(aim.reversed()))
  cost = Cost {
    looped: damages.sum(one => one.looped.size),
    problems: outlook.trials.sum(trial => trial.problems.size),
    swaps: outlook.orders.count(order => outlook.has_swap(order)),
    shifts: damages.sum(one => one.shifts.size),
    undone: given_up.count(order => @change.earlier.orders.has(order)),
    unmet: given_up.size,
    strayed: damages.sum(one => one.strayed),
    adrift: outlook.holds.sum(holds => version.mine.items.size - holds.size),
  }

  Appraisal { version, damages, cost }
}

fn PutBackSearch.damage_in(self, at: Int, trial: Trial) -> Damage {
  former = @change.earlier.trials[at]
  had = contradicted(former)
  Damage {
    looped: contradicted(trial).filter(id => not had.has(id)),
    shifts: shifts.between(@change.id, former.menus, trial.menus).filter(shift => {
      not shift.rows().any(row => @excused.has(former.menus.items[row].id))
    }),
    strayed: @strayed(former.menus, trial.menus),
  }
}

fn PutBackSearch.strayed(self, former: Layout, menus: Layout) -> Int {
  if @change.stayed_among.is_empty() { return 0 }
  id = @change.id
  home = former.menu_of(id) else return 0
  if @ordered.screen.menu_of(id) == home { return 0 }
  anchors.rows_passed(id, former.rows_with(id), menus.rows_with(id))
}

fn contradicted(trial: Trial) -> List<Text> {
  trial.refusals()
    .filter(ruling => ruling.verdict is :contradicted(_))
    .map(ruling => trial.menus.items[ruling.ask.asker].id)
}

// Takes back each new request by which one of those left behind names another, if it's in a loop.
fn PutBackSearch.untyings(self, at: Int, current: Appraisal) -> List<Rewrite> {
  if current.damages[at].looped.is_empty() { return [] }
  current.version.outlook.trials[at].troubled().filter_map(asked => {
    Asked { asker, request } = asked
    is_tie =
      [asker, request.anchor].all(id => id != @change.id and owner_of(id) == @change.start.mine.id)
    if not is_tie or @change.start.mine.item(asker).place.has(request) { return none }
    rewrites.withdrawing(asked, current.version.mine)
  })
}

// Returns a trial, and the row there that seems most at fault.
fn PutBackSearch.next_site(self, current: Appraisal, tried: Set<(Text, Text?)>) -> (Int, Site)? {
  for at, damage in current.damages {
    former = @change.earlier.trials[at].menus
    moved = shifts.farthest(damage.shifts, former).map(row => former.items[row].id)
    strayed = if damage.strayed > 0 { some(@change.id) } else { none }
    for row in damage.looped + [moved, strayed].filter_map(one => one) {
      site = Site(row, former, current.version.outlook.trials[at].menus)
      if not tried.has((site.row, site.menu)) { return (at, site) }
    }
  }

  none
}

// What a rewrite has to leave as it is on screen.
type Fixed = everything | the_drop

fn PutBackSearch.leaves(self, fixed: Fixed, earlier: Layout, later: Layout) -> Bool {
  match fixed {
    :everything => later.looks_like(earlier)
    :the_drop => drops.drop_in_place(@change.id, later) == drops.drop_in_place(@change.id, earlier)
  }
}

// Takes the best of the rewrites that help in this trial, or the first that leaves nothing to mend.
fn PutBackSearch.improved(
  self,
  at: Int,
  suggested: [Rewrite],
  fixed: Fixed,
  current: Appraisal,
  edit merges_left: Int,
) -> Appraisal? {
  var least: Appraisal? = none
  shown = @change.sketch.on_screen(current.version.mine)
  for rewrite in suggested {
    if merges_left <= 0 { break }

    // Most rewrites fail in this setup or on screen, so the others are tried only after those two.
    merges_left -= 1
    mine = rewrites.applied(rewrite, current.version.mine)
    if @damage_in(at, @change.sketch.trial(at, mine)).extent() >= current.damages[at].extent() {
      continue
    }

    merges_left -= 1
    if not @leaves(fixed, shown, @change.sketch.on_screen(mine)) { continue }

    merges_left -= current.version.outlook.trials.size
    outlook = @change.sketch.outlook(mine)
    if not @is_harmless(outlook) { continue }
    var next =
      @appraised(Version { mine, screen: current.version.screen, outlook: Frozen.of(outlook) })
    if next.cost >= (least?.cost else current.cost) { continue }

    // The sketch leaves rows out, so the real screen has the last word.
    next.version.screen = Frozen.of(@change.start.merged_with(next.version.mine))
    if not @leaves(fixed, current.version.screen, next.version.screen) { continue }
    if next.cost == (Cost { ..current.cost, shifts: 0, strayed: 0 }) { return next }
    least = next
  }

  least
}

// No rewrite may bring a problem or a swap that she had neither before the drop nor after it.
fn PutBackSearch.is_harmless(self, outlook: Outlook) -> Bool {
  for at, trial in outlook.trials {
    known = Set.of(@change.earlier.trials[at].troubled() + @ordered.outlook.trials[at].troubled())
    if not trial.troubled().all(request => known.has(request)) { return false }
  }

  outlook.orders.all(order => {
    is_old = not order.has(@change.id) and @change.earlier.has_swap(order)
    not outlook.has_swap(order) or @ordered.outlook.has_swap(order) or is_old
  })
}
