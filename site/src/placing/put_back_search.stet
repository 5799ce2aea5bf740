// A drop's requests can move rows that she didn't touch, or contradict others, in setups that
// aren't on screen. This mends that by one nudge at a time.
import ../layout { Asked, Layout }
import ../plugin { owner_of }
import ../shifts { Shift }
import ../tally { Trial }
import ./aims { Aims }
import ./anchors
import ./change { Change, Version }
import ./drops
import ./put_back_rewrites { Site }
import ./rewrites { Rewrite }
import ./sketch { Order, Outlook }

type Steadier {
  change: read Change,
  // Her plugin once it has been put in order, and the moved item's orders that were aimed for.
  ordered: read Version,
  aims: List<Order>,
  // Her items that wander, and that had to move for that order.
  excused: List<Text>,
}

// What has gone wrong in one setup: the items that are newly contradicted, the rows that moved, and
// how many the moved item has passed in its second home.
data Upset { looped: List<Text>, shifts: List<Shift>, strayed: Int }

fn Upset.size(self) -> (Int, Int, Int) { (@looped.size, @shifts.size, @strayed) }

// The worst comes first.
data Cost is Ordered {
  looped: Int,
  problems: Int,
  swaps: Int,
  shifts: Int,
  // The moved item's orders that have been given up: those that it already had, and then all.
  undone: Int,
  unmet: Int,
  strayed: Int,
  // How often one of her items has no anchor.
  adrift: Int,
}

data Draft { version: Version, upsets: List<Upset>, cost: Cost }

fn Draft.setups_upset(self) -> (Int, Int, Int) {
  (
    @upsets.count(one => not one.looped.is_empty()),
    @upsets.count(one => not one.shifts.is_empty()),
    @upsets.count(one => one.strayed > 0),
  )
}

pub fn put_back(change: Change, aims: Aims, ordered: Version) -> Version {
  excused = ordered.mine.items
    .filter(item => not change.landed.mine.items.has(item))
    .filter(item => item.place.any(one => one.anchor == change.id))
    .map(item => item.id)
    .filter(id => change.earlier.wanders(id))

  steadier = Steadier { change, ordered, aims: aims.for_item(change.id), excused }
  var draft = steadier.judged(ordered)
  if draft.setups_upset() == (0, 0, 0) { return draft.version }

  var best = copy draft, tried = Set<(Text, Text?)>()
  var merges_left = change.sketch.merges_allowed()
  while merges_left > 0 {
    (at, site) = steadier.next_site(draft, tried) else break
    tried.add((site.row, site.menu))
    mine = draft.version.mine
    suggested = site.nudges(change.id, change.sketch.on_screen(mine), change.start.mine, mine)

    // Those left behind may move on screen, sooner than be tied in a way that's contradicted.
    draft = steadier.mended(at, suggested, :everything, draft, edit merges_left)
      else steadier.mended(at, steadier.untyings(at, draft), :the_drop, draft, edit merges_left)
      else continue

    tried.clear()

    // A row that moves less far has still moved, which isn't worth a request.
    if draft.setups_upset() < best.setups_upset() { best = copy draft }
  }

  best.version
}

fn Steadier.judged(self, take version: Version) -> Draft {
  outlook = version.outlook
  upsets = List.filled_by(outlook.trials.size, at => @upset_in(at, outlook.trials[at]))
  given_up = @aims.filter(aim => outlook.orders.has(aim.reversed()))
  cost = Cost {
    looped: upsets.sum(one => one.looped.size),
    problems: outlook.trials.sum(trial => trial.problems.size),
    swaps: outlook.orders.count(order => outlook.has_swap(order)),
    shifts: upsets.sum(one => one.shifts.size),
    undone: given_up.count(order => @change.earlier.orders.has(order)),
    unmet: given_up.size,
    strayed: upsets.sum(one => one.strayed),
    adrift: outlook.holds.sum(holds => version.mine.items.size - holds.size),
  }

  Draft { version, upsets, cost }
}

fn Steadier.upset_in(self, at: Int, trial: Trial) -> Upset {
  former = @change.earlier.trials[at]
  had = contradicted(former)
  Upset {
    looped: contradicted(trial).filter(id => not had.has(id)),
    shifts: shifts.between(@change.id, former.menus, trial.menus).filter(shift => {
      not shift.rows().any(row => @excused.has(former.menus.items[row].id))
    }),
    strayed: @strayed(former.menus, trial.menus),
  }
}

fn Steadier.strayed(self, former: Layout, menus: Layout) -> Int {
  home = former.menu_of(@change.id)
  if @change.stayed_among.is_empty()
      or home is none
      or home == @ordered.screen.menu_of(@change.id) {
    return 0
  }

  (had, has) = (former.rows_with(@change.id), menus.rows_with(@change.id))
  anchors.rows_passed(@change.id, had, has)
}

fn contradicted(trial: Trial) -> List<Text> {
  trial.refusals()
    .filter(ruling => ruling.verdict is :contradicted(_))
    .map(ruling => trial.menus.items[ruling.ask.asker].id)
}

// Takes back each new request by which one of those left behind names another, if it's in a loop.
fn Steadier.untyings(self, at: Int, draft: Draft) -> List<Rewrite> {
  if draft.upsets[at].looped.is_empty() { return [] }
  draft.version.outlook.trials[at].troubled().filter_map(asked => {
    Asked { asker, request } = asked
    is_tie =
      [asker, request.anchor].all(id => id != @change.id and owner_of(id) == @change.start.mine.id)
    if not is_tie or @change.start.mine.item(asker).place.has(request) { return none }
    rewrites.withdrawing(asked, draft.version.mine)
  })
}

// Returns a trial, and the row there that seems most at fault.
fn Steadier.next_site(self, draft: Draft, tried: Set<(Text, Text?)>) -> (Int, Site)? {
  for at, upset in draft.upsets {
    former = @change.earlier.trials[at].menus
    moved = shifts.farthest(upset.shifts, former).map(row => former.items[row].id)
    strayed = if upset.strayed > 0 { some(@change.id) } else { none }
    for row in upset.looped + [moved, strayed].filter_map(one => one) {
      site = Site(row, former, draft.version.outlook.trials[at].menus)
      if not tried.has((site.row, site.menu)) { return (at, site) }
    }
  }

  none
}

// What a nudge has to leave as it is on screen.
type Fixed = everything | the_drop

fn Steadier.leaves(self, fixed: Fixed, earlier: Layout, later: Layout) -> Bool {
  match fixed {
    :everything => later.looks_like(earlier)
    :the_drop => drops.drop_in_place(@change.id, later) == drops.drop_in_place(@change.id, earlier)
  }
}

// Takes the best of the nudges that help in this trial, or the first that leaves nothing to mend.
fn Steadier.mended(
  self,
  at: Int,
  suggested: [Rewrite],
  fixed: Fixed,
  draft: Draft,
  edit merges_left: Int,
) -> Draft? {
  var least: Draft? = none
  shown = @change.sketch.on_screen(draft.version.mine)
  for nudge in suggested {
    if merges_left <= 0 { break }

    // Most nudges fail in this setup or on screen, so the others are tried only after those two.
    merges_left -= 1
    mine = rewrites.applied(nudge, draft.version.mine)
    if @upset_in(at, @change.sketch.trial(at, mine)).size() >= draft.upsets[at].size() { continue }
    merges_left -= 1
    if not @leaves(fixed, shown, @change.sketch.on_screen(mine)) { continue }

    merges_left -= draft.version.outlook.trials.size
    outlook = @change.sketch.outlook(mine)
    if not @is_harmless(outlook) { continue }
    var next = @judged(Version { mine, screen: draft.version.screen, outlook: Frozen.of(outlook) })
    if next.cost >= (least?.cost else draft.cost) { continue }

    // The sketch leaves rows out, so the real screen has the last word.
    next.version.screen = Frozen.of(@change.start.merged_with(next.version.mine))
    if not @leaves(fixed, draft.version.screen, next.version.screen) { continue }
    if next.cost == (Cost { ..draft.cost, shifts: 0, strayed: 0 }) { return next }
    least = next
  }

  least
}

// No nudge may bring a problem or a swap that she had neither before the drop nor after it.
fn Steadier.is_harmless(self, outlook: Outlook) -> Bool {
  for at, trial in outlook.trials {
    known = Set.of(@change.earlier.trials[at].troubled() + @ordered.outlook.trials[at].troubled())
    if not trial.troubled().all(request => known.has(request)) { return false }
  }

  outlook.orders.all(order => {
    is_old = not order.has(@change.id) and @change.earlier.has_swap(order)
    not outlook.has_swap(order) or @ordered.outlook.has_swap(order) or is_old
  })
}
