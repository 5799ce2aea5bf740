// A drop's requests can move rows that she didn't touch, or contradict others, in setups that
// aren't on screen. This mends that by one nudge at a time.
import ../layout { Asked, Layout }
import ../plugin { Plugin, owner_of }
import ../scenes { Scene }
import ../shifts { Shift }
import ../tally { Trial }
import ./anchors
import ./drops
import ./order_search { Kept }
import ./pruning
import ./put_back_rewrites { Site }
import ./rewrites { Rewrite }
import ./sketch { Outlook }

type Steadier {
  // The item that she moved, the scene before that, and her plugin once it has been put in order.
  id: Text,
  start: Scene,
  kept: Kept,
  // Her items that wander, and that had to move for that order.
  excused: List<Text>,
}

// What has gone wrong in one setup: the items that are newly contradicted, the rows that moved, and
// how many the moved item has passed in its second home.
data Upset { looped: List<Text>, shifts: List<Shift>, strayed: Int }

fn Upset.size(self) -> (Int, Int, Int) { (@looped.size, @shifts.size, @strayed) }

// The worst comes first.
data Cost is Ordered {
  looped: Int,
  problems: Int,
  swaps: Int,
  shifts: Int,
  // The moved item's orders that have been given up: those that it already had, and then all.
  undone: Int,
  unmet: Int,
  strayed: Int,
  // How often one of her items has no anchor.
  adrift: Int,
}

data Draft {
  mine: Plugin,
  screen: Layout,
  outlook: Frozen<Outlook>,
  upsets: List<Upset>,
  cost: Cost,
}

fn Draft.setups_upset(self) -> (Int, Int, Int) {
  (
    @upsets.count(one => not one.looped.is_empty()),
    @upsets.count(one => not one.shifts.is_empty()),
    @upsets.count(one => one.strayed > 0),
  )
}

// `landed` is her plugin after she has moved or deleted the item with this id.
pub fn in_place(id: Str, start: Scene, landed: Plugin) -> Plugin {
  first = steadied(id, start, landed)
  pruned = pruning.without_needless(id, start, first.mine, first.screen, first.outlook.trials)
  if pruned == first.mine { return pruned }

  // What was needless on screen may have been holding a row in another setup.
  again = steadied(id, start, pruned)
  pruning.without_needless(id, start, again.mine, again.screen, again.outlook.trials)
}

fn steadied(id: Str, start: Scene, landed: Plugin) -> Draft {
  kept = order_search.in_order(id, start, landed)
  excused = kept.mine.items
    .filter(item => not landed.items.has(item) and item.place.any(one => one.anchor == id))
    .map(item => item.id)
    .filter(one => kept.earlier.wanders(one))

  steadier = Steadier { id, start, kept, excused }
  var draft = steadier.judged(steadier.kept.mine, steadier.kept.screen, steadier.kept.outlook)
  if draft.setups_upset() == (0, 0, 0) { return draft }

  var best = copy draft, tried = Set<(Text, Text?)>()
  var merges_left = steadier.kept.sketch.merges_allowed()
  while merges_left > 0 {
    (at, site) = steadier.next_site(draft, tried) else break
    tried.add((site.row, site.menu))
    suggested = site.nudges(id, steadier.kept.sketch.on_screen(draft.mine), start.mine, draft.mine)

    // Those left behind may move on screen, sooner than be tied in a way that's contradicted.
    draft = steadier.mended(at, suggested, :everything, draft, edit merges_left)
      else steadier.mended(at, steadier.untyings(at, draft), :the_drop, draft, edit merges_left)
      else continue

    tried.clear()

    // A row that moves less far has still moved, which isn't worth a request.
    if draft.setups_upset() < best.setups_upset() { best = copy draft }
  }

  best
}

fn Steadier.judged(self, mine: Plugin, screen: Layout, outlook: Frozen<Outlook>) -> Draft {
  upsets = List.filled_by(outlook.trials.size, at => @upset_in(at, outlook.trials[at]))
  given_up = @kept.aims.keys().filter(aim => aim.has(@id) and outlook.orders.has(aim.reversed()))
  cost = Cost {
    looped: upsets.sum(one => one.looped.size),
    problems: outlook.trials.sum(trial => trial.problems.size),
    swaps: outlook.orders.count(order => outlook.has_swap(order)),
    shifts: upsets.sum(one => one.shifts.size),
    undone: given_up.count(order => @kept.earlier.orders.has(order)),
    unmet: given_up.size,
    strayed: upsets.sum(one => one.strayed),
    adrift: outlook.holds.sum(holds => mine.items.size - holds.size),
  }

  Draft { mine, screen: copy screen, outlook, upsets, cost }
}

fn Steadier.upset_in(self, at: Int, trial: Trial) -> Upset {
  former = @kept.earlier.trials[at]
  had = contradicted(former)
  Upset {
    looped: contradicted(trial).filter(id => not had.has(id)),
    shifts: shifts.between(@id, former.menus, trial.menus).filter(shift => {
      not shift.rows().any(row => @excused.has(former.menus.items[row].id))
    }),
    strayed: @strayed(former.menus, trial.menus),
  }
}

fn Steadier.strayed(self, former: Layout, menus: Layout) -> Int {
  home = former.menu_of(@id)
  if not @kept.has_stayed or home is none or home == @kept.screen.menu_of(@id) { return 0 }
  (had, has) = (former.rows_with(@id), menus.rows_with(@id))
  anchors.rows_passed(@id, had, has)
}

fn contradicted(trial: Trial) -> List<Text> {
  trial.refusals()
    .filter(ruling => ruling.verdict is :contradicted(_))
    .map(ruling => trial.menus.items[ruling.ask.asker].id)
}

// Takes back each new request by which one of those left behind names another, if it's in a loop.
fn Steadier.untyings(self, at: Int, draft: Draft) -> List<Rewrite> {
  if draft.upsets[at].looped.is_empty() { return [] }
  draft.outlook.trials[at].troubled().filter_map(asked => {
    Asked { asker, request } = asked
    is_tie = [asker, request.anchor].all(id => id != @id and owner_of(id) == @start.mine.id)
    if not is_tie or @start.mine.item(asker).place.has(request) { return none }
    rewrites.withdrawing(asked, draft.mine)
  })
}

// Returns a trial, and the row there that seems most at fault.
fn Steadier.next_site(self, draft: Draft, tried: Set<(Text, Text?)>) -> (Int, Site)? {
  for at, upset in draft.upsets {
    former = @kept.earlier.trials[at].menus
    moved = shifts.farthest(upset.shifts, former).map(row => former.items[row].id)
    strayed = if upset.strayed > 0 { some(@id) } else { none }
    for row in upset.looped + [moved, strayed].filter_map(one => one) {
      site = Site(row, former, draft.outlook.trials[at].menus)
      if not tried.has((site.row, site.menu)) { return (at, site) }
    }
  }

  none
}

// What a nudge has to leave as it is on screen.
type Fixed = everything | the_drop

fn Steadier.leaves(self, fixed: Fixed, earlier: Layout, later: Layout) -> Bool {
  match fixed {
    :everything => later.looks_like(earlier)
    :the_drop => drops.drop_in_place(@id, later) == drops.drop_in_place(@id, earlier)
  }
}

// Takes the best of the nudges that help in this trial, or the first that leaves nothing to mend.
fn Steadier.mended(
  self,
  at: Int,
  suggested: [Rewrite],
  fixed: Fixed,
  draft: Draft,
  edit merges_left: Int,
) -> Draft? {
  var least: Draft? = none
  shown = @kept.sketch.on_screen(draft.mine)
  for nudge in suggested {
    if merges_left <= 0 { break }

    // Most nudges fail in this setup or on screen, so the others are tried only after those two.
    merges_left -= 1
    mine = rewrites.applied(nudge, draft.mine)
    if @upset_in(at, @kept.sketch.trial(at, mine)).size() >= draft.upsets[at].size() { continue }
    merges_left -= 1
    if not @leaves(fixed, shown, @kept.sketch.on_screen(mine)) { continue }

    merges_left -= draft.outlook.trials.size
    outlook = @kept.sketch.outlook(mine)
    if not @is_harmless(outlook) { continue }
    var next = @judged(mine, draft.screen, Frozen.of(outlook))
    if next.cost >= (least?.cost else draft.cost) { continue }

    // The sketch leaves rows out, so the real screen has the last word.
    next.screen = @start.merged_with(mine)
    if not @leaves(fixed, draft.screen, next.screen) { continue }
    if next.cost == (Cost { ..draft.cost, shifts: 0, strayed: 0 }) { return next }
    least = next
  }

  least
}

// No nudge may bring a problem or a swap that she had neither before the drop nor after it.
fn Steadier.is_harmless(self, outlook: Outlook) -> Bool {
  for at, trial in outlook.trials {
    known = Set.of(@kept.earlier.trials[at].troubled() + @kept.outlook.trials[at].troubled())
    if not trial.troubled().all(request => known.has(request)) { return false }
  }

  outlook.orders.all(order => {
    is_old = not order.has(@id) and @kept.earlier.has_swap(order)
    not outlook.has_swap(order) or @kept.outlook.has_swap(order) or is_old
  })
}
