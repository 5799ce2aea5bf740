// A drop's requests can move rows that she didn't touch, or contradict others, in setups that
// aren't on screen. This mends that by one nudge at a time.
import ./keeping { Kept }
import ./layout { Layout }
import ./nudges { Site }
import ./placing { Scene }
import ./plugin { Plugin }
import ./shifts { Shift }
import ./sketch { Outlook }
import ./tally { Trial }

type Steadier {
  // The item that she moved, the scene before that, and her plugin once it has been put in order.
  id: Text,
  start: Scene,
  kept: Kept,
  // Her items that wander, and that had to move for that order.
  excused: List<Text>,
}

// What has gone wrong in one setup: the items that are newly contradicted, and the rows that moved.
data Upset { looped: List<Text>, shifts: List<Shift> }

fn Upset.size(self) -> (Int, Int) { (@looped.size, @shifts.size) }

// These are summed over the setups, and the worst comes first. `reversed` counts the moved item's
// orders that have been given up, and `adrift` her items that have no anchor.
data Cost is Ordered { looped: Int, problems: Int, shifts: Int, reversed: Int, adrift: Int }

data Draft { mine: Plugin, screen: Layout, trials: List<Trial>, upsets: List<Upset>, cost: Cost }

fn Draft.setups_upset(self) -> (Int, Int) {
  (@upsets.count(one => not one.looped.is_empty()), @upsets.count(one => not one.shifts.is_empty()))
}

// `landed` is her plugin after she has moved or deleted the item with this id.
pub fn in_place(id: Str, start: Scene, landed: Plugin) -> Plugin {
  kept = keeping.in_order(id, start, landed)
  excused = kept.mine.items
    .filter(item => not landed.items.has(item) and item.place.any(one => one.anchor == id))
    .map(item => item.id)
    .filter(one => kept.earlier.wanders(one))

  steadier = Steadier { id, start, kept, excused }
  var draft = steadier.judged(steadier.kept.mine, steadier.kept.screen, steadier.kept.outlook)
  var best = copy draft, tried = Set<(Text, Text)>()
  var merges_left = max(3, steadier.kept.tries_left) * draft.trials.size
  while merges_left > 0 {
    (at, site) = steadier.next_site(draft, tried) else break
    tried.add((site.row, site.menu))
    var next = steadier.mended(at, site, draft, :everything, edit merges_left)

    // A row that moves on screen does less harm than requests that contradict each other.
    if next is none and draft.upsets[at].looped.has(site.row) {
      next = steadier.mended(at, site, draft, :the_drop, edit merges_left)
    }

    draft = next else continue
    tried.clear()

    // A row that moves less far has still moved, which isn't worth a request.
    if draft.setups_upset() < best.setups_upset() { best = copy draft }
  }

  best.mine
}

fn Steadier.judged(self, mine: Plugin, screen: Layout, outlook: Outlook) -> Draft {
  upsets = List.filled_by(outlook.trials.size, at => @upset_in(at, outlook.trials[at]))
  cost = Cost {
    looped: upsets.sum(one => one.looped.size),
    problems: outlook.trials.sum(trial => trial.problems.size),
    shifts: upsets.sum(one => one.shifts.size),
    reversed: outlook.orders.count(order => order.has(@id) and not @kept.outlook.orders.has(order)),
    adrift: outlook.holds.sum(holds => mine.items.size - holds.size),
  }

  Draft { mine, screen, trials: outlook.trials, upsets, cost }
}

fn Steadier.upset_in(self, at: Int, trial: Trial) -> Upset {
  former = @kept.earlier.trials[at]
  had = contradicted(former)
  Upset {
    looped: contradicted(trial).filter(id => not had.has(id)),
    shifts: shifts.between(@id, former.menus, trial.menus).filter(shift => {
      not shift.rows().any(row => @excused.has(former.menus.items[row].id))
    }),
  }
}

fn contradicted(trial: Trial) -> List<Text> {
  trial.problems.filter_map(problem => {
    :refused(ruling) = problem else return none
    if ruling.verdict is :contradicted(_) { trial.menus.items[ruling.ask.asker].id } else { none }
  })
}

// Returns a trial, and the row there that seems most at fault.
fn Steadier.next_site(self, draft: Draft, tried: Set<(Text, Text)>) -> (Int, Site)? {
  for at, upset in draft.upsets {
    former = @kept.earlier.trials[at].menus
    moved = shifts.farthest(upset.shifts, former).map(row => former.items[row].id)
    for row in upset.looped + [moved].filter_map(one => one) {
      site = Site(row, former, draft.trials[at].menus)
      if not tried.has((site.row, site.menu)) { return (at, site) }
    }
  }

  none
}

// What a nudge has to leave as it is on screen.
type Fixed = everything | the_drop

fn Steadier.leaves(self, fixed: Fixed, earlier: Layout, later: Layout) -> Bool {
  match fixed {
    :everything => later.looks_like(earlier)
    :the_drop => placing.drop_in_place(@id, later) == placing.drop_in_place(@id, earlier)
  }
}

// Takes the best of the nudges that help at this site, or the first that leaves nothing to mend.
fn Steadier.mended(
  self,
  at: Int,
  site: Site,
  draft: Draft,
  fixed: Fixed,
  edit merges_left: Int,
) -> Draft? {
  var least: Draft? = none
  shown = @kept.sketch.on_screen(draft.mine)
  for nudge in site.nudges(@id, shown, @start.mine, draft.mine) {
    if merges_left <= 0 { break }

    // Most nudges fail in this setup or on screen, so the others are tried only after those two.
    merges_left -= 1
    mine = nudges.applied(nudge, draft.mine)
    if @upset_in(at, @kept.sketch.trial(at, mine)).size() >= draft.upsets[at].size() { continue }
    merges_left -= 1
    if not @leaves(fixed, shown, @kept.sketch.on_screen(mine)) { continue }

    merges_left -= draft.trials.size
    outlook = @kept.sketch.outlook(mine)
    if not @is_harmless(outlook) { continue }
    next = @judged(mine, @start.merged_with(mine), outlook)
    if next.cost >= (least?.cost else draft.cost) { continue }
    if not @leaves(fixed, draft.screen, next.screen) { continue }
    if next.cost == (Cost { ..draft.cost, shifts: 0 }) { return next }
    least = next
  }

  least
}

// No row is put back at the price of a problem or a swap.
fn Steadier.is_harmless(self, outlook: Outlook) -> Bool {
  for at, trial in outlook.trials {
    if trial.problems.size > @kept.outlook.trials[at].problems.size { return false }
  }

  outlook.orders.all(order => not outlook.has_swap(order) or @kept.outlook.has_swap(order))
}
