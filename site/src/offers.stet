// "Use these" offers what a drop in an item's own place would derive, or the requests that end its
// swaps, if that does no harm.
import ./placing
import ./placing/drops
import ./plugin { Item, Plugin }
import ./scenes { Scene }
import ./survey { Survey }
import ./tally { Tally }

// `now` counts her problems as they are, and `then` as they would be if she took the offer.
pub type Offer { pub readonly scene: Scene, now: Tally, then: Tally }
  // It adds to no setup's count of problems.
  claim are_comparable(@scene, @now, @then) and is_no_worse(@then, @now)

spec fn are_comparable(scene: Scene, now: Tally, then: Tally) -> Bool {
  is_tally_of(scene, now)
    and then.is_finished()
    and then.editor == now.editor
    and then.others == now.others
}

// The plugins have to be in the grid's order, since that settles ties for a meant order.
fn is_tally_of(scene: Scene, now: Tally) -> Bool {
  now.is_finished()
    and now.editor == scene.editor
    and now.mine == scene.mine
    and now.others == scene.loaded().sorted_by(one => one.id)
}

spec fn is_no_worse(then: Tally, now: Tally) -> Bool {
  every setup, count in then.counts { count <= now.counts[setup] }
}

// A proposal becomes an offer once it has been counted in every setup. If it's `mending` an item,
// that has to be in no swap.
type Proposal { scene: Scene, now: Tally, then: Tally, mending: Text? }
  claim is_tally_of(@scene, @now) and @then.editor == @now.editor and @then.others == @now.others

pub type Step =
  | working(items: Int)  // It went through this many items.
  | harmful
  | unhelpful
  | ready(Offer)

// There's none if it would change nothing, or if the tally is out of date.
fn propose(mine: Plugin, scene: Scene, now: Tally, mending: Text?) -> Proposal? {
  if mine == scene.mine or not is_tally_of(scene, now) { return none }
  Proposal { scene, now, then: Tally(now.editor, now.others, mine), mending }
}

// Tries one setup, so that the page can answer her between them.
fn Proposal.try_next(edit self) -> Step {
  claim if result == :harmful { not is_no_worse(@then, @now) }

  if @then.try_next() is some(step) {
    items = @then.mine.items
    is_left = step is :counted(_, swaps) and swaps.any(pair => {
      @mending == items[pair.upper].id or @mending == items[pair.lower].id
    })

    return if is_left { :unhelpful } else { :working(@then.items_in(step)) }
  }

  for setup, count in @then.counts {
    if count > @now.counts[setup] { return :harmful }
  }

  :ready(Offer { scene: @scene, now: @now, then: @then })
}

// A plan drops some items again where they are. With none, it only adds requests for their order.
data Plan { to_drop: List<Text>, ends_swaps: Bool }

// Looks for an offer for one item, by one plan after another.
pub type Search {
  id: Text,
  scene: Scene,
  now: Tally,
  plans: List<Plan>,
  // Her plugin after the first plan's steps so far, and the proposal once they've all been taken.
  draft: Plugin,
  steps: Int = 0,
  proposal: Proposal? = none,
}

// Requests that only swap are changed as little as they can be. Ones that fail are replaced.
pub fn Search.new(id: Text, scene: Scene, survey: Survey) -> Search {
  partners = survey.swaps_of(id).flat_map(swap => swap.report.parties).filter(party => party != id)
  [tie, drop, drop_both] = [[], [id].list(), [id] + Set.of(partners).keys()].map(to_drop => {
    Plan { to_drop, ends_swaps: true }
  }) else panic("there are three")

  drop_anyway = Plan { ..drop, ends_swaps: false }
  plans: List<Plan> = if partners.is_empty() {
    [drop_anyway]
  } else if survey.has_failing_request(id) {
    [drop, drop_both, tie, drop_anyway]
  } else {
    [tie, drop, drop_both]
  }

  Search { id, scene, now: survey.tally, plans, draft: scene.mine }
}

// Takes a small step, or returns none if there's no offer.
pub fn Search.try_next(edit self) -> Step? {
  plan = copy (try @plans.first())
  step = if edit @proposal is some(proposal) { proposal.try_next() } else { @follow(plan) }
  if step is :harmful | :unhelpful {
    _ = @plans.remove(0)
    (@draft, @steps, @proposal) = (@scene.mine, 0, none)
  }

  step
}

fn Search.follow(edit self, plan: Plan) -> Step {
  drafted = Scene { ..@scene, mine: copy @draft }
  if plan.to_drop.get(@steps) is some(id) {
    @draft = dropped_in_place(id, drafted) else return :unhelpful
  } else {
    // The search for order stops early among many items, so it's taken up again while it helps.
    may_tie = plan.ends_swaps and @steps < plan.to_drop.size + @draft.items.size
    if may_tie { @draft = placing.hold_order(@id, drafted) }

    if @draft == drafted.mine {
      mending = if plan.ends_swaps { some(@id) } else { none }
      @proposal = propose(@draft, @scene, @now, mending) else return :unhelpful
    }
  }

  @steps += 1

  // Either takes a dozen merges or so, and more if she has many items.
  items = (@scene.on + [@scene.editor, @draft]).sum(one => one.items.size)
  :working(max(12, @draft.items.size) * items)
}

// There's none if the drop would move a row.
fn dropped_in_place(id: Str, scene: Scene) -> Plugin? {
  drop = try drops.drop_in_place(id, scene.merged())
  placed = placing.place(scene, drop) catch _ { return none }
  if placed.is_exact { placed.mine } else { none }
}

// Returns her plugin as it would be if she took the offer.
pub fn Offer.mine(self) -> read Plugin { @then.mine }

// Returns the items that she's shown, with their new requests.
pub fn Offer.changes(self) -> List<Item> {
  // They're just the ones that would change.
  claim every item: Item {
    result.has(item) == (@then.mine.items.has(item) and not @scene.mine.items.has(item))
  }

  @then.mine.items.filter(item => not @scene.mine.items.has(item))
}
