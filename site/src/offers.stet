// "Use these" offers what a drop in an item's own place would derive, if that does no harm.
import ./placing { Scene }
import ./plugin { Item, Plugin }
import ./tally { Tally }

// `now` counts her problems as they are, and `then` as they would be if she took the offer.
pub type Offer { pub readonly scene: Scene, now: Tally, then: Tally }
  // It adds to no setup's count of problems.
  claim are_comparable(@scene, @now, @then) and is_no_worse(@then, @now)

spec fn are_comparable(scene: Scene, now: Tally, then: Tally) -> Bool {
  is_tally_of(scene, now)
    and then.is_finished()
    and then.editor == now.editor
    and then.others == now.others
}

// The plugins have to be in the grid's order, since that settles ties for a meant order.
fn is_tally_of(scene: Scene, now: Tally) -> Bool {
  now.is_finished()
    and now.editor == scene.editor
    and now.mine == scene.mine
    and now.others == scene.loaded().sorted_by(one => one.id)
}

spec fn is_no_worse(then: Tally, now: Tally) -> Bool {
  every setup, count in then.counts { count <= now.counts[setup] }
}

// A proposal becomes an offer once it has been counted in every setup.
pub type Proposal { scene: Scene, now: Tally, then: Tally }
  claim is_tally_of(@scene, @now) and @then.editor == @now.editor and @then.others == @now.others

pub type Step =
  | working(items: Int)  // It went through this many items.
  | harmful
  | ready(Offer)

// There's none if the drop would move a row, or change nothing, or if the tally is out of date.
pub fn propose(id: Str, scene: Scene, now: Tally) -> Proposal? {
  if not is_tally_of(scene, now) { return none }
  drop = try placing.drop_in_place(id, scene.merged())
  placed = placing.place(scene, drop) catch _ { return none }
  if not placed.is_exact or placed.mine == scene.mine { return none }
  Proposal { scene, now, then: Tally(now.editor, now.others, placed.mine) }
}

// Tries one setup, so that the page can answer her between them.
pub fn Proposal.try_next(edit self) -> Step {
  claim if result == :harmful { not is_no_worse(@then, @now) }

  if @then.try_next() is some(step) { return :working(@then.items_in(step)) }
  for setup, count in @then.counts {
    if count > @now.counts[setup] { return :harmful }
  }

  :ready(Offer { scene: @scene, now: @now, then: @then })
}

// Returns her plugin as it would be if she took the offer.
pub fn Offer.mine(self) -> read Plugin { @then.mine }

// Returns the items that she's shown, with their new requests.
pub fn Offer.changes(self) -> List<Item> {
  // They're just the ones that would change.
  claim every item: Item {
    result.has(item) == (@then.mine.items.has(item) and not @scene.mine.items.has(item))
  }

  @then.mine.items.filter(item => not @scene.mine.items.has(item))
}
