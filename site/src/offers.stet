// "Use these" offers what a drop in an item's own place would derive, if that does no harm.
import ./placing { Scene }
import ./plugin { Item, Plugin }
import ./setups
import ./survey

// `mine` is her plugin as it would be if she took the offer.
pub type Offer { pub readonly scene: Scene, pub readonly mine: Plugin }
  // It adds to no setup's count of problems.
  claim every setup in 0..setups.count(@scene.loaded()) { is_no_worse(@mine, setup, @scene) }

spec fn is_no_worse(mine: Plugin, setup: Int, scene: Scene) -> Bool {
  survey.try_setup(setup, scene.editor, scene.loaded(), mine).problems.size
    <= survey.try_setup(setup, scene.editor, scene.loaded(), scene.mine).problems.size
}

// A proposal becomes an offer once it has passed in every setup.
pub type Proposal { scene: Scene, mine: Plugin, passed: Int = 0 }
  claim every setup in 0..@passed { is_no_worse(@mine, setup, @scene) }

pub type Step =
  | passed(items: Int)  // The setup had this many items.
  | harmful
  | ready(Offer)

// There's none if the drop would move a row, or change nothing.
pub fn propose(id: Str, scene: Scene) -> Proposal? {
  drop = try placing.drop_in_place(id, scene.merged())
  placed = placing.place(scene, drop) catch _ { return none }
  if not placed.is_exact or placed.mine == scene.mine { return none }
  Proposal { scene, mine: placed.mine }
}

// Tries one setup, so that the page can answer her between them.
pub fn Proposal.try_next(edit self) -> Step {
  claim if result == :harmful { not is_no_worse(@mine, @passed, @scene) }

  loaded = @scene.loaded()
  if @passed == setups.count(loaded) { return :ready(Offer { scene: @scene, mine: @mine }) }
  trial = survey.try_setup(@passed, @scene.editor, loaded, @mine)
  if not trial.problems.is_empty() {
    now = survey.try_setup(@passed, @scene.editor, loaded, @scene.mine)
    if trial.problems.size > now.problems.size { return :harmful }
  }

  @passed += 1
  :passed(trial.menus.items.size)
}

// Returns the items that she's shown, with their new requests.
pub fn Offer.changes(self) -> List<Item> {
  // They're just the ones that would change.
  claim every item: Item {
    result.has(item) == (@mine.items.has(item) and not @scene.mine.items.has(item))
  }

  @mine.items.filter(item => not @scene.mine.items.has(item))
}
