// "Use these" offers what a drop in an item's own place would derive.
import ./placing { Scene }
import ./plugin { Item, Plugin }
import ./setups
import ./survey

// `mine` is her plugin as it would be if she took the offer.
pub type Offer { pub readonly scene: Scene, pub readonly mine: Plugin }
  // It adds to no setup's count of problems.
  claim every setup in 0..setups.count(@scene.loaded()) { is_no_worse(@mine, setup, @scene) }

spec fn is_no_worse(mine: Plugin, setup: Int, scene: Scene) -> Bool {
  survey.try_setup(setup, scene.editor, scene.loaded(), mine).problems.size
    <= survey.try_setup(setup, scene.editor, scene.loaded(), scene.mine).problems.size
}

// There's none if the drop would move a row, or change nothing.
pub fn of(id: Str, scene: Scene) -> Offer? {
  placed = placing.place(scene, try placing.drop_in_place(id, scene.merged())) catch _ {
    return none
  }

  if not placed.is_exact or placed.mine == scene.mine { return none }
  Offer { scene, mine: placed.mine }
}

// Returns the items that she's shown, with their new requests.
pub fn Offer.changes(self) -> List<Item> {
  // They're just the ones that would change.
  claim every item: Item {
    result.has(item) == (@mine.items.has(item) and not @scene.mine.items.has(item))
  }

  @mine.items.filter(item => not @scene.mine.items.has(item))
}
