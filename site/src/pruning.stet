// Takes out a drop's requests that name another plugin's row to no purpose, and are a problem too.
import ./layout { Layout }
import ./placing { Scene, menu_of }
import ./plugin { Plugin, editor_id, owner_of }
import ./remedies
import ./tally { Trial }

// `trials` are of her plugin as it is after she has moved or deleted the item with this id.
pub fn without_needless(
  id: Str,
  start: Scene,
  take mine: Plugin,
  screen: Layout,
  trials: [Trial],
) -> Plugin {
  for (asker, request) in Set.of(trials.flat_map(trial => trial.troubled())) {
    owner = owner_of(request.anchor)
    if owner_of(asker) != mine.id or owner == mine.id or owner == editor_id { continue }

    // A request that she had before stands, unless the drop has made it afresh.
    is_afresh =
      asker == id and menu_of(id, screen) is some(menu) and menu_of(request.anchor, screen) == menu
    if request.relation == :inside or (start.place_of(asker).has(request) and not is_afresh) {
      continue
    }

    plainer = remedies.without(asker, request, mine)
    if start.merged_with(plainer).looks_like(screen) { mine = plainer }
  }

  mine
}
