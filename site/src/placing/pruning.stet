// Takes out a drop's requests that name another plugin's row to no purpose, and are a problem too.
import ../layout { Asked, Layout }
import ../plugin { Plugin, editor_id, owner_of }
import ../scenes { Scene }
import ../tally { Trial }
import ./rewrites

// `trials` are of her plugin as it is after she has moved or deleted the item with this id.
pub fn without_needless(
  id: Str,
  start: Scene,
  take mine: Plugin,
  screen: Layout,
  trials: [Trial],
) -> Plugin {
  for asked in Set.of(trials.flat_map(trial => trial.troubled())) {
    Asked { asker, request } = asked
    owner = owner_of(request.anchor)
    if owner_of(asker) != mine.id or owner == mine.id or owner == editor_id { continue }

    // A request that she had before stands, unless the drop has made it afresh.
    is_afresh =
      asker == id and screen.menu_of(id) is some(menu) and screen.menu_of(request.anchor) == menu
    if request.is_for_menu() or (start.mine.item(asker).place.has(request) and not is_afresh) {
      continue
    }

    plainer = rewrites.applied(rewrites.withdrawing(asked, mine), mine)
    if start.merged_with(plainer).looks_like(screen) { mine = plainer }
  }

  mine
}
