// Takes out a drop's requests that name another plugin's row to no purpose, and are a problem too.
import ../layout { Asked }
import ../plugin { Plugin, editor_id, owner_of }
import ./change { Change, Version }
import ./rewrites

pub fn without_needless(change: Change, version: Version) -> Plugin {
  screen = version.screen
  var mine = copy version.mine
  for asked in Set.of(version.outlook.trials.flat_map(trial => trial.troubled())) {
    Asked { asker, request } = asked
    owner = owner_of(request.anchor)
    if owner_of(asker) != mine.id or owner == mine.id or owner == editor_id { continue }

    // A request that she had before stands, unless the drop has made it afresh.
    is_old = change.start.mine.item(asker).place.has(request)
    is_afresh = asker == change.id
      and screen.menu_of(asker) is some(menu)
      and screen.menu_of(request.anchor) == menu
    if request.is_for_menu() or (is_old and not is_afresh) { continue }

    plainer = rewrites.applied(rewrites.withdrawing(asked, mine), mine)
    if change.start.merged_with(plainer).looks_like(screen) { mine = plainer }
  }

  mine
}
