// Drags for the tests of the rules, which need no page.
import random
import ./generators { pick }
import ./models { menu_with, outline }
import ./placing
import ./placing/drops { Drop }
import ./scenes { Scene }
import ./worlds { switched_off }

pub type Target = above(row: Text) | end_of(menu: Text) | fallback

// Drags an item, which has to land and move no other row. The plugins in `off` are switched off for
// just that drag.
pub fn dragged(start: Scene, id: Text, to: Target, off: [Text] = []) -> Scene {
  scene = switched_off(off, start)
  drop = match to {
    :above(row) => Drop { id, menu: menu_with(row, outline(scene.merged())), before: row }
    :end_of(menu) => Drop { id, menu, before: none }
    :fallback => Drop { id, menu: none, before: none }
  }

  placed = placing.place(scene, drop)
  expect placed.is_exact
  Scene { ..start, mine: placed.mine }
}

// Returns a drop of the item in each gap of a menu, from the top.
pub fn drops_in(menu: Text, id: Text, scene: Scene) -> List<Drop> {
  rows = outline(scene.merged())[menu].filter(row => row != id)
  List.filled_by(rows.size + 1, gap => Drop { id, menu, before: rows.get(gap) })
}

pub fn any_drop_in(menu: Text, id: Text, scene: Scene, edit generator: random.Rng) -> Drop {
  pick(edit generator, drops_in(menu, id, scene))
}

// Returns a menu's rows while some plugins are off, without their plugins' ids.
pub fn rows_of(menu: Str, off: [Text], all_on: Scene) -> Text {
  outline(switched_off(off, all_on).merged())[menu].map(id => id.cut('.').1 else id).join(" ")
}
