// Drags for the tests of the rules, which need no page.
import ./models { menu_with, outline }
import ./placing { Drop, Scene }
import ./worlds { switched_off }

// Drags an item to just above a row, while some plugins are off.
pub fn dragged(all_on: Scene, off: [Text], id: Text, above: Text) -> Scene {
  scene = switched_off(off, all_on)
  drop = Drop { id, menu: menu_with(above, outline(scene.merged())), before: above }
  placed = placing.place(scene, drop)
  expect placed.is_exact
  Scene { ..all_on, mine: placed.mine }
}

// Returns a menu's rows while some plugins are off, without their plugins' ids.
pub fn rows_of(menu: Str, off: [Text], all_on: Scene) -> Text {
  outline(switched_off(off, all_on).merged())[menu].map(id => id.cut('.').1 else id).join(" ")
}
