import ./survey { Survey }
import ./worlds { crowd, nest, outline, switched_off }

fn counts(all_on: Scene) -> List<Int> {
  var surveyed = Survey {}
  while surveyed.try_next(all_on.editor, all_on.others, all_on.mine) is not none {}

  surveyed.counts
}

test "an offer changes just the requests that it shows, and moves no row" (seed: u64) {
  scene = each(crowd(seed), switched_off(["a"], nest(seed)))
  for item in scene.mine.items {
    offer = of(item.id, scene) else continue
    var expected = copy scene.mine
    for shown in offer.changes() {
      edit changed = expected.items.first_where(one => one.id == shown.id) else panic("it's hers")
      expect changed.place != shown.place
      changed.place = shown.place
    }

    expect offer.mine == expected and expected != scene.mine
    expect outline(Scene { ..scene, mine: offer.mine }.merged()) == outline(scene.merged())
  }
}

test "an offer adds to no square's count, whichever plugins are off" (seed: u64) {
  all_on = each(crowd(seed), nest(seed))
  now = counts(all_on)
  for scene in [all_on, switched_off(["a"], all_on)] {
    for item in scene.mine.items {
      offer = of(item.id, scene) else continue
      for setup, count in counts(Scene { ..all_on, mine: offer.mine }) {
        expect count <= now[setup]
      }
    }
  }
}
