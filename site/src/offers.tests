import ./worlds { crowd, nest, outline, survey_of, switched_off }

fn counts(all_on: Scene) -> List<Int> { survey_of(all_on).tally.counts }

fn offer_for(id: Str, scene: Scene) -> Offer? {
  var proposal = try propose(id, scene, survey_of(scene).tally)
  loop {
    match proposal.try_next() {
      :working(_) => continue
      :harmful => return none
      :ready(offer) => return offer
    }
  }
}

test "an offer changes just the requests that it shows, and moves no row" (seed: u64) {
  scene = each(crowd(seed), switched_off(["a"], nest(seed)))
  for item in scene.mine.items {
    offer = offer_for(item.id, scene) else continue
    var expected = copy scene.mine
    for shown in offer.changes() {
      edit changed = expected.items.first_where(one => one.id == shown.id) else panic("it's hers")
      expect changed.place != shown.place
      changed.place = shown.place
    }

    expect offer.mine() == expected and expected != scene.mine
    expect outline(Scene { ..scene, mine: offer.mine() }.merged()) == outline(scene.merged())
  }
}

test "an offer is made just when it adds to no square's count, whichever plugins are off" (
  seed: u64,
) {
  all_on = each(crowd(seed), nest(seed))
  now = counts(all_on)
  for scene in [all_on, switched_off(["a"], all_on)] {
    for item in scene.mine.items {
      proposed = propose(item.id, scene, survey_of(scene).tally)?.then.mine else continue
      then = counts(Scene { ..all_on, mine: proposed })
      is_harmless = not List.filled_by(now.size, setup => then[setup] > now[setup]).has(true)
      expect offer_for(item.id, scene)?.mine() == if is_harmless { some(proposed) } else { none }
    }
  }
}
