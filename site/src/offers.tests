import ./generators { crowd, nest }
import ./models { every_setup, outline }
import ./worlds { beside_samples, command, sample_scene, survey_of, switched_off }

fn counts(all_on: Scene) -> List<Int> { survey_of(all_on).tally.counts }

fn offer_for(id: Str, scene: Scene) -> Offer? {
  var search = Search(id, scene, survey_of(scene))
  loop {
    if try search.try_next() is :ready(offer) { return offer }
  }
}

test "an offer changes just the requests that it shows, and moves no row" (seed: u64) {
  scene = each(crowd(seed), switched_off(["a"], nest(seed)))
  for item in scene.mine.items {
    offer = offer_for(item.id, scene) else continue
    var expected = copy scene.mine
    for shown in offer.changes() {
      edit changed = expected.items.first_where(one => one.id == shown.id) else panic("it's hers")
      expect changed.place != shown.place
      changed.place = shown.place
    }

    expect offer.mine() == expected and expected != scene.mine
    expect outline(Scene { ..scene, mine: offer.mine() }.merged()) == outline(scene.merged())
  }
}

fn is_harmless(mine: Plugin, all_on: Scene) -> Bool {
  (now, then) = (counts(all_on), counts(Scene { ..all_on, mine }))
  not List.filled_by(now.size, setup => then[setup] > now[setup]).has(true)
}

test "an offer is made just when it adds to no square's count, whichever plugins are off" (
  seed: u64,
) {
  all_on = each(crowd(seed), nest(seed))
  survey = survey_of(all_on)
  for scene in [all_on, switched_off(["a"], all_on)] {
    for item in scene.mine.items {
      offered = offer_for(item.id, scene)?.mine()
      dropped = dropped_in_place(item.id, scene) else scene.mine
      plain = if dropped != scene.mine and is_harmless(dropped, all_on) {
        some(dropped)
      } else {
        none
      }

      if survey.swaps_of(item.id).is_empty() {
        expect offered == plain
        continue
      }

      // An offer on a swap ends it, unless it's only the one that a failing request gets anyway.
      is_failing = survey.has_failing_request(item.id)
      mine = offered else {
        expect not is_failing or plain is none
        continue
      }

      expect is_harmless(mine, all_on)
      expect survey_of(Scene { ..all_on, mine }).swaps_of(item.id).is_empty()
        or (is_failing and offered == plain)
    }
  }
}

// Takes the offer on one of her items, and returns her items' orders in a menu over all setups.
fn orders_after(id: Str, menu: Str, take scene: Scene) -> List<List<Text>> {
  scene.mine = (offer_for(id, scene) else panic("there's no offer")).mine()
  expect counts(scene) == List.filled(64, 0)
  Set.of(
    every_setup(scene)
      .map(tried => outline(tried.merged())[menu].filter(row => row.starts_with("me.")))
  ).keys()
}

test "an offer on either item of a swap makes the order on screen hold in every setup" {
  scene = beside_samples([
    command("me.a", "inside editor.view, after editor.sidebar, before lint.problems"),
    command("me.b", "inside editor.view, after editor.sidebar, before git.changes"),
  ])
  id = each("me.a", "me.b")
  expect orders_after(id, "editor.view", scene) == [["me.b", "me.a"]]
  expect orders_after(id, "editor.view", switched_off(["git"], scene)) == [["me.a", "me.b"]]
}

test "an offer on a swap that isn't on screen keeps the meant order, and the item's second home" {
  scene = beside_samples([
    command(
      "me.a",
      "inside git.menu, inside editor.view, after editor.sidebar, before markdown.preview",
    ),
    command("me.b", "inside editor.view, after editor.sidebar, before lint.problems"),
  ])
  expect orders_after(each("me.a", "me.b"), "editor.view", scene) == [["me.b", "me.a"], ["me.b"]]
}

test "an offer drops the other item again if its requests rule out the order" {
  scene = beside_samples([
    command("me.a", "inside editor.edit, after editor.replace, before format.document"),
    command("me.b", "inside editor.edit, after lint.fix, before editor.find"),
  ])
  expect orders_after("me.a", "editor.edit", scene) == [["me.a", "me.b"]]
}

test "the sample plugin's offers end its swap, whichever is taken first and whatever is off" {
  all_on = sample_scene()
  var scene =
    switched_off(each<List<Text>>([], ["snippets"], ["lint"], ["lint", "snippets"]), all_on)
  ids = ["wordsmith.synonym", "wordsmith.quotes"]
  for id in if each(true, false) { ids.list() } else { ids.reversed() } {
    scene.mine = (offer_for(id, scene) else panic("there's no offer")).mine()
    expect survey_of(scene).swaps_of(id).is_empty()
    if not survey_of(scene).troubles.any(trouble => ids.any(one => trouble.report.is_about(one))) {
      return
    }
  }

  panic("one of them still has a problem")
}
