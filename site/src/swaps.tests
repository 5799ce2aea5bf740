import ./scenes { Scene }
import ./setups
import ./worlds { beside_samples, command, sample_scene, scene_of, survey_of }

// Says of each swap what's meant, and when it happens.
fn swaps_of(scene: Scene) -> List<Text> {
  survey = survey_of(scene)
  survey.troubles.filter(trouble => trouble.report.topic == :swap).map(trouble => {
    "{trouble.report.detail} It isn't {setups.describe(trouble.setups, survey.tally.others)}."
  })
}

fn a_and_b(a: Str, b: Str) -> Scene { beside_samples([command("me.a", a), command("me.b", b)]) }

test "the sample plugin has one swap" {
  expect swaps_of(sample_scene()) == [
    "In the Edit menu, “Swap Synonym” is meant to be above “Curl Quotes”. "
      + "It isn't whenever Snippets is off.",
  ]
}

// In the order of their ids, the plugins are cloud, format, git, lint, markdown and snippets.
test "a swap is one problem in each setup that has it" {
  scene = a_and_b(
    "inside editor.view, after editor.sidebar, before lint.problems",
    "inside editor.view, after editor.sidebar, before git.changes",
  )
  expect survey_of(scene).tally.counts == List.filled_by(64, n => 1 - n / 4 % 2)
  expect swaps_of(scene)
    == ["In the View menu, “b” is meant to be above “a”. It isn't whenever Git is off."]
}

test "the meant order is from the fullest setup that has both in the menu" {
  scene = a_and_b(
    "inside git.menu, inside editor.view, after editor.sidebar, before markdown.preview",
    "inside editor.view, after editor.sidebar, before lint.problems",
  )
  expect survey_of(scene).tally.counts == List.filled_by(64, n => Int(n / 4 % 4 == 0))
  expect swaps_of(scene)
    == ["In the View menu, “b” is meant to be above “a”. It isn't whenever Git and Linter are off."]
}

test "two items may have opposite orders in two menus without a swap" {
  scene = a_and_b(
    "inside git.menu, inside editor.tools, after git.push, before editor.terminal",
    "inside git.menu, inside editor.tools, before git.commit, after editor.terminal",
  )
  expect survey_of(scene).tally.counts == List.filled(64, 0)
}

test "of the fullest setups, the last in the grid gives the meant order" {
  // The two are in the menu unless both plugins are on.
  (with_a, with_b) = each(("before", "after"), ("after", "before"))
  all: List<Spots> = ["before", with_a, with_b].map(word => [
    Spot { menu: "m", rank: 1 },
    Spot { menu: "m", rank: if word == "before" { 0 } else { 2 } },
  ])

  apart: Spots = [none, Spot { menu: "m", rank: 0 }]
  meant = if with_b == "before" { (1, 0) } else { (0, 1) }
  expect swaps_in(1, all + [apart]) == [Pair { menu: "m", upper: meant.0, lower: meant.1 }]
  expect swaps_in(2, all + [apart]) == []
}

test "More Commands has no swaps, and nor do other plugins' items" {
  scene = scene_of([
    command("a.lost"),
    command("me.x", "after a.lost"),
    command("me.y", "before a.lost"),
    command("b.x", "inside editor.file, after a.x"),
    command("b.y", "inside editor.file, before a.x"),
    command("a.x", "inside editor.file, after editor.open"),
  ])
  expect swaps_of(scene) == []
}
