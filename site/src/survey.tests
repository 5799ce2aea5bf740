import ./worlds { command, editor, menu, plugin_of, plugins_of }

fn surveyed() -> Survey {
  others = plugins_of([
    menu("a.menu", "inside editor.file, after editor.open"),
    command("b.lost"),
    command("b.x", "inside editor.file", letter: 'X'),
  ])
  mine = plugin_of([
    command("me.x", "inside editor.file, after a.menu", letter: 'X'),
    command("me.y", "inside a.menu, inside editor.tools"),
  ])
  var survey = Survey {}
  while survey.try_next(editor(), others, mine) is not none {}

  survey
}

test "only her own problems are counted, each with the setups that have it" {
  survey = surveyed()
  expect survey.counts == [1, 0, 2, 1]
  expect survey.troubles.map(trouble => (trouble.report.headline, trouble.setups))
    == [("“x” can't go after a.menu", [0, 2]), ("“x” and “x” share the letter X", [2, 3])]
}

test "each place that an item lands is listed with its setups" {
  expect surveyed().fates.values().flat_map(fate => fate.landings.map((at, when) => (at, when)))
    == [
      ("file, below “quit”", [0, 2]),
      ("file, between “open” and “save”", [1, 3]),
      ("tools", [0, 2]),
      ("file › menu", [1, 3]),
    ]
}

test "a letter is taken if it's taken in any setup" {
  expect surveyed().fates.values().map(fate => fate.rivals.keys()) == [['O', 'S', 'Q', 'X'], []]
}
