import ./layout

test "the editor's own requests are all honored" {
  expect layout.merge(editor, []).rulings.all(ruling => ruling.verdict == :honored)
}

test "with everything on, the samples have two contradictions and a missing anchor" {
  menus = layout.merge(editor, others + [wordsmith])
  refused = menus.rulings.filter(ruling => ruling.verdict != :honored)
  expect refused.map(ruling => "{menus.items[ruling.ask.asker].id} {ruling.ask.request.text()}")
    == [
      "lint.fix before format.document",
      "snippets.manage after editor.macros",
      "wordsmith.quotes before editor.find",
    ]
}
