{
  "id": "lint",
  "name": "Linter",
  "items": [
    { "id": "lint.fix", "label": "Fix Problems", "letter": "X",
      "place": ["inside editor.edit", "after editor.replace", "before format.document"] },
    { "id": "lint.problems", "label": "Problems", "letter": "P",
      "place": ["inside editor.view", "after editor.sidebar"] }
  ]
}
