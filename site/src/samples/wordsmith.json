{
  "id": "wordsmith",
  "name": "Wordsmith",
  "items": [
    { "id": "wordsmith.count", "label": "Word Count", "letter": "W" },
    { "id": "wordsmith.synonym", "label": "Swap Synonym", "letter": "Y",
      "place": ["inside editor.edit", "after snippets.insert"] },
    { "id": "wordsmith.quotes", "label": "Curl Quotes", "letter": "Q",
      "place": ["inside editor.edit", "after lint.fix", "before editor.find"] },
    { "id": "wordsmith.focus", "label": "Focus Mode", "letter": "C",
      "place": ["inside editor.view", "after editor.full-screen"] },
    { "id": "wordsmith.footnote", "label": "Add Footnote", "letter": "F",
      "place": ["inside markdown.menu"] },
    { "id": "wordsmith.ebook", "label": "E-book…", "letter": "B",
      "place": ["inside editor.export", "after editor.html"] }
  ]
}
