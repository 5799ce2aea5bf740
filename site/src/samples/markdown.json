{
  "id": "markdown",
  "name": "Markdown",
  "items": [
    { "id": "markdown.menu", "label": "Markdown", "letter": "M", "kind": "menu",
      "place": ["inside editor.tools", "after editor.spelling"] },
    { "id": "markdown.table", "label": "Insert Table", "letter": "T",
      "place": ["inside markdown.menu"] },
    { "id": "markdown.link", "label": "Insert Link…", "letter": "L",
      "place": ["inside markdown.menu", "after markdown.table"] },
    { "id": "markdown.preview", "label": "Preview", "letter": "P",
      "place": ["inside editor.view", "after editor.sidebar"] }
  ]
}
