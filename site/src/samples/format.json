{
  "id": "format",
  "name": "Formatter",
  "items": [
    { "id": "format.document", "label": "Format Text", "letter": "M",
      "place": ["inside editor.edit", "after editor.replace", "before lint.fix"] }
  ]
}
