{
  "id": "snippets",
  "name": "Snippets",
  "items": [
    { "id": "snippets.insert", "label": "Insert Snippet…", "letter": "I",
      "place": ["inside editor.edit", "after editor.paste"] },
    { "id": "snippets.manage", "label": "Edit Snippets…", "letter": "N",
      "place": ["inside editor.tools", "after editor.macros"] }
  ]
}
