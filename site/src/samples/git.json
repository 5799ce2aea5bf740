{
  "id": "git",
  "name": "Git",
  "items": [
    { "id": "git.menu", "label": "Git", "letter": "G", "kind": "menu",
      "place": ["inside editor.tools", "after editor.terminal"] },
    { "id": "git.commit", "label": "Commit…", "letter": "C",
      "place": ["inside git.menu"] },
    { "id": "git.push", "label": "Push", "letter": "P",
      "place": ["inside git.menu", "after git.commit"] },
    { "id": "git.revert", "label": "Revert File", "letter": "R",
      "place": ["inside editor.file", "after editor.save-as"] },
    { "id": "git.changes", "label": "Changed Files", "letter": "C",
      "place": ["inside editor.view", "after editor.sidebar"] }
  ]
}
