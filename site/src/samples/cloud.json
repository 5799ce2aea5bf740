{
  "id": "cloud",
  "name": "Cloud Sync",
  "items": [
    { "id": "cloud.save", "label": "Save to Cloud", "letter": "C",
      "place": ["inside editor.file", "after editor.save-as", "before git.revert"] },
    { "id": "cloud.sync", "label": "Sync Now", "letter": "S",
      "place": ["inside git.menu", "after git.push"] }
  ]
}
