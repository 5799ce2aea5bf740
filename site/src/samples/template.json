{
  "id": "bookmarks",
  "name": "Bookmarks",
  "items": [
    {
      "id": "bookmarks.add",
      "label": "Add Bookmark",
      "letter": "B",
      "place": ["inside editor.edit", "after editor.replace"]
    }
  ]
}
