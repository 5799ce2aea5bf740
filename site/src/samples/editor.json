{
  "id": "editor",
  "name": "Quill",
  "items": [
    { "id": "editor.file", "label": "File", "letter": "F", "kind": "menu" },
    { "id": "editor.edit", "label": "Edit", "letter": "E", "kind": "menu",
      "place": ["after editor.file"] },
    { "id": "editor.view", "label": "View", "letter": "V", "kind": "menu",
      "place": ["after editor.edit"] },
    { "id": "editor.tools", "label": "Tools", "letter": "T", "kind": "menu",
      "place": ["after editor.view"] },
    { "id": "editor.new", "label": "New", "letter": "N",
      "place": ["inside editor.file"] },
    { "id": "editor.open", "label": "Open…", "letter": "O",
      "place": ["inside editor.file", "after editor.new"] },
    { "id": "editor.line-above-save", "label": "the line above Save", "kind": "divider",
      "place": ["inside editor.file", "after editor.open"] },
    { "id": "editor.save", "label": "Save", "letter": "S",
      "place": ["inside editor.file", "after editor.line-above-save"] },
    { "id": "editor.save-as", "label": "Save As…", "letter": "A",
      "place": ["inside editor.file", "after editor.save"] },
    { "id": "editor.line-above-export", "label": "the line above Export", "kind": "divider",
      "place": ["inside editor.file", "after editor.save-as"] },
    { "id": "editor.export", "label": "Export", "letter": "E", "kind": "menu",
      "place": ["inside editor.file", "after editor.line-above-export"] },
    { "id": "editor.print", "label": "Print…", "letter": "P",
      "place": ["inside editor.file", "after editor.export"] },
    { "id": "editor.line-above-quit", "label": "the line above Quit", "kind": "divider",
      "place": ["inside editor.file", "after editor.print"] },
    { "id": "editor.quit", "label": "Quit", "letter": "Q",
      "place": ["inside editor.file", "after editor.line-above-quit"] },
    { "id": "editor.pdf", "label": "PDF…", "letter": "P",
      "place": ["inside editor.export"] },
    { "id": "editor.html", "label": "Web Page…", "letter": "W",
      "place": ["inside editor.export", "after editor.pdf"] },
    { "id": "editor.undo", "label": "Undo", "letter": "U",
      "place": ["inside editor.edit"] },
    { "id": "editor.redo", "label": "Redo", "letter": "R",
      "place": ["inside editor.edit", "after editor.undo"] },
    { "id": "editor.line-above-cut", "label": "the line above Cut", "kind": "divider",
      "place": ["inside editor.edit", "after editor.redo"] },
    { "id": "editor.cut", "label": "Cut", "letter": "T",
      "place": ["inside editor.edit", "after editor.line-above-cut"] },
    { "id": "editor.copy", "label": "Copy", "letter": "C",
      "place": ["inside editor.edit", "after editor.cut"] },
    { "id": "editor.paste", "label": "Paste", "letter": "P",
      "place": ["inside editor.edit", "after editor.copy"] },
    { "id": "editor.line-above-find", "label": "the line above Find", "kind": "divider",
      "place": ["inside editor.edit", "after editor.paste"] },
    { "id": "editor.find", "label": "Find…", "letter": "F",
      "place": ["inside editor.edit", "after editor.line-above-find"] },
    { "id": "editor.replace", "label": "Replace…", "letter": "E",
      "place": ["inside editor.edit", "after editor.find"] },
    { "id": "editor.zoom-in", "label": "Zoom In", "letter": "I",
      "place": ["inside editor.view"] },
    { "id": "editor.zoom-out", "label": "Zoom Out", "letter": "O",
      "place": ["inside editor.view", "after editor.zoom-in"] },
    { "id": "editor.line-above-sidebar", "label": "the line above Sidebar", "kind": "divider",
      "place": ["inside editor.view", "after editor.zoom-out"] },
    { "id": "editor.sidebar", "label": "Sidebar", "letter": "S",
      "place": ["inside editor.view", "after editor.line-above-sidebar"] },
    { "id": "editor.line-above-full-screen", "label": "the line above Full Screen", "kind": "divider",
      "place": ["inside editor.view", "after editor.sidebar"] },
    { "id": "editor.full-screen", "label": "Full Screen", "letter": "F",
      "place": ["inside editor.view", "after editor.line-above-full-screen"] },
    { "id": "editor.terminal", "label": "Terminal", "letter": "T",
      "place": ["inside editor.tools"] },
    { "id": "editor.spelling", "label": "Check Spelling", "letter": "S",
      "place": ["inside editor.tools", "after editor.terminal"] },
    { "id": "editor.line-above-settings", "label": "the line above Settings", "kind": "divider",
      "place": ["inside editor.tools", "after editor.spelling"] },
    { "id": "editor.settings", "label": "Settings…", "letter": "E",
      "place": ["inside editor.tools", "after editor.line-above-settings"] }
  ]
}
