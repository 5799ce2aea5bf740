import test_tabs { BrowserTab, css, role, wait }
import ./steps { drag_above, menu, open_page }
import ./worlds { command, plugin_of }

with test_tabs

fn manifest_of(id: Str, requests: Str = "") -> Text {
  manifest.write(plugin_of([command(id, requests)]))
}

fn load(tab: BrowserTab, text: Str) {
  tab.type("Manifest", "")
  tab.paste("Manifest", text)
  tab.click("Load")
}

test "a bad manifest is refused, and stays there to be corrected" {
  set_time_limit(120s)
  tab = open_page()
  tab.click("Add a plugin")
  load(tab, manifest_of("a.x", "inside editor.file").replace("inside", "near"))
  expect tab.is_visible("“near editor.file” should be inside, after or before, and then an id.")
  expect tab.value("Manifest").contains("near")
  for id in ["git", "wordsmith"] {
    load(tab, manifest_of("{id}.x"))
    expect tab.is_visible("A plugin with the id “{id}” is already loaded.")
  }

  load(tab, manifest_of("editor.x"))
  expect tab.is_visible("The id “editor” belongs to the editor.")
  tab.click("Cancel")
  expect tab.is_disabled("Undo change")
}

test "plugins can be added up to the limit, and each doubles the setups" {
  set_time_limit(120s)
  tab = open_page()
  tab.click("Add a plugin")
  tab.click("Load")
  expect menu(tab, "Edit").contains("Replace…, Add Bookmark, Format Text")
  expect tab.texts(css(".shelf .tint-2, .shelf .tint-6")) == ["Git", "Bookmarks"]
  for id in ["a.x", "b.x"] {
    tab.click("Add a plugin")
    load(tab, manifest_of(id))
  }

  expect tab.is_visible("Up to 8 other plugins can be tried. Remove one first.")
  tab.click("Cancel")
  wait(1s)
  expect tab.count(css(".square")) == 256
}

test "every other plugin can be removed" {
  set_time_limit(120s)
  tab = open_page()
  for name in tab.texts(css(".shelf label")) {
    tab.click("Edit {name}'s manifest")
    tab.click("Remove plugin")
  }

  expect tab.texts(css(".square")) == ["3"] and tab.is_disabled("Shuffle")
}

test "her own manifest takes the sample's place, even with no items" {
  set_time_limit(120s)
  tab = open_page()
  tab.click(role(:tab, "Instructions"))
  tab.click("Edit, or paste your own")
  load(tab, manifest_of("tidy.trim", "inside editor.export, before editor.html"))
  expect menu(tab, "File › Export") == "PDF…, trim, Web Page…"
  tab.click("Edit, or paste your own")
  load(tab, `{"id": "bare", "name": "Bare", "items": []}`)
  expect tab.count(css(".mine")) == 0 and tab.texts(css(".score strong")) == ["64 of 64"]
}

test "she's told when another plugin's item follows her drag" {
  set_time_limit(120s)
  tab = open_page()
  tab.click("Edit Git's manifest")
  load(tab, manifest_of("git.tail", "inside editor.export, after wordsmith.ebook"))
  drag_above(tab, "wordsmith.ebook", "editor.pdf")
  expect menu(tab, "File › Export") == "E-book…, tail, PDF…, Web Page…"
  expect tab.has_text(css(".toasts"), "differ from your drop")
}

test "a plugin is switched on when it's loaded, so that its items can be seen" {
  set_time_limit(120s)
  tab = open_page()
  tab.click(role(:switch, "Git"))
  tab.click("Edit Git's manifest")
  tab.click("Load")
  expect tab.is_checked(role(:switch, "Git"))
}

test "a pasted manifest can be loaded without a mouse" {
  set_time_limit(120s)
  tab = open_page()
  tab.press_in("Add a plugin", "enter")
  tab.type("Manifest", "")
  tab.paste("Manifest", manifest_of("a.typed", "inside editor.export"))

  // Tab indents in that field, and leaves it only after Escape.
  for key in ["escape", "tab", "tab", "enter"] { tab.press(key) }
  expect menu(tab, "File › Export") == "PDF…, Web Page…, E-book…, typed"
}

test "in every dialog, the keys reach each button, and Escape never loses what's typed" {
  set_time_limit(120s)
  opener = each("Add a plugin", "Edit Git's manifest", "Edit, or paste your own")
  is_changed = each(false, true)
  tab = open_page()
  tab.click(role(:tab, "Instructions"))
  tab.press_in(opener, "enter")
  if is_changed { tab.type("Manifest", "half done") }
  typed = tab.value("Manifest")

  buttons = tab.texts(css("dialog button"))
  tab.press("escape")
  expect tab.count(css("dialog")) == 1
  for button in buttons {
    tab.press("tab")
    expect tab.is_focused(button)
    if is_changed {
      for _ in 0..3 { tab.press("escape") }
    }

    expect tab.value("Manifest") == typed
  }

  // With nothing to lose, Escape still closes it from a button.
  tab.press("escape")
  expect tab.count(css("dialog")) == Int(is_changed)
}

const readme_manifest = """
  \{
    "id": "tidy",
    "name": "Tidy",
    "items": [
      \{ "id": "tidy.menu", "label": "Whitespace", "letter": "W", "kind": "menu",
        "place": ["inside editor.edit", "after editor.paste"] },
      \{ "id": "tidy.trim", "label": "Trim Spaces", "letter": "T",
        "place": ["inside tidy.menu"] }
    ]
  }
  """

test "README.md's manifest loads as hers, or as another plugin" {
  set_time_limit(120s)
  tab = open_page()
  tab.click(role(:tab, "Instructions"))
  is_hers = each(true, false)
  tab.click(if is_hers { "Edit, or paste your own" } else { "Add a plugin" })
  load(tab, readme_manifest)
  expect menu(tab, "Edit › Whitespace") == "Trim Spaces"
  expect tab.texts(css(".score strong")) == [if is_hers { "64 of 64" } else { "0 of 128" }]
}
