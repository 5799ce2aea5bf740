import test_tabs { BrowserTab, css, role, wait }
import ./plugin { Item, Kind, Plugin }
import ./samples
import ./steps { copied_place, drag_above, headlines, menu, open_page, rename, row, store_work }
import ./worlds { command, plugin_of }
import ./manifest

with test_tabs

fn copied_items(tab: BrowserTab) -> List<Item> {
  tab.click("Copy instructions")
  manifest.read(tab.copied() else "").items
}

fn picked(tab: BrowserTab) -> List<Text> { tab.texts(css(".item[aria-current=true] .label")) }

test "a typo is mended in the label and the id, and the item keeps its place" {
  set_time_limit(120s)
  tab = open_page()
  tab.type("New item's label", "Reding Time")
  tab.click("Add command")
  drag_above(tab, "wordsmith.reding-time", "editor.zoom-in")
  rename(tab, "Reading Time")
  expect menu(tab, "View").starts_with("Reading Time, Zoom In")
  expect picked(tab) == ["Reading Time"] and tab.is_focused("Rename")
  expect tab.texts(css(".inspector h2")) == ["Reading Time"]

  placed =
    command("wordsmith.reading-time", "inside editor.view, before editor.zoom-in", letter: 'R')
  expect copied_items(tab).last() == Item { ..placed, label: "Reading Time" }
  expect not (tab.copied() else "").lower_ascii().contains("reding")

  tab.click("Undo change")
  expect menu(tab, "View").starts_with("Reding Time, Zoom In")
  expect copied_items(tab).last()
    == Item { ..placed, id: "wordsmith.reding-time", label: "Reding Time" }
}

test "a rename drops the spaces around the label, and the cards have the new name" {
  set_time_limit(120s)
  tab = open_page()
  counts = tab.texts(css(".square"))
  tab.click(row("wordsmith.count"))
  rename(tab, "  Word Total  ")
  expect menu(tab, "More Commands") == "Word Total" and tab.texts(css(".square")) == counts
  expect tab.count(css(".toast")) == 0
  tab.click(role(:tab, "Problems 3"))
  expect headlines(tab, "Yours, in this setup").has("“Word Total” doesn't ask for a menu")
  expect copied_items(tab)[0]
    == Item { id: "wordsmith.word-total", label: "Word Total", letter: 'W' }
}

test "her requests follow a rename, and every square keeps its count" {
  set_time_limit(120s)
  tab = open_page()
  tab.click(role(:switch, "Snippets"))
  tab.click(row("wordsmith.synonym"))
  tab.click("Use these")
  counts = tab.texts(css(".square"))
  tab.click(row("wordsmith.quotes"))
  rename(tab, "Smart Quotes")
  expect tab.texts(css(".square")) == counts
  expect copied_place(tab, "wordsmith.synonym")
    == "inside editor.edit, after editor.replace, after wordsmith.smart-quotes"
}

test "a renamed submenu keeps what's in it" {
  set_time_limit(120s)
  tab = open_page()
  tab.type("New item's label", "Prose")
  tab.click("Add submenu")
  drag_above(tab, "wordsmith.prose", "editor.terminal")
  tab.point_at(row("wordsmith.count"), 60.0, 14.0)
  tab.pointer_down()
  tab.point_at(css("ul[aria-label='Tools › Prose']"), 60.0, 14.0)
  wait(400ms)
  tab.pointer_up()
  wait(400ms)

  tab.click(row("wordsmith.prose"))
  rename(tab, "Prose Aids")
  expect menu(tab, "Tools › Prose Aids") == "Word Count"
  expect copied_place(tab, "wordsmith.count") == "inside wordsmith.prose-aids"
}

fn naming_focus(id: Str, name: Str) -> Plugin {
  dim = command("{id}.dim", "inside editor.view, after wordsmith.focus")
  Plugin { id, name, items: [Item { ..dim, label: "Dim Lights" }] }
}

test "an item that a plugin names keeps its id, even while that plugin is off" {
  set_time_limit(120s)
  zen = naming_focus("zen", "Zen")
  tab = open_page()
  store_work(tab, samples.wordsmith, samples.others + [zen])
  tab.click(role(:switch, "Zen"))
  tab.click(row("wordsmith.focus"))
  rename(tab, "Focus View")
  expect tab.is_visible("Wordsmith · wordsmith.focus") and tab.is_focused("Rename")
  expect tab.is_visible("Zen names “Focus View”, so its id is still wordsmith.focus.")
  tab.click(role(:switch, "Zen"))
  expect menu(tab, "View").ends_with("Focus View, Dim Lights")
  tab.click("Edit Zen's manifest")
  expect tab.value("Manifest") == manifest.write(zen)
}

test "she's told of every plugin that names the item, and of a letter that's lost" {
  set_time_limit(120s)
  tab = open_page()
  others = [naming_focus("zen", "Zen"), samples.others[0], naming_focus("calm", "Calm")]
  store_work(tab, samples.wordsmith, others)
  tab.click(row("wordsmith.focus"))
  rename(tab, "Quiet")
  expect tab.is_visible("Calm and Zen name “Quiet”, so its id is still wordsmith.focus.")
  expect tab.is_visible("“Quiet” has no C, so it has lost its keyboard letter.")
  expect tab.is_visible("No key picks it.")
  tab.reload()
  expect menu(tab, "View").contains("Quiet")
}

test "Escape, a blank label and the present one change nothing" {
  set_time_limit(120s)
  tab = open_page()
  tab.click(row("wordsmith.count"))
  for (typed, key) in [
    ("Words", "escape"),
    ("   ", "enter"),
    ("\u{3000}", "enter"),
    ("Word Count", "enter"),
    (" Word Count ", "enter"),
  ] {
    tab.click("Rename")
    expect tab.value("New label") == "Word Count"
    tab.type("New label", typed)
    tab.press(key)
    expect tab.is_focused("Rename") and tab.count(css(".inspector header input")) == 0
    expect tab.is_visible("Wordsmith · wordsmith.count") and tab.is_disabled("Undo change")
  }
}

test "a label of invisible characters is blank, and her work outlasts it" {
  set_time_limit(120s)
  tab = open_page()
  tab.type("New item's label", "Reading Time")
  tab.click("Add command")
  drag_above(tab, "wordsmith.reading-time", "editor.zoom-in")
  for typed in ["\u{200B}", "\u{2060}", " \u{200D} "] { rename(tab, typed) }

  // The last step is still the drag.
  tab.click("Undo change")
  expect menu(tab, "More Commands") == "Word Count, Reading Time"
  tab.click("Redo change")
  tab.reload()
  expect menu(tab, "View").starts_with("Reading Time, Zoom In")
}

test "a rename to the present label changes nothing, even if that was pasted with spaces" {
  set_time_limit(120s)
  tab = open_page()
  store_work(tab, plugin_of([Item { ..command("me.x"), label: " Padded " }]), [])
  tab.click(row("me.x"))
  tab.click("Rename")
  tab.press("enter")
  expect tab.is_visible("ME · me.x") and tab.is_disabled("Undo change")
}

test "her items of every kind can be renamed by the keys alone, over the selected label" {
  set_time_limit(120s)
  tab = open_page()
  store_work(tab, plugin_of([Item { ..command("me.old"), kind: each(Kind.all) }]), [])
  tab.press_in(row("me.old"), "enter")
  tab.press_in("Rename", "enter")
  expect tab.is_focused("New label")
  for key in ["o", "k", "enter"] { tab.press(key) }

  expect tab.is_visible("ME · me.ok") and tab.is_focused("Rename")
}

test "other people's items have no Rename button, and a field doesn't outlast its item's panel" {
  set_time_limit(120s)
  tab = open_page()
  tab.click(row("wordsmith.count"))
  tab.click("Rename")
  tab.type("New label", "Words")
  for (id, label) in [("editor.zoom-in", "Zoom In"), ("git.changes", "Changed Files")] {
    tab.click(row(id))
    expect tab.texts(css(".inspector h2")) == [label] and not tab.is_visible("Rename")
  }

  tab.click(row("wordsmith.count"))
  expect tab.texts(css(".inspector h2")) == ["Word Count"] and tab.is_visible("Rename")
}

test "the item stays picked while its renames are undone and redone" {
  set_time_limit(120s)
  tab = open_page()
  tab.click(row("wordsmith.count"))
  rename(tab, "Word Total")
  rename(tab, "Words")
  tab.press("ctrl+z")
  expect picked(tab) == ["Word Total"]
  tab.click("Undo change")
  expect picked(tab) == ["Word Count"] and tab.is_disabled("Undo change")
  tab.click("Redo change")
  expect picked(tab) == ["Word Total"]
  tab.press("ctrl+shift+z")
  expect picked(tab) == ["Words"]

  tab.click(row("wordsmith.focus"))
  tab.click("Undo change")
  expect picked(tab) == ["Focus Mode"]
}
