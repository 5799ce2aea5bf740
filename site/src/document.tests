import json
import test_tabs { BrowserTab, css, role }
import ./steps { menu, open_page, rename, row, store_work }
import ./worlds { command, plugins_of }

with test_tabs

fn unplace_ebook(tab: BrowserTab) {
  tab.click(row("wordsmith.ebook"))
  tab.click("Remove inside editor.export")
}

test "a change can be undone and redone, and outlasts a reload" {
  set_time_limit(120s)
  tab = open_page()
  expect tab.is_disabled("Undo change")
  unplace_ebook(tab)
  tab.click("Undo change")
  expect menu(tab, "More Commands") == "Word Count" and tab.is_disabled("Undo change")
  tab.press("ctrl+shift+z")
  tab.reload()
  expect menu(tab, "More Commands") == "Word Count, E-book…"
}

// Trimming, blankness, JSON and capitals each treat some of these in a way of their own.
const odd_characters = "\t\u{B}\u{85}\u{A0}\u{2028}\u{3000}\u{200B}\u{200C}\u{200D}\u{2060}"
  + "\u{FEFF}\u{AD}\u{200E}\u{1}\"\\ßǆ𐐨"

test "whatever label she adds or renames to, a reload brings back what she had" {
  set_time_limit(120s)
  tab = open_page()
  store_work(tab, plugins_of([command("me.x", letter: 'X')])[0], [])
  for char in odd_characters.chars {
    for label in ["{char}", " {char} {char}"] {
      tab.type("New item's label", label)
      tab.press("enter")
      tab.click(css("ul[aria-label='More Commands'] li:first-child .item"))
      rename(tab, label)
    }

    tab.click("Copy instructions")
    had = tab.copied()
    tab.reload()
    tab.click("Copy instructions")
    expect tab.copied() == had and (had else "").contains(`"id": "me"`)
  }
}

test "starting over asks first, and can be undone" {
  set_time_limit(120s)
  tab = open_page()
  unplace_ebook(tab)
  tab.click(role(:switch, "Git"))
  tab.click("Start over")
  tab.press("escape")
  expect menu(tab, "More Commands") == "Sync Now, Word Count, E-book…"
  tab.click("Start over")
  tab.click("Load the samples")
  expect menu(tab, "More Commands") == "Word Count"
  tab.press("ctrl+z")
  expect menu(tab, "More Commands") == "Word Count, E-book…"
}

test "two tabs share the work, and neither can undo the other's" {
  set_time_limit(120s)
  (first, second) = (open_page(), open_page())
  unplace_ebook(first)
  second.click(row("wordsmith.focus"))
  second.click("Remove inside editor.view")
  expect menu(first, "More Commands") == "Word Count, Focus Mode, E-book…"
  expect first.is_disabled("Undo change") and second.is_enabled("Undo change")
}

test "saved work that can't be read gives way to the samples, and is kept aside" {
  set_time_limit(120s)
  tab = open_page()
  damaged = `{"mine": "oops", "others": []}`
  tab.store(:local, "workspace", damaged)
  tab.reload()
  unplace_ebook(tab)
  expect tab.stored(:local, "workspace.unread") == damaged
}

const unread_notice = "Your saved work couldn't be read"

fn copied_saved_work(tab: BrowserTab) -> Text? {
  tab.click("Copy its text")
  tab.copied()
}

test "she's told when her saved work is cut off, and can copy it" {
  set_time_limit(120s)
  tab = open_page()
  expect not tab.has_text(css("body"), unread_notice)
  unplace_ebook(tab)
  whole = tab.stored(:local, "workspace") else panic("her change was saved")
  half = whole.first_bytes(whole.size / 2)
  tab.store(:local, "workspace", half)
  tab.reload()
  expect menu(tab, "More Commands") == "Word Count" and tab.has_text(css("body"), unread_notice)
  expect copied_saved_work(tab) == half and tab.is_visible("The saved text is copied.")
}

test "however saved work is damaged, its exact text is on offer until she reloads with new work" {
  set_time_limit(120s)
  tab = open_page()
  blank_label = `{"id": "w", "name": "W", "items": [{"id": "w.x", "label": " "}]}`
  for damaged in [
    "",
    "null",
    `{"mine": "oops", "others": []}`,
    `{"mine": ` + json.quote(blank_label) + `, "others": []}`,
    " \t<b>\u{200B}é\r\n\n",
  ] {
    // The page first hears of it as another tab's save.
    tab.store(:local, "workspace", damaged)
    expect copied_saved_work(tab) == damaged
    tab.reload()
    expect copied_saved_work(tab) == damaged
  }

  damaged = tab.stored(:local, "workspace")
  unplace_ebook(tab)
  tab.click("Copy instructions")
  expect copied_saved_work(tab) == damaged
  tab.reload()
  expect menu(tab, "More Commands") == "Word Count, E-book…"
  expect not tab.has_text(css("body"), unread_notice)
}

test "a manifest that's been open for a while doesn't erase what another tab added" {
  set_time_limit(120s)
  (first, second) = (open_page(), open_page())
  first.click(role(:tab, "Instructions"))
  first.click("Edit, or paste your own")
  second.type("New item's label", "Read Aloud")
  second.click("Add command")
  first.click("Load")
  expect menu(second, "More Commands") == "Word Count, Read Aloud"
}

test "Load replaces another tab's work only after a warning, and warns of nothing else" {
  set_time_limit(120s)
  (opened, changed) = (each(0, 1), each(0..3))
  var plugins = plugins_of([command("me.x"), command("a.x"), command("b.x")])
  tab = open_page()
  store_work(tab, plugins[0], plugins[1..])
  tab.click(role(:tab, "Instructions"))
  tab.click(["Edit, or paste your own", "Edit A's manifest"][opened])
  plugins[changed].name = "Newer"
  store_work(tab, plugins[0], plugins[1..])
  saved = tab.stored(:local, "workspace")

  tab.click("Load")
  expect tab.stored(:local, "workspace") == saved
  expect tab.count(css("dialog .alert")) == Int(opened == changed)
  if opened == changed {
    tab.click("Load")
    expect tab.count(css("dialog")) == 0 and tab.stored(:local, "workspace") != saved
  }
}
