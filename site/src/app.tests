import test_tabs { css, role, wait }
import ./samples
import ./steps { copied_place, drag_above, hold_above, menu, open_page, rename, row, store_work }
import ./worlds { command, plugin_of }

with test_tabs

const file_menu = "New, Open…, Save, Save As…, Save to Cloud, Revert File, Export, Print…, Quit"

test "the page opens on the merged menus" {
  tab = open_page()
  expect menu(tab, "File") == file_menu
  expect menu(tab, "File › Export") == "PDF…, Web Page…, E-book…"
  expect menu(tab, "Edit")
    == "Undo, Redo, Cut, Copy, Paste, Insert Snippet…, Swap Synonym, "
      + "Find…, Replace…, Format Text, Fix Problems, Curl Quotes"
  expect menu(tab, "Tools › Git") == "Commit…, Push, Sync Now"
  expect menu(tab, "More Commands") == "Word Count"
}

test "her command stays where it's dropped" {
  set_time_limit(120s)
  tab = open_page()
  drag_above(tab, "wordsmith.count", "git.revert")
  expect menu(tab, "File") == file_menu.replace("Revert", "Word Count, Revert")
  expect menu(tab, "More Commands") == ""
}

test "a command can be moved by the keys" {
  set_time_limit(120s)
  tab = open_page()
  tab.press_in("Move E-book…", "space")
  tab.press("up")
  tab.press("space")
  expect menu(tab, "File › Export") == "PDF…, E-book…, Web Page…"
}

test "a canceled drag, or a drag of someone else's command, moves nothing" {
  set_time_limit(120s)
  tab = open_page()
  hold_above(tab, "wordsmith.count", "editor.open")
  tab.press("escape")
  tab.pointer_up()
  wait(400ms)
  drag_above(tab, "git.revert", "editor.open")
  expect menu(tab, "File") == file_menu
  expect not tab.is_visible("Move Revert File") and tab.is_visible("Move Word Count")
}

test "the page fits a phone and a tablet" {
  set_time_limit(120s)
  tab = open_page()
  tab.click(row("wordsmith.quotes"))
  for width in [360, 820] {
    tab.resize(width, 800)
    expect not tab.overflows_horizontally(css("html"))
  }
}

test "a command that's dragged out of its menu loses its requests, until that's undone" {
  set_time_limit(120s)
  tab = open_page()
  drag_above(tab, "wordsmith.ebook", "wordsmith.count")
  expect copied_place(tab, "wordsmith.ebook") == ""
  tab.click("Undo change")
  expect copied_place(tab, "wordsmith.ebook") == "inside editor.export, after editor.html"
}

test "a command survives when the menu that it's held over goes away" {
  set_time_limit(120s)
  (tab, other_tab) = (open_page(), open_page())
  hold_above(tab, "wordsmith.count", "markdown.link")
  other_tab.click("Edit Markdown's manifest")
  other_tab.click("Remove plugin")
  tab.pointer_up()
  wait(400ms)
  expect tab.count(row("markdown.link")) == 0 and tab.count(row("wordsmith.count")) == 1
}

test "random use never breaks the page or what it saves" {
  set_time_limit(120s)
  tab = open_page()
  for _ in 0..4 {
    tab.run_random_steps(15)
    tab.reload()
    expect tab.count(row("editor.save")) == 1
  }
}

test "a command that's given a second home keeps its first" {
  set_time_limit(120s)
  tab = open_page()
  tab.click(role(:switch, "Markdown"))
  drag_above(tab, "wordsmith.footnote", "editor.line-above-settings")
  expect menu(tab, "Tools")
    == "Terminal, Git, Check Spelling, Add Footnote, Settings…, Edit Snippets…"
  expect copied_place(tab, "wordsmith.footnote")
    == "inside markdown.menu, inside editor.tools, after editor.spelling"
  expect tab.has_text(
    css(".toasts"),
    "With Markdown on, “Add Footnote” still goes in Markdown's submenu",
  )
  tab.click(role(:switch, "Markdown"))
  expect menu(tab, "Tools › Markdown") == "Insert Table, Insert Link…, Add Footnote"

  drag_above(tab, "wordsmith.footnote", "editor.terminal")
  expect not tab.has_text(css(".toasts"), "Markdown")
  expect copied_place(tab, "wordsmith.footnote") == "inside editor.tools, before editor.terminal"
}

test "she's told when a drop reorders a submenu that's off, until she undoes it" {
  set_time_limit(120s)
  tab = open_page()
  in_git = "inside git.menu, inside editor.tools"
  mine = plugin_of([
    command("me.a", "{in_git}, after git.push, before editor.terminal"),
    command("me.b", "{in_git}, before git.commit, after editor.terminal"),
  ])
  store_work(tab, mine, samples.others)
  tab.click(role(:switch, "Git"))
  drag_above(tab, "me.b", "editor.terminal")
  expect menu(tab, "Tools").starts_with("a, b, Terminal")
  expect tab.has_text(
    css(".toasts"),
    "The order of your items in Git's submenu, Tools › Git, has changed.",
  )
  expect tab.texts(css(".score strong")) == ["64 of 64"]
  tab.click("Undo change")
  wait(1s)
  expect not tab.has_text(css(".toasts"), "has changed")
}

test "a drag within More Commands is refused, and changes nothing" {
  set_time_limit(120s)
  tab = open_page()
  tab.click(role(:switch, "Markdown"))
  drag_above(tab, "wordsmith.footnote", "wordsmith.count")
  expect tab.is_visible("The fallback group only holds what has no menu. Drag it into a menu.")
  expect menu(tab, "More Commands") == "Word Count, Add Footnote"
  expect copied_place(tab, "wordsmith.footnote") == "inside markdown.menu"
  expect tab.is_disabled("Undo change")
}

test "a second home outlasts a drag within the first, a rename and a reload" {
  set_time_limit(120s)
  tab = open_page()
  tab.click(role(:switch, "Markdown"))
  drag_above(tab, "wordsmith.footnote", "editor.undo")
  tab.click(role(:switch, "Markdown"))
  drag_above(tab, "wordsmith.footnote", "markdown.link")
  rename(tab, "Insert Note")
  tab.reload()
  expect copied_place(tab, "wordsmith.insert-note")
    == "inside markdown.menu, inside editor.edit, before markdown.link, before editor.undo"
  tab.click(role(:switch, "Markdown"))
  expect menu(tab, "Edit").starts_with("Insert Note, Undo")
}
