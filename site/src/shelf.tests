import test_tabs { css, role }
import ./steps { menu, open_page }

with test_tabs

test "the menus are rebuilt as plugins are switched" {
  tab = open_page()
  tab.click(role(:switch, "Git"))
  tab.click(role(:switch, "Markdown"))
  expect menu(tab, "Tools") == "Terminal, Check Spelling, Settings…, Edit Snippets…"
  expect menu(tab, "More Commands") == "Sync Now, Word Count, Add Footnote"
  tab.click(role(:switch, "Git"))
  expect menu(tab, "Tools › Git") == "Commit…, Push, Sync Now"
  expect menu(tab, "More Commands") == "Word Count, Add Footnote"
}

test "each shuffle changes the load order, and not the menus" {
  tab = open_page()
  menus = tab.texts(css(".item"))
  for _ in 0..4 {
    order = tab.texts(css(".shelf label"))
    tab.click("Shuffle")
    expect tab.texts(css(".shelf label")) != order
    expect tab.texts(css(".shelf label")).sorted() == order.sorted()
    expect tab.texts(css(".item")) == menus
  }
}

test "the loser of a contradiction still loses when the two are loaded the other way round" {
  set_time_limit(120s)
  tab = open_page()
  edit_menu = menu(tab, "Edit")
  tab.press_in("Move the Formatter plugin", "space")
  tab.press("up")
  tab.press("space")
  expect tab.texts(css(".shelf label"))[2..4] == ["Formatter", "Linter"]
  expect menu(tab, "Edit") == edit_menu
}

test "a reload keeps the load order, but not the switches or the history" {
  tab = open_page()
  first = tab.texts(css(".shelf label"))
  tab.click(role(:switch, "Git"))
  tab.click("Shuffle")
  shuffled = tab.texts(css(".shelf label"))
  expect not tab.is_checked(role(:switch, "Git")) and tab.is_enabled("Undo change")
  tab.reload()
  expect tab.texts(css(".shelf label")) == shuffled and shuffled != first
  expect tab.is_checked(role(:switch, "Git")) and tab.is_disabled("Undo change")
}

test "removing a plugin strands her command that was in its submenu, until that's undone" {
  set_time_limit(120s)
  tab = open_page()
  tab.click("Edit Markdown's manifest")
  tab.click("Remove plugin")
  expect tab.texts(css(".score strong")) == ["0 of 32"]
  expect menu(tab, "More Commands") == "Word Count, Add Footnote"
  card = css(".report", showing: "“Add Footnote” can't go inside markdown.menu")
  expect tab.has_text(card, "No loaded plugin has that id.")
  expect tab.has_text(card, "Happens in every setup.")

  tab.click("Undo change")
  expect tab.texts(css(".score strong")) == ["0 of 64"]
  expect menu(tab, "Tools › Markdown") == "Insert Table, Insert Link…, Add Footnote"
}
