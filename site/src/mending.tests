import test_tabs { css, role }
import ./steps { copied_place, drag_above, headlines, menu, open_page, row }

with test_tabs

test "the sample plugin can be made trouble-free in every setup" {
  set_time_limit(120s)
  tab = open_page()
  drag_above(tab, "wordsmith.count", "editor.spelling")
  expect tab.texts(css(".score strong")) == ["4 of 64"]

  menus = tab.texts(css(".item"))
  for (name, score) in [("synonym", 8), ("quotes", 16), ("footnote", 32)] {
    tab.click(row("wordsmith.{name}"))
    tab.click("Use these")
    expect tab.texts(css(".score strong")) == ["{score} of 64"] and not tab.is_visible("Use these")
  }

  tab.click(row("wordsmith.focus"))
  expect not tab.is_visible("Wordsmith lands cleanly in every setup.")
  tab.click("M, free")
  expect tab.is_visible("Wordsmith lands cleanly in every setup.")
  expect tab.texts(css(".score strong")) == ["64 of 64"]
  expect tab.texts(css(".item")) == menus
  tab.click(role(:tab, "Problems"))
  expect tab.is_visible("None here, or in any other setup.")
}

test "the requests that are offered are the ones that are taken" {
  tab = open_page()
  tab.click(row("wordsmith.footnote"))
  offered = tab.texts(css(".advice code")).join(", ")
  expect offered
    == "inside markdown.menu, inside editor.tools, after markdown.link, after editor.spelling"
  tab.click("Use these")
  expect copied_place(tab, "wordsmith.footnote") == offered
}

test "a letter counts as taken even while the plugin that has it is off" {
  tab = open_page()
  tab.click(role(:switch, "Git"))
  tab.click(row("wordsmith.focus"))
  expect tab.texts(css(".keys .taken")) == ["F", "O", "C", "S"]
  expect tab.is_visible("C is taken by “Changed Files”, from Git.")
  tab.click("U, free")
  expect tab.texts(css("[data-id='wordsmith.focus'] u")) == ["u"]
  tab.click("None")
  expect tab.count(css("[data-id='wordsmith.focus'] u")) == 0
}

test "requests can be added and removed by hand, and one isn't added twice" {
  set_time_limit(120s)
  tab = open_page()
  tab.click(row("wordsmith.ebook"))
  tab.type("Kind of request", "before")
  for _ in 0..2 {
    tab.type(css(".adder input"), "pdf")
    tab.press("enter")
  }

  expect tab.texts(css(".request .badge")) == ["honored", "honored", "refused"]
  tab.click("Remove after editor.html")
  expect tab.texts(css(".request .badge")) == ["honored", "honored"]
  expect menu(tab, "File › Export") == "E-book…, PDF…, Web Page…"
}

test "another plugin's item can't be changed" {
  tab = open_page()
  tab.click(row("lint.fix"))
  expect tab.count(css(".request")) == 3
    and tab.count(css(".inspector button, .inspector input")) == 0
}
