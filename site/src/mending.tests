import test_tabs { BrowserTab, becomes_true, css, role, wait }
import ./samples
import ./steps { copied_place, drag_above, menu, open_page, row, store_work }
import ./worlds { command, plugin_of }

with test_tabs

// README.md takes a newcomer through these steps.
test "the sample plugin can be made trouble-free in every setup" {
  set_time_limit(120s)
  tab = open_page()
  drag_above(tab, "wordsmith.count", "editor.spelling")
  expect tab.texts(css(".score strong")) == ["4 of 64"]
  expect copied_place(tab, "wordsmith.count") == "inside editor.tools, before editor.spelling"

  menus = tab.texts(css(".item"))
  for (name, score) in [("synonym", 8), ("quotes", 16), ("footnote", 32)] {
    tab.click(row("wordsmith.{name}"))
    tab.click("Use these")
    expect tab.texts(css(".score strong")) == ["{score} of 64"] and not tab.is_visible("Use these")
  }

  tab.click(row("wordsmith.focus"))
  expect not tab.is_visible("Wordsmith lands cleanly in every setup.")
  tab.click("M, free")
  expect tab.is_visible("Wordsmith lands cleanly in every setup.")
  expect tab.texts(css(".score strong")) == ["64 of 64"]
  expect tab.texts(css(".item")) == menus
  tab.click(role(:tab, "Problems"))
  expect tab.is_visible("None here, or in any other setup.")
}

test "the requests that are offered are the ones that are taken" {
  tab = open_page()
  tab.click(row("wordsmith.footnote"))
  offered = tab.texts(css(".advice code")).join(", ")
  expect offered
    == "inside markdown.menu, inside editor.tools, after markdown.link, after editor.spelling"
  tab.click("Use these")
  expect copied_place(tab, "wordsmith.footnote") == offered
}

// Gives her the commands “a” and “b”, beside the samples, and picks the first.
fn pick_a(a: Str, b: Str) -> BrowserTab {
  tab = open_page()
  store_work(tab, plugin_of([command("me.a", a), command("me.b", b)]), samples.others)
  tab.click(row("me.a"))
  tab
}

test "there's no offer that would give her a problem in a setup that has none" {
  set_time_limit(120s)
  tab = open_page()

  // A drop would name a row of Git's submenu, which fails in Zen's unless that has an anchor too.
  mine = plugin_of([
    command("me.t", "inside git.menu, inside zen.menu"),
    command(
      "me.u",
      "inside git.menu, inside editor.tools, before git.commit, after me.t, after editor.terminal",
    ),
  ])
  var zen = plugin_of([worlds.menu("zen.menu", "inside editor.view")])
  store_work(tab, mine, [samples.others[0], zen])
  tab.click(row("me.t"))
  expect tab.texts(css(".square")) == ["2", "✓", "✓", "✓"]
  wait(1s)
  expect not tab.is_visible("Use these")

  zen.items.push(command("zen.dim", "inside zen.menu"))
  store_work(tab, mine, [samples.others[0], zen])
  expect becomes_true(5s, () => tab.is_visible("Use these"))
}

test "an offer gives another anchor to an item that hung from the one that it's for" {
  set_time_limit(120s)
  tab = pick_a(
    "inside editor.edit, after format.document",
    "inside editor.edit, after me.a, after lint.fix",
  )

  // Formatter is the second plugin by id.
  expect tab.texts(css(".square"))
    == List<Text>.filled_by(64, n => if n / 2 % 2 == 1 { "✓" } else { "1" })
  tab.click("Use these")
  expect tab.texts(css(".score strong")) == ["64 of 64"]
}

test "an offer shows every item that it changes, and one Undo restores them all" {
  set_time_limit(120s)
  (a, b) = ("inside editor.view, after git.changes", "inside editor.view, after me.a")
  tab = pick_a(a, b)
  expect tab.texts(css(".advice h4")) == ["a", "b"]
  shown = [1, 2].map(n => tab.texts(css(".advice li:nth-child({n}) code")).join(", "))
  expect shown[0] != a and shown[1] != b

  tab.click("Use these")
  expect tab.texts(css(".score strong")) == ["64 of 64"]
  expect [copied_place(tab, "me.a"), copied_place(tab, "me.b")] == shown
  tab.click("Undo change")
  expect copied_place(tab, "me.a") == a and copied_place(tab, "me.b") == b
}

test "a swap's offer holds the order on screen, moves no row, and is one step of Undo" {
  set_time_limit(120s)
  in_view = "inside editor.view, after editor.sidebar"
  tab = pick_a("{in_view}, before lint.problems", "{in_view}, before git.changes")
  rows = tab.texts(css(".item"))
  expect tab.texts(css(".score strong")) == ["32 of 64"]
  expect tab.has_text(css(".advice"), "It changes places in some setups.")
  offered = tab.texts(css(".advice code")).join(", ")
  tab.click("Use these")
  expect tab.texts(css(".score strong")) == ["64 of 64"] and tab.texts(css(".item")) == rows
  expect copied_place(tab, "me.a") == offered

  tab.click("Undo change")
  tab.click(role(:switch, "Git"))
  expect tab.texts(css(".score strong")) == ["32 of 64"]
  tab.click(row("me.a"))
  tab.click("Use these")
  tab.click(role(:switch, "Git"))
  expect tab.texts(css(".score strong")) == ["64 of 64"]
  expect tab.texts(css(".item.mine")) == ["a", "b"]
}

test "a letter counts as taken even while the plugin that has it is off" {
  tab = open_page()
  tab.click(role(:switch, "Git"))
  tab.click(row("wordsmith.focus"))
  expect tab.texts(css(".keys .taken")) == ["F", "O", "C", "S"]
  expect tab.is_visible("C is taken by “Changed Files”, from Git.")
  tab.click("U, free")
  expect tab.texts(css("[data-id='wordsmith.focus'] u")) == ["u"]
  tab.click("None")
  expect tab.count(css("[data-id='wordsmith.focus'] u")) == 0
}

test "requests can be added and removed by hand, and one isn't added twice" {
  set_time_limit(120s)
  tab = open_page()
  tab.click(row("wordsmith.ebook"))
  tab.type("Kind of request", "before")
  for _ in 0..2 {
    tab.type(css(".adder input"), "pdf")
    tab.press("enter")
  }

  expect tab.texts(css(".request .badge")) == ["honored", "honored", "refused"]
  tab.click("Remove after editor.html")
  expect tab.texts(css(".request .badge")) == ["honored", "honored"]
  expect menu(tab, "File › Export") == "E-book…, PDF…, Web Page…"
}

test "another plugin's item can't be changed" {
  tab = open_page()
  tab.click(row("lint.fix"))
  expect tab.count(css(".request")) == 3
    and tab.count(css(".inspector button, .inspector input")) == 0
}
