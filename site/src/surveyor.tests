import test_tabs { becomes_true, css, role }
import ./steps { headlines, open_page, rename, row, store_work }
import ./worlds { command, large_plugins, plugin_of }

with test_tabs

test "with eight large plugins, a change in the middle of a survey starts it again" {
  set_time_limit(180s)
  mine = plugin_of([command("me.x", "inside editor.tools, after p0.c0")])

  tab = open_page()
  store_work(tab, mine, large_plugins(8, 25))
  tab.click(row("me.x"))
  expect tab.texts(css(".score strong")) == ["Trying 256…"] and tab.count(css(".square")) == 0
  tab.click("Remove after p0.c0")
  expect becomes_true(5s, () => tab.count(css(".square")) == 256)
  expect tab.texts(css(".score strong")) == ["256 of 256"]
}

test "nothing is promised of every setup on the strength of an old survey" {
  set_time_limit(180s)
  (clean, free) = ("ME lands cleanly in every setup.", "S is free in every setup.")
  mine = plugin_of([command("me.s", "inside editor.edit, inside editor.file", letter: 'S')])

  tab = open_page()
  store_work(tab, mine, large_plugins(8, 25))
  tab.click(row("me.s"))
  expect becomes_true(5s, () => tab.is_visible(clean) and tab.is_visible(free))
  expect tab.is_visible("S, free") and tab.texts(css(".when")) == ["Happens in every setup."]

  // That moves it to File, where Save has the letter.
  tab.click("Remove inside editor.edit")
  expect tab.texts(css(".score strong")) == ["Trying 256…"]
  expect not tab.is_visible(clean)
  expect not tab.is_visible(free) and not tab.is_visible("S, free")
  expect tab.texts(css(".when")) == ["Trying every setup…"]
  expect becomes_true(5s, () => tab.is_visible("S is taken by “Save”, from Quill."))
}

test "an old survey's swap isn't shown as this setup's" {
  set_time_limit(180s)
  mine = plugin_of([
    command("me.y", "inside editor.tools, after p1.c0"),
    command("me.z", "inside editor.tools, after p2.c0"),
  ])

  tab = open_page()
  store_work(tab, mine, large_plugins(8, 25))
  tab.click(role(:switch, "P1"))
  expect becomes_true(10s, () => tab.count(css(".item [aria-label=Swap]")) == 2)
  tab.click(row("me.z"))
  tab.click("Remove after p2.c0")
  expect tab.texts(css(".score strong")) == ["Trying 256…"]
  expect tab.count(css("[aria-label^=Swap]")) == 0
}

test "there's no offer until every setup is tried, and none outlasts a change" {
  set_time_limit(180s)
  mine = plugin_of([command("me.x", "inside editor.tools, after p0.c0")])
  tab = open_page()
  store_work(tab, mine, large_plugins(8, 25))
  expect becomes_true(5s, () => tab.count(css(".square")) == 256)

  tab.click(row("me.x"))
  expect not tab.is_visible("Use these")
  tab.click(role(:switch, "P7"))
  expect tab.count(row("p7.c0")) == 0 and not tab.is_visible("Use these")
  expect becomes_true(5s, () => tab.is_visible("Use these"))

  tab.click(role(:switch, "P7"))
  expect not tab.is_visible("Use these")
}

test "an old survey's cards don't show an item under the name that it had" {
  set_time_limit(180s)
  mine = plugin_of([command("me.old", "inside editor.tools, after p0.c0")])
  tab = open_page()
  store_work(tab, mine, large_plugins(8, 25))
  expect becomes_true(5s, () => tab.count(css(".square")) == 256)
  expect headlines(tab, "Yours, in other setups") == ["“old” can't go after p0.c0"]

  tab.click(row("me.old"))
  rename(tab, "New")
  expect tab.is_focused("Rename")
  tab.click(css("[role=tab]", text: "Problems"))
  expect tab.texts(css(".score strong")) == ["Trying 256…"] and tab.count(css(".square")) == 256
  expect headlines(tab, "Yours, in other setups").is_empty()
  expect becomes_true(5s, () => {
    headlines(tab, "Yours, in other setups") == ["“New” can't go after p0.c0"]
  })
}
