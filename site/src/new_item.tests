import test_tabs { css, wait }
import ./samples
import ./steps { copied_place, drag_above, menu, open_page, row, store_work }
import ./worlds { command }

with test_tabs

test "a new command waits in the fallback group, and can be deleted" {
  tab = open_page()
  tab.type("New item's label", "  ")
  expect tab.is_disabled("Add command")
  tab.type("New item's label", " Read Aloud ")
  tab.press("enter")
  tab.press("enter")
  expect menu(tab, "More Commands") == "Word Count, Read Aloud"
  tab.click("Delete this item")
  expect menu(tab, "More Commands") == "Word Count"
  expect not tab.has_text(css(".toasts"), "other rows have moved")
}

test "her own submenu takes commands, and can't be dropped into itself" {
  set_time_limit(120s)
  tab = open_page()
  tab.type("New item's label", "Prose")
  tab.click("Add submenu")
  drag_above(tab, "wordsmith.prose", "editor.find")

  tab.point_at(row("wordsmith.count"), 60.0, 14.0)
  tab.pointer_down()
  tab.point_at(css("ul[aria-label='Edit › Prose']"), 60.0, 14.0)
  wait(400ms)
  tab.pointer_up()
  wait(400ms)
  expect menu(tab, "Edit › Prose") == "Word Count"

  tab.click("Move Prose")
  tab.click(row("wordsmith.count"))
  expect tab.is_visible("A submenu can't go inside itself.")
  expect copied_place(tab, "wordsmith.prose")
    == "inside editor.edit, before editor.find, after wordsmith.synonym, before wordsmith.quotes"
}

test "a drop above another plugin's command in her own submenu leaves the grid green" {
  set_time_limit(120s)
  prose = worlds.menu("w.prose", "inside editor.tools, before editor.terminal")
  zen = worlds.plugin_of([command("zen.dim", "inside w.prose")])
  tab = open_page()
  store_work(tab, worlds.plugin_of([prose]), samples.others + [zen])
  tab.type("New item's label", "X")
  tab.click("Add command")
  drag_above(tab, "w.x", "zen.dim")
  expect menu(tab, "Tools › prose") == "X, dim" and copied_place(tab, "w.x") == "inside w.prose"
  expect tab.texts(css(".score strong")) == ["128 of 128"]
}

test "she's told when deleting a submenu moves one of her other commands" {
  scene = worlds.scene_of([
    worlds.menu("me.menu", "inside editor.tools"),
    command("me.last", "inside editor.export"),
    command("me.child", "inside me.menu, inside editor.export, after me.last, before editor.pdf"),
  ])
  tab = open_page()
  store_work(tab, scene.mine, [])
  expect menu(tab, "File › Export") == "PDF…, Web Page…, last"
  tab.click(row("me.menu"))
  tab.click("Delete this item")
  expect menu(tab, "File › Export") == "last, child, PDF…, Web Page…"
  expect tab.has_text(css(".toasts"), "other rows have moved")
}
