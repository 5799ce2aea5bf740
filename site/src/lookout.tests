import test_tabs { BrowserTab, becomes_true, css, role, wait }
import ./generators { crowd, nest }
import ./models { every_setup, moved_rows }
import ./plugin { Item, Plugin }
import ./reports { listed, quoted }
import ./samples
import ./scenes { Scene }
import ./steps { copied_place, drag_above, menu, open_page, row, store_work }
import ./workspace
import ./worlds { command, large_plugins, plugin_of }

with test_tabs

const dim = command("zen.dim", "inside editor.view, after wordsmith.focus")
const zen = Plugin { id: "zen", name: "Zen", items: [Item { ..dim, label: "Dim Lights" }] }

// Returns what she's been told of other rows that have moved.
fn told(tab: BrowserTab) -> List<Text> {
  wait(1s)
  tab.texts(css(".toast")).filter(text => text.contains("also moved"))
}

test "she's told when a drag moves the row of a plugin that's off, and is shown where" {
  set_time_limit(120s)
  tab = open_page()
  store_work(tab, samples.wordsmith, samples.others + [zen])
  tab.click(role(:switch, "Zen"))
  drag_above(tab, "wordsmith.focus", "editor.zoom-in")
  expect menu(tab, "View").starts_with("Focus Mode, Zoom In") and told(tab).size == 1
  expect tab.is_visible(
    "Dragging “Focus Mode” also moved “Dim Lights”, in the setup with only Zen on."
  )

  tab.click(css(".toast button", text: "Show me"))
  expect menu(tab, "View") == "Focus Mode, Dim Lights, Zoom In, Zoom Out, Sidebar, Full Screen"
}

test "Undo takes away the message about a row that moved" {
  set_time_limit(120s)
  tab = open_page()
  store_work(tab, samples.wordsmith, samples.others + [zen])
  tab.click(role(:switch, "Zen"))
  drag_above(tab, "wordsmith.focus", "editor.zoom-in")
  expect told(tab) is [message] and message.contains("also moved “Dim Lights”")
  tab.click("Undo change")
  expect told(tab) == [] and menu(tab, "View").ends_with("Full Screen, Focus Mode")
}

test "she's told of nothing when the dropped item has given way" {
  set_time_limit(120s)
  tab = open_page()
  tab.click(role(:switch, "Markdown"))
  drag_above(tab, "wordsmith.footnote", "git.menu")
  tab.click(role(:switch, "Markdown"))
  drag_above(tab, "wordsmith.count", "wordsmith.footnote")
  expect menu(tab, "Tools › Markdown") == "Insert Table, Insert Link…, Word Count, Add Footnote"
  expect told(tab) == []
  tab.click(role(:switch, "Markdown"))
  expect menu(tab, "Tools").starts_with("Terminal, Word Count, Add Footnote, Git, Check Spelling")
}

test "she's told of nothing when she deletes the item that another went along with" {
  set_time_limit(120s)
  tab = open_page()
  tab.click(role(:switch, "Markdown"))
  drag_above(tab, "wordsmith.footnote", "git.menu")
  tab.click(role(:switch, "Markdown"))
  drag_above(tab, "wordsmith.count", "wordsmith.footnote")
  tab.click(row("wordsmith.footnote"))
  tab.click("Delete this item")
  expect told(tab) == [] and not tab.has_text(css(".toasts"), "moved")
  expect copied_place(tab, "wordsmith.count")
    == "inside markdown.menu, inside editor.tools, "
      + "after markdown.link, after editor.terminal, before git.menu"
  tab.click(role(:switch, "Markdown"))
  expect menu(tab, "Tools").starts_with("Terminal, Word Count, Git, Check Spelling")
}

test "she's told what moved on screen when holding it would take a contradiction" {
  set_time_limit(120s)
  in_git = "inside git.menu, inside editor.tools"
  mine = plugin_of([
    command("w.x", "{in_git}, after git.push, before cloud.sync, after editor.terminal"),
    command("w.y", "{in_git}, before editor.terminal, before w.x"),
    command("w.z", "{in_git}, after editor.terminal, before w.x"),
  ])

  tab = open_page()
  store_work(tab, mine, samples.others)
  expect menu(tab, "Tools › Git") == "Commit…, Push, z, y, x, Sync Now"
  tab.click(row("w.x"))
  tab.click("Delete this item")
  expect menu(tab, "Tools › Git") == "Commit…, Push, y, Sync Now, z" and told(tab).size == 1
  expect tab.is_visible("Deleting “x” also moved “z”, in the setup with every plugin on.")
  expect tab.texts(css(".score strong")) == ["64 of 64"]
}

// Returns each row that has moved in each setup, in the words that would tell her of it.
fn true_words(id: Str, start: Scene, mine: Plugin) -> List<Text> {
  every_setup(start).flat_map(setup => {
    on = match setup.on.size {
      0 => "no other plugins"
      3 => "every plugin"
      else => "only {listed(setup.on.map(one => one.name))}"
    }

    items = setup.merged().items
    moved_rows(id, setup, mine).map(moved => {
      item = items.first_where(one => one.id == moved) else panic("it's in the menus")
      "also moved {quoted(item)}, in the setup with {on} on."
    })
  })
}

test "she's told of a row and a setup just when a drag or a deletion moves one in any" {
  set_time_limit(120s)
  seed = u64(each(0..4))
  start = Scene { ..each(crowd(seed), nest(seed)), editor: samples.editor }
  tab = open_page()
  store_work(tab, start.mine, start.on)
  tab.click(role(:switch, "A"))
  for item in start.mine.items.last_items(3) {
    for is_deleted in [true, false] {
      if is_deleted {
        tab.click(row(item.id))
        tab.click("Delete this item")
      } else {
        tab.press_in("Move {item.label}", "space")
        for key in ["up", "up", "space"] { tab.press(key) }
      }

      saved = workspace.read_saved(tab.stored(:local, "workspace") else "")?.restored()
      words = true_words(item.id, start, saved?.mine else panic("it's saved"))
      messages = told(tab)
      expect messages.size == Int(not words.is_empty())
      expect messages.all(message => words.any(one => message.contains(one)))
      tab.press("ctrl+z")
    }
  }
}

test "with large plugins she's told later, even if she has made another change by then" {
  set_time_limit(180s)
  tab = open_page()
  var mine = copy samples.wordsmith
  mine.items[3].place = worlds.place("inside editor.view, before editor.zoom-in")
  store_work(tab, mine, large_plugins(7, 25) + [zen])
  tab.click(role(:switch, "Zen"))
  for id in ["wordsmith.focus", "wordsmith.ebook"] {
    tab.click(row(id))
    tab.click("Delete this item")
  }

  tab.click(row("wordsmith.count"))
  tab.click("None")
  expect tab.count(css(".toast")) == 0
  expect becomes_true(5s, () => tab.count(css(".toast")) > 0)
  expect tab.is_visible(
    "Deleting “Focus Mode” also moved “Dim Lights”, in the setup with only Zen on."
  )
}
