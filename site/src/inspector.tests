import test_tabs { BrowserTab, css, role }
import ./plugin { Item, Kind }
import ./steps { drag_above, open_page, row, store_work }
import ./worlds { command, scene_of }

with test_tabs

fn middle(tab: BrowserTab, id: Str) -> F64 {
  box = tab.bounding_box(row(id))
  box.y + box.height / 2.0
}

fn tie_ends(tab: BrowserTab, tone: Str) -> List<(F64, F64)> {
  tab.bounding_boxes(css(".sheet .tie.{tone}")).map(box => (box.y, box.y + box.height))
}

test "an item's requests are listed with what became of each" {
  tab = open_page()
  tab.click("“Curl Quotes” can't go before “Find…”")
  expect tab.texts(css(".request code"))
    == ["inside editor.edit", "after lint.fix", "before editor.find"]
  expect tab.texts(css(".request .badge")) == ["honored", "honored", "refused"]
  expect tab.texts(css(".landing")) == ["Lands in Edit, below “Replace…”."]
  expect tab.texts(css(".landings .when"))
    == ["Happens whenever Linter is off. Show me", "Happens whenever Linter is on."]
  tab.click("Show me: Edit, between “Paste” and “Find…”")
  expect tab.texts(css(".request .badge")) == ["honored", "spare", "honored"]
}

test "the brackets join the rows that a contradiction is about" {
  set_time_limit(120s)
  tab = open_page()
  tab.click(row("wordsmith.quotes"))
  [find, swap, fix, quotes] = ["editor.find", "editor.replace", "lint.fix", "wordsmith.quotes"].map(
    id => middle(tab, id)
  ) else panic("there are four")
  expect tie_ends(tab, "refused") == [(find, quotes)]
  expect tie_ends(tab, "honored") == [(fix, quotes)]
  expect tie_ends(tab, "in_the_way") == [(find, swap), (swap, fix)]
}

test "a drop shows the requests that it made" {
  set_time_limit(120s)
  tab = open_page()
  drag_above(tab, "wordsmith.count", "lint.problems")
  expect tab.texts(css(".request code"))
    == ["inside editor.view", "after editor.sidebar", "before lint.problems"]
}

test "the selected item may go with its plugin" {
  tab = open_page()
  tab.press_in(row("git.revert"), "enter")
  expect tab.is_visible("Git · git.revert")
  tab.click(role(:switch, "Git"))
  expect tab.is_visible("Pick any item in the menus to see why it lands where it does.")
}

test "a divider can be picked without a mouse" {
  tab = open_page()
  tab.focus(row("editor.open"))
  tab.press("tab")
  tab.press("enter")
  expect tab.is_visible("Quill · editor.line-above-save")
}

test "Tab stops at every row that a click could pick" {
  set_time_limit(120s)
  items = ["me", "a"].flat_map(owner => Kind.all.map(kind => {
    Item { ..command("{owner}.{kind.name}", "inside editor.tools"), kind }
  }))

  tab = open_page()
  scene = scene_of(items)
  store_work(tab, scene.mine, scene.on)
  tab.focus(row("editor.new"))
  var reached = Set<Text>()
  while tab.count(css(".menus :focus")) == 1 {
    if tab.attribute(css(":focus"), "data-id") is some(id) { reached.add(id) }
    tab.press("tab")
  }

  expect reached.size == tab.count(css(".item"))
}
