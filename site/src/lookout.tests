import test_tabs { BrowserTab, css, role, wait }
import ./plugin { Item, Plugin }
import ./samples
import ./steps { drag_above, menu, open_page, store_work }
import ./worlds { command }

with test_tabs

const dim = command("zen.dim", "inside editor.view, after wordsmith.focus")
const zen = Plugin { id: "zen", name: "Zen", items: [Item { ..dim, label: "Dim Lights" }] }

// Returns what she's been told of other rows that have moved.
fn told(tab: BrowserTab) -> List<Text> {
  wait(1s)
  tab.texts(css(".toast")).filter(text => text.contains("also moved"))
}

test "she's told when a drag moves the row of a plugin that's off, and is shown where" {
  set_time_limit(120s)
  tab = open_page()
  store_work(tab, samples.wordsmith, samples.others + [zen])
  tab.click(role(:switch, "Zen"))
  drag_above(tab, "wordsmith.focus", "editor.zoom-in")
  expect menu(tab, "View").starts_with("Focus Mode, Zoom In") and told(tab).size == 1
  expect tab.is_visible(
    "Dragging “Focus Mode” also moved “Dim Lights”, in the setup with only Zen on."
  )

  tab.click(css(".toast button", text: "Show me"))
  expect menu(tab, "View") == "Focus Mode, Dim Lights, Zoom In, Zoom Out, Sidebar, Full Screen"
}
