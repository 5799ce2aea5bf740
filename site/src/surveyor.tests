import json
import test_tabs { becomes_true, css }
import ./steps { open_page, row }
import ./worlds { command, plugin_of }
import ./workspace { Workspace }

test "with eight large plugins, a change in the middle of a survey starts it again" with test_tabs {
  set_time_limit(180s)
  others = List.filled_by(8, owner => {
    plugin_of(List.filled_by(25, number => {
      command("p{owner}.c{number}", "inside editor.tools, after editor.terminal")
    }))
  })

  mine = plugin_of([command("me.x", "inside editor.tools, after p0.c0")])

  tab = open_page()
  tab.store(:local, "workspace", json.encode(Workspace(mine, others).saved()))
  tab.click(row("me.x"))
  expect tab.texts(css(".score strong")) == ["Trying 256…"] and tab.count(css(".square")) == 0
  tab.click("Remove after p0.c0")
  expect becomes_true(5s, () => tab.count(css(".square")) == 256)
  expect tab.texts(css(".score strong")) == ["256 of 256"]
}
