import test_tabs { css, role }
import ./steps { copied_place, drag_above, menu, open_page }

with test_tabs

test "the instructions that are shown and copied follow a drag" {
  set_time_limit(120s)
  tab = open_page()
  drag_above(tab, "wordsmith.count", "editor.print")
  expect copied_place(tab, "wordsmith.count") == "inside editor.file, after editor.export"
  expect tab.has_text(role(:tabpanel), `"after editor.export"`)
  expect tab.is_visible("The instructions are copied.")
}

test "a command in a plugin's submenu takes that submenu's place when the plugin is off" {
  set_time_limit(120s)
  tab = open_page()
  drag_above(tab, "wordsmith.count", "git.push")
  expect copied_place(tab, "wordsmith.count")
    == "inside git.menu, inside editor.tools, before git.push, after editor.terminal"
  tab.click(role(:switch, "Git"))
  expect menu(tab, "Tools").starts_with("Terminal, Word Count, Check Spelling")
}
