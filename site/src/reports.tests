import ./worlds { Wishes, command, editor, generated, menu, merged, plugins_of }

// The plugin "off" is known, but isn't merged.
fn reports_on(items: [Item]) -> List<Report> {
  menus = merged(items)
  known = plugins_of(items + [command("off.x")]) + [editor()]
  findings.find_all(menus).map(finding => explain(finding, menus, known))
}

fn told(report: Report) -> List<Text> {
  [report.headline, report.detail] + report.causes.map(cause => cause.text)
}

test "a contradiction is told with its loop, and the editor's part of that in one line" {
  found = reports_on([
    command("a.x", "inside editor.file, after editor.quit"),
    command("b.y", "inside editor.file, after a.x, before editor.open"),
  ])
  expect found.flat_map(told) == [
    "“y” can't go before “open”",
    "That would close a loop with what was asked first.",
    "EDITOR puts “quit” after “open”",
    "A puts “x” after “quit”",
    "B puts “y” after “x”",
  ]
  expect found[0].involves("a") and found[0].involves("b") and not found[0].is_harmless
}

test "a missing anchor says why it's missing" {
  found =
    reports_on([command("a.x", "inside editor.save, after off.x, after editor.old, after z.z")])
  expect found.map(report => report.detail) == [
    "That isn't a menu.",
    "That's “x”, and OFF is off.",
    "EDITOR has no such item.",
    "No loaded plugin has that id.",
  ]
  expect not found.any(report => report.is_harmless)
}

test "a request that doesn't apply is harmless only if another does the same job" {
  found = reports_on([
    command("a.x", "inside off.x, inside editor.file, after off.x"),
    command("a.y", "inside editor.file, after editor.save, before off.x"),
  ])
  expect found.map(report => (report.headline, report.is_harmless)) == [
    ("“x” can't go inside off.x", true),
    ("“x” can't go after off.x", false),
    ("“y” can't go before off.x", true),
  ]
}

test "a request for another menu is told with the requests that chose the menus" {
  found = reports_on([command("a.x", "inside editor.tools, inside editor.file, after editor.save")])
  expect found.flat_map(told) == [
    "“x” can't go inside “file”",
    "It can be in only one menu, and an earlier choice was granted.",
    "A puts “x” inside “tools”",
    "“x” can't go after “save”",
    "They aren't in the same menu.",
    "A puts “x” inside “tools”",
    "EDITOR puts “save” inside “file”",
  ]
}

test "letters clash only within a menu" {
  found = reports_on([
    command("a.sort", "inside editor.file", letter: 'S'),
    command("b.sum", "inside editor.file", letter: 'S'),
    command("b.swap", "inside editor.tools", letter: 'S'),
    command("b.lost"),
  ])
  expect found.flat_map(told) == [
    "“save”, “sort” and “sum” share the letter S",
    "In file, that key no longer picks one item.",
    "“lost” doesn't ask for a menu",
    "So it waits in More Commands.",
  ]
}

test "every request that isn't honored gets exactly one report" (wishes: [Wishes; 7]) {
  plugins = generated(wishes)
  menus = layout.merge(editor(), plugins)
  reported = findings.find_all(menus).map(finding => explain(finding, menus, plugins))
  refused = menus.rulings.filter(ruling => ruling.verdict != :honored)
  expect reported.filter_map(report => some((report.parties[0], try report.request)))
    == refused.map(ruling => (menus.items[ruling.ask.asker].id, ruling.ask.request))
}

test "the path of a submenu that has no menu begins at the fallback group" {
  menus = merged([menu("a.outer"), menu("a.inner", "inside a.outer")])
  expect path_of(worlds.home(menus, "a.inner"), menus) == "More Commands › outer › inner"
}
