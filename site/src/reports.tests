import ./generators { Wishes, generated, tangle }
import ./models { is_met, outline }
import ./worlds { command, editor, menu, merged, plugin_of, plugins_of }

// The plugin "off" is known, but isn't merged.
fn reports_on(items: [Item]) -> List<Report> {
  menus = merged(items)
  known = plugins_of(items + [command("off.x"), menu("off.menu")]) + [editor()]
  explain_all(menus, known)
}

fn told(report: Report) -> List<Text> {
  [report.headline, report.detail] + report.causes.map(cause => cause.text)
}

test "a contradiction is told with its loop, and the editor's part of that in one line" {
  found = reports_on([
    command("a.x", "inside editor.file, after editor.quit"),
    command("b.y", "inside editor.file, after a.x, before editor.open"),
  ])
  expect found.flat_map(told) == [
    "“y” can't go before “open”",
    "That would close a loop with what was asked first.",
    "EDITOR puts “quit” after “open”",
    "A puts “x” after “quit”",
    "B puts “y” after “x”",
  ]
  expect found[0].involves("a") and found[0].involves("b") and not found[0].is_harmless
}

test "a missing anchor says why it's missing" {
  found =
    reports_on([command("a.x", "inside editor.save, after off.x, after editor.old, after z.z")])
  expect found.map(report => report.detail) == [
    "EDITOR has no such menu.",
    "That's “x”, and OFF is off.",
    "EDITOR has no such item.",
    "No loaded plugin has that id.",
  ]
  expect not found.any(report => report.is_harmless)
}

test "a request that doesn't apply is harmless only if another does the same job" {
  found = reports_on([
    command("a.x", "inside off.menu, inside editor.file, after off.x"),
    command("a.y", "inside editor.file, after editor.save, before off.x"),
  ])
  expect found.map(report => (report.headline, report.is_harmless)) == [
    ("“x” can't go inside off.menu", true),
    ("“x” can't go after off.x", false),
    ("“y” can't go before off.x", true),
  ]
}

test "a request for another menu is told with the requests that chose the menus" {
  found = reports_on([command("a.x", "inside editor.tools, inside editor.file, after editor.save")])
  expect found.flat_map(told) == [
    "“x” can't go inside “file”",
    "It can be in only one menu, and an earlier choice was granted.",
    "A puts “x” inside “tools”",
    "“x” can't go after “save”",
    "They aren't in the same menu.",
    "A puts “x” inside “tools”",
    "EDITOR puts “save” inside “file”",
  ]
}

test "letters clash only within a menu" {
  found = reports_on([
    command("a.sort", "inside editor.file", letter: 'S'),
    command("b.sum", "inside editor.file", letter: 'S'),
    command("b.swap", "inside editor.tools", letter: 'S'),
    command("b.lost"),
  ])
  expect found.flat_map(told) == [
    "“save”, “sort” and “sum” share the letter S",
    "In file, that key no longer picks one item.",
    "“lost” doesn't ask for a menu",
    "So it waits in More Commands.",
  ]
}

test "a divider's letter clashes with nothing, since no key picks a divider" {
  line = Item { ..command("a.separator", "inside editor.file", letter: 'S'), kind: :divider }
  expect reports_on([line]).flat_map(told) == []
}

test "every request that isn't honored gets exactly one report" (wishes: [Wishes; 7]) {
  plugins = generated(wishes)
  menus = layout.merge(editor(), plugins)
  reported = findings.find_all(menus).map(finding => explain(finding, menus, plugins))
  refused = menus.rulings.filter(ruling => ruling.verdict != :honored)
  expect reported.filter_map(report => some((report.parties[0], try report.request)))
    == refused.map(ruling => (menus.items[ruling.ask.asker].id, ruling.ask.request))
}

test "the path of a submenu that has no menu begins at the fallback group" {
  menus = merged([menu("a.outer"), menu("a.inner", "inside a.outer")])
  expect path_of(worlds.home(menus, "a.inner"), menus) == "More Commands › outer › inner"
}

test "the editor's requests are run together only where each puts an item after the last" {
  backward = plugin_of([
    command("editor.a", "before editor.b"),
    command("editor.b", "before editor.c"),
    command("editor.c", "before editor.a"),
  ])
  expect explain_all(layout.merge(backward, []), [backward]).flat_map(told)[2..]
    == ["EDITOR puts “a” before “b”", "EDITOR puts “b” before “c”"]
}

// A cause as its reader understands it. One that names no request says that the item has no menu.
data Said { id: Text, request: Request? }

// Reads a cause back from its words alone.
fn said_by(cause: Cause, items: [Item]) -> Said {
  parts = cause.text.replace("”", "“").split_text("“")
  item = items.first_where(one => one.label == parts[1]) else panic("no item has that label")
  expect cause.owner == owner_of(item.id)
  if parts.size == 3 {
    expect cause.text == "“{item.label}” is in More Commands"
    return Said { id: item.id, request: none }
  }

  expect parts[0] == "{owner_of(item.id).upper_ascii()} puts "
  anchor = items.first_where(one => one.label == parts[3]) else panic("no item has that label")
  Said { id: item.id, request: worlds.place("{parts[2].trim()} {anchor.id}")[0] }
}

// Returns the item that a request puts on top, and then the one that it puts under that.
fn ends(id: Text, request: Request) -> (Text, Text) {
  if request.relation == :before { (id, request.anchor) } else { (request.anchor, id) }
}

test "in any tangle, the causes that she reads are true, and rule the request out" (seed: u64) {
  scene = tangle(seed)
  menus = scene.merged()
  rows = outline(menus)
  for report in explain_all(menus, [scene.editor, scene.mine] + scene.on) {
    refused = report.request else continue
    said = report.causes.map(cause => said_by(cause, menus.items))
    for one in said {
      request = one.request else {
        expect rows[""].has(one.id)
        continue
      }

      was_made = menus.items.any(item => item.id == one.id and item.place.has(request))
      expect is_met(one.id, request, rows)
      expect was_made or (one.id == "editor.quit" and request.text() == "after editor.open")
    }

    asker = report.parties[0]
    expect not is_met(asker, refused, rows)
    if report.topic == :contradiction {
      (top, bottom) = ends(asker, refused)
      var reached = bottom
      for one in said {
        (upper, lower) = ends(one.id, one.request else panic("a loop is made of requests"))
        expect upper == reached
        reached = lower
      }

      expect reached == top
    } else if report.topic == :wrong_menu {
      homes = said.map(one => one.request?.anchor else "")
      expect said.all(one => one.request is none or one.request?.relation == :inside)
      if refused.relation == :inside {
        expect said.map(one => one.id) == [asker] and homes[0] != "" and homes[0] != refused.anchor
      } else {
        expect said.map(one => one.id) == [asker, refused.anchor] and homes[0] != homes[1]
      }
    } else {
      expect said.is_empty()
      expect if refused.relation == :inside {
        not rows.has(refused.anchor)
      } else {
        menus.find(refused.anchor) is none
      }
    }
  }
}

test "a request is harmless if it's about a later choice of menu, but not an earlier one" {
  items = [
    command(
      "a.x",
      "inside off.menu, inside editor.tools, inside editor.file, inside off.menu, after editor.save, after off.x",
    ),
  ]
  off = plugin_of([menu("off.menu"), command("off.x", "inside off.menu")])
  found = explain_all(merged(items), plugins_of(items) + [editor(), off])
  expect found.filter(report => not report.is_harmless).map(report => report.headline)
    == ["“x” can't go after off.x"]
}

test "a mistaken anchor is never harmless, and its report says who has no such item or menu" {
  found = reports_on([
    command(
      "a.x",
      "inside off.x, inside off.mneu, inside editor.file, after a.y, before editor.quit",
    ),
  ])
  expect found.flat_map(told) == [
    "“x” can't go inside “x”",
    "OFF has no such menu.",
    "“x” can't go inside off.mneu",
    "OFF has no such item.",
    "“x” can't go after a.y",
    "A has no such item.",
  ]

  // The item has a menu and an anchor all the same, so she mustn't read that it has none.
  expect found.all(report => not report.is_harmless and report.outcome() is none)
}

test "an item whose only requests are mistaken is said to have no menu and no anchor" {
  expect reports_on([command("a.x", "inside editor.flie, after editor.svae")])
      .filter_map(report => report.outcome())
    == ["So it waits in More Commands.", "No other anchor holds it in place."]
}
