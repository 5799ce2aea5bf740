import test_tabs { css, role }
import ./generators { tangle }
import ./steps { headlines, menu, open_page, store_work }

with test_tabs

test "each square counts her problems in its setup" {
  tab = open_page()

  // In the order of their ids, the plugins are cloud, format, git, lint, markdown and snippets.
  // Word Count is always unplaced. Git and Linter each bring a problem. Markdown ends one, and
  // Snippets ends a missing anchor and a swap.
  expected =
    List.filled_by(64, n => "{1 + n / 4 % 2 + n / 8 % 2 + (1 - n / 16 % 2) + 2 * (1 - n / 32)}")
  expect tab.texts(css(".square")) == expected
  expect tab.texts(css(".score strong")) == ["0 of 64"]
}

test "the bars beside a square show the plugins that it switches on" {
  tab = open_page()
  tab.click(css(".grid > :nth-child(7) > :nth-child(2)"))
  expect tab.texts(css(".shelf label:has(:checked)")) == ["Markdown", "Cloud Sync"]
  expect tab.attribute(css(".heading > :nth-child(2) .on"), "class") == "tint-0 on"
  expect tab.attribute(css(".grid > :nth-child(6) .on"), "class") == "tint-4 on"
  expect tab.texts(css(".shelf .tint-4, .shelf .tint-0")) == ["Markdown", "Cloud Sync"]
}

test "the squares, the arrow keys and the switches agree" {
  tab = open_page()
  tab.click("No other plugins: 4 problems")
  expect menu(tab, "Tools") == "Terminal, Check Spelling, Settings…"
  tab.press("left")
  tab.press("down")
  expect tab.is_focused(role(:button, "Linter: 5 problems"))
  tab.click(role(:switch, "Git"))
  expect tab.name_of(css(".square[aria-pressed=true]")) == "Git and Linter: 6 problems"
}

test "a problem in another setup says when it happens, and can be shown" {
  tab = open_page()
  footnote = "“Add Footnote” can't go inside markdown.menu"
  expect headlines(tab, "Yours, in other setups") == [
    footnote,
    "“Swap Synonym” can't go after snippets.insert",
    "“Swap Synonym” and “Curl Quotes” change places in Edit",
  ]
  expect tab.texts(css(".when")) == [
    "Happens whenever Git is on.",
    "Happens in every setup.",
    "Happens whenever Linter is on.",
    "Happens whenever Markdown is off. Show me",
    "Happens whenever Snippets is off. Show me",
    "Happens whenever Snippets is off. Show me",
  ]
  expect tab.texts(css("[aria-label^=Yours] .outcome"))
    == ["So it waits in More Commands.", "No other anchor holds it in place."]
  tab.click("Show me: {footnote}")
  expect tab.texts(css(".shelf label:not(:has(:checked))")) == ["Markdown"]
  expect headlines(tab, "Yours, in this setup").has(footnote)
}

test "in a tangle, a square counts the problems that are listed when it's picked" {
  set_time_limit(120s)
  scene = tangle(each(1, 2, 3))
  tab = open_page()

  // The grid goes by the plugins' ids, whatever order they were loaded in.
  store_work(tab, scene.mine, scene.on.reversed())
  counts = tab.texts(css(".square"))
  expect counts.size == 8
  for setup, count in counts {
    tab.click(css("#setup-{setup}"))
    listed = headlines(tab, "Yours, in this setup").size
    expect count == if listed == 0 { "✓" } else { "{listed}" }
  }
}
