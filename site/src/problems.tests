import test_tabs { css, role }
import ./plugin { Item }
import ./steps { headlines, menu, open_page, row, store_work }
import ./samples
import ./worlds { command, plugin_of }

with test_tabs

test "her problems are listed apart from other plugins', and their rows are flagged" {
  tab = open_page()
  expect tab.texts(css("[role=tab] .badge")) == ["3"]
  expect headlines(tab, "Yours, in this setup") == [
    "“Changed Files” and “Focus Mode” share the letter C",
    "“Word Count” doesn't ask for a menu",
    "“Curl Quotes” can't go before “Find…”",
  ]
  expect headlines(tab, "Other plugins' own") == [
    "“Problems” and “Preview” share the letter P",
    "“Fix Problems” can't go before “Format Text”",
    "“Edit Snippets…” can't go after editor.macros",
  ]
  expect tab.texts(css(".causes li")) == [
    "Quill puts “Replace…” after “Find…”",
    "Linter puts “Fix Problems” after “Replace…”",
    "Wordsmith puts “Curl Quotes” after “Fix Problems”",
    "Formatter puts “Format Text” before “Fix Problems”",
  ]
  expect tab.texts(css(".item:has(.flag)")).join(", ")
    == "Fix Problems, Curl Quotes, Changed Files, Problems, Preview, Focus Mode, Word Count, Edit Snippets…"
}

test "switching plugins off ends some problems and starts others" {
  tab = open_page()
  for name in ["Git", "Linter", "Snippets"] { tab.click(role(:switch, name)) }
  expect headlines(tab, "Yours, in this setup") == [
    "“Word Count” doesn't ask for a menu",
    "“Swap Synonym” can't go after snippets.insert",
    "“Swap Synonym” and “Curl Quotes” change places in Edit",
  ]
  expect tab.is_visible("That's “Insert Snippet…”, and Snippets is off.")
  expect headlines(tab, "Spare requests") == [
    "“Save to Cloud” can't go before git.revert",
    "“Format Text” can't go before lint.fix",
    "“Curl Quotes” can't go after lint.fix",
  ]
}

test "a swap is in both items' panels, and their rows are marked in a setup that has it" {
  tab = open_page()
  (headline, marked) =
    ("“Swap Synonym” and “Curl Quotes” change places in Edit", css(".item:has([aria-label=Swap])"))
  for id in ["wordsmith.synonym", "wordsmith.quotes"] {
    tab.click(row(id))
    expect tab.texts(css("section[aria-label=Swaps] .report :is(h3, p)")) == [
      headline,
      "In the Edit menu, “Swap Synonym” is meant to be above “Curl Quotes”.",
      "Happens whenever Snippets is off. Show me",
    ]
  }

  expect tab.count(marked) == 0
  tab.click("Show me: {headline}")
  expect tab.texts(marked) == ["Curl Quotes", "Swap Synonym"]
  expect menu(tab, "Edit").ends_with("Curl Quotes, Swap Synonym")
  expect tab.texts(css("[role=tab] .badge")) == ["5"]
  tab.click(row("wordsmith.focus"))
  expect tab.count(css("section[aria-label=Swaps]")) == 0
}

test "a divider or a submenu can swap too" {
  tab = open_page()
  asked = "inside editor.view, after editor.sidebar"
  mine = plugin_of([
    Item { ..command("me.line", "{asked}, before lint.problems"), kind: :divider },
    worlds.menu("me.more", "{asked}, before git.changes"),
  ])
  store_work(tab, mine, samples.others)
  tab.click(role(:switch, "Git"))
  expect headlines(tab, "Yours, in this setup") == ["“more” and line change places in View"]
  expect ["me.line", "me.more"].all(id => tab.count(css("[data-id='{id}'] [aria-label=Swap]")) == 1)
}
