import test_tabs { css, role }
import ./steps { headlines, open_page }

with test_tabs

test "her problems are listed apart from other plugins', and their rows are flagged" {
  tab = open_page()
  expect tab.texts(css("[role=tab] .badge")) == ["3"]
  expect headlines(tab, "Yours, in this setup") == [
    "“Changed Files” and “Focus Mode” share the letter C",
    "“Word Count” doesn't ask for a menu",
    "“Curl Quotes” can't go before “Find…”",
  ]
  expect headlines(tab, "Other plugins' own") == [
    "“Problems” and “Preview” share the letter P",
    "“Fix Problems” can't go before “Format Text”",
    "“Edit Snippets…” can't go after editor.macros",
  ]
  expect tab.texts(css(".causes li")) == [
    "Quill puts “Replace…” after “Find…”",
    "Linter puts “Fix Problems” after “Replace…”",
    "Wordsmith puts “Curl Quotes” after “Fix Problems”",
    "Formatter puts “Format Text” before “Fix Problems”",
  ]
  expect tab.texts(css(".item:has(.flag)")).join(", ")
    == "Fix Problems, Curl Quotes, Changed Files, Problems, Preview, Focus Mode, Word Count, Edit Snippets…"
}

test "switching plugins off ends some problems and starts others" {
  tab = open_page()
  for name in ["Git", "Linter", "Snippets"] { tab.click(role(:switch, name)) }
  expect headlines(tab, "Yours, in this setup") == [
    "“Word Count” doesn't ask for a menu",
    "“Swap Synonym” can't go after snippets.insert",
    "“Swap Synonym” and “Curl Quotes” change places in Edit",
  ]
  expect tab.is_visible("That's “Insert Snippet…”, and Snippets is off.")
  expect headlines(tab, "Spare requests") == [
    "“Save to Cloud” can't go before git.revert",
    "“Format Text” can't go before lint.fix",
    "“Curl Quotes” can't go after lint.fix",
  ]
}
