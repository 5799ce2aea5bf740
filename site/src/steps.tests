// Steps and questions that the page tests share.
import json
import test_tabs { BrowserTab, css, open_tab, wait }
import ./manifest
import ./plugin { Plugin }
import ./workspace { Workspace }
import ./worlds { written }

pub fn open_page() -> BrowserTab {
  tab = open_tab("/")
  tab.resize(1440, 900)
  tab
}

// The page hears this as work that another tab has saved.
pub fn store_work(tab: BrowserTab, mine: Plugin, others: [Plugin]) {
  tab.store(:local, "workspace", json.encode(Workspace(mine, others).saved()))
}

pub fn row(id: Str) -> Text { css(".item[data-id='{id}']") }

// Returns a menu's labels from top to bottom, without its dividers.
pub fn menu(tab: BrowserTab, path: Str) -> Text {
  tab.texts(css("ul[aria-label='{path}'] .label")).join(", ")
}

// Carries a row with the mouse until it covers another, which makes way, and keeps hold of it.
pub fn hold_above(tab: BrowserTab, id: Str, other: Str) {
  tab.point_at(row(id), 60.0, 14.0)
  tab.pointer_down()
  tab.point_at(row(id), 70.0, 14.0)
  tab.point_at(row(other), 60.0, 14.0)
  wait(400ms)
}

pub fn drag_above(tab: BrowserTab, id: Str, other: Str) {
  hold_above(tab, id, other)
  tab.pointer_up()
  wait(400ms)
}

pub fn headlines(tab: BrowserTab, section: Str) -> List<Text> {
  tab.texts(css("section[aria-label=\"{section}\"] h3"))
}

// Copies the instructions, and returns the requests that they make for one item.
pub fn copied_place(tab: BrowserTab, id: Str) -> Text {
  tab.click("Copy instructions")
  copied = manifest.read(tab.copied() else "")
  item = copied.items.first_where(item => item.id == id) else return "no such item"
  written(item.place)
}

// Renames the item that's picked.
pub fn rename(tab: BrowserTab, label: Str) {
  tab.click("Rename")
  tab.type("New label", label)
  tab.press("enter")
}
