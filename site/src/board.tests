import test_tabs { css }
import ./generators { Wishes, generated, tangle }
import ./layout
import ./samples
import ./scenes { Scene }
import ./steps { open_page, store_work }

test "whatever plugins ask, the columns have each of their items once" (wishes: [Wishes; 7]) {
  plugins = generated(wishes)
  menus = layout.merge(samples.editor, plugins)
  drawn = columns.of(menus).flatten().flat_map(home => menus.items_in(home))
  expect drawn.filter(item => not item.is_built_in()).map(item => item.id).sorted()
    == plugins.flat_map(one => one.items).map(item => item.id).sorted()
}

test "the page draws each item of a tangle once, in its place" with test_tabs {
  set_time_limit(120s)
  scene = Scene { ..tangle(u64(each(0..24))), editor: samples.editor }
  tab = open_page()
  store_work(tab, scene.mine, scene.on)

  // The editor's menus in the bar are drawn as headings, and everything else as rows.
  added = (scene.on + [scene.mine]).flat_map(one => one.items)
  labels =
    (samples.editor.items + added).filter(item => item.kind != :divider).map(one => one.label)
  expect tab.texts(css(".in-bar .label, .item .label")).sorted() == labels.sorted()

  menus = scene.merged()
  for home in menus.homes.filter(home => home != :bar) {
    rows = menus.items_in(home).filter(item => item.kind != :divider)
    expect steps.menu(tab, path_of(home, menus)) == rows.map(item => item.label).join(", ")
  }
}
