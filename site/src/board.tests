import ./samples
import ./worlds { Wishes, generated }

test "whatever plugins ask, the columns have each of their items once" (wishes: [Wishes; 7]) {
  plugins = generated(wishes)
  menus = layout.merge(samples.editor, plugins)
  drawn = columns_of(menus).flatten().flat_map(home => menus.items_in(home))
  expect drawn.filter(item => not item.is_built_in()).map(item => item.id).sorted()
    == plugins.flat_map(one => one.items).map(item => item.id).sorted()
}
