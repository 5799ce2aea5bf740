// Small editors and plugins for tests, written by hand or generated.
import ./layout { Layout }
import ./plugin { Item, Kind, Plugin, Relation, Request }
import ./rulings { Home }

// Reads requests such as "inside editor.file, after editor.save".
pub fn place(text: Str) -> List<Request> {
  text.split_text(", ").filter_map(written => {
    (word, anchor) = written.cut(' ')
    Request { relation: try Relation.from_name(word), anchor: try anchor }
  })
}

pub fn command(id: Str, requests: Str = "", letter: Char? = none) -> Item {
  Item { id, label: id.cut('.').1 else id, letter, place: place(requests) }
}

pub fn menu(id: Str, requests: Str = "") -> Item { Item { ..command(id, requests), kind: :menu } }

pub fn plugin_of(items: [Item]) -> Plugin {
  id = plugin.owner_of(items[0].id)
  Plugin { id, name: id.upper_ascii(), items }
}

pub fn editor() -> Plugin {
  plugin_of([
    menu("editor.file"),
    menu("editor.tools", "after editor.file"),
    command("editor.open", "inside editor.file", letter: 'O'),
    command("editor.save", "inside editor.file, after editor.open", letter: 'S'),
    command("editor.quit", "inside editor.file, after editor.save", letter: 'Q'),
  ])
}

// Gives each item to the plugin that its id names.
pub fn plugins_of(items: [Item]) -> List<Plugin> {
  items.group_by(item => Text(plugin.owner_of(item.id))).values().map(own => plugin_of(own))
}

pub fn merged(items: [Item]) -> Layout { layout.merge(editor(), plugins_of(items)) }

pub fn home(menus: Layout, id: Str) -> Home { :menu(menus.find(id) else panic("no such menu")) }

// With so few ids, generated requests often meet and contradict each other.
const added_ids: List<Text> = ["a.menu", "b.menu", "a.one", "a.two", "b.one", "c.one", "c.two"]

const menu_ids: List<Text> = [
  "editor.file", "editor.file", "editor.file", "a.menu", "b.menu", "editor.save", "gone.menu",
]

const anchor_ids = added_ids + ["editor.open", "editor.save", "editor.quit", "gone.one"]

pub data Wishes { menus: List<u8>, neighbors: List<(Bool, u8)> }

pub fn generated(wishes: [Wishes; 7]) -> List<Plugin> {
  plugins_of(List.filled_by(7, index => {
    inside = wishes[index].menus.first_items(3).map(pick => {
      Request { relation: :inside, anchor: menu_ids[pick % menu_ids.size] }
    })

    beside = wishes[index].neighbors.first_items(3).map(((is_after, pick)) => {
      relation: Relation = if is_after { :after } else { :before }
      Request { relation, anchor: anchor_ids[pick % anchor_ids.size] }
    })

    kind: Kind = if added_ids[index].ends_with(".menu") { :menu } else { :command }
    Item { ..command(added_ids[index]), kind, place: inside + beside }
  }))
}
