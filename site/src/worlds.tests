// Editors, plugins and scenes that tests write by hand.
import ./layout { Layout }
import ./plugin { Item, Plugin, Relation, Request }
import ./rulings { Home }
import ./samples
import ./scenes { Scene }
import ./survey { Survey }
import ./workspace { Workspace }

// Reads requests such as "inside editor.file, after editor.save".
pub fn place(text: Str) -> List<Request> {
  text.split_text(", ").filter_map(request => {
    (word, anchor) = request.cut(' ')
    Request { relation: try Relation.from_name(word), anchor: try anchor }
  })
}

// Writes requests as `place` reads them.
pub fn written(requests: [Request]) -> Text { requests.map(request => request.text()).join(", ") }

pub fn asked_by(id: Str, scene: Scene) -> Text { written(scene.mine.item(id).place) }

pub fn command(id: Str, requests: Str = "", letter: Char? = none) -> Item {
  Item { id, label: id.cut('.').1 else id, letter, place: place(requests) }
}

pub fn menu(id: Str, requests: Str = "") -> Item { Item { ..command(id, requests), kind: :menu } }

pub fn plugin_of(items: [Item]) -> Plugin {
  id = plugin.owner_of(items[0].id)
  Plugin { id, name: id.upper_ascii(), items }
}

pub fn editor() -> Plugin {
  plugin_of([
    menu("editor.file"),
    menu("editor.tools", "after editor.file"),
    command("editor.open", "inside editor.file", letter: 'O'),
    command("editor.save", "inside editor.file, after editor.open", letter: 'S'),
    command("editor.quit", "inside editor.file, after editor.save", letter: 'Q'),
  ])
}

// Gives each item to the plugin that its id names.
pub fn plugins_of(items: [Item]) -> List<Plugin> {
  items.group_by(item => Text(plugin.owner_of(item.id))).values().map(own => plugin_of(own))
}

pub fn merged(items: [Item]) -> Layout { layout.merge(editor(), plugins_of(items)) }

pub fn home(menus: Layout, id: Str) -> Home { :menu(menus.find(id) else panic("no such menu")) }

// The author's plugin is "me".
pub fn scene_of(items: [Item]) -> Scene {
  plugins = plugins_of(items)
  mine = plugins.first_where(one => one.id == "me") else panic("she has no items")
  Scene { editor: editor(), on: plugins.filter(one => one.id != "me"), mine }
}

// Gives her these items, with the six sample plugins on.
pub fn beside_samples(items: [Item]) -> Scene {
  Scene { editor: samples.editor, on: samples.others, mine: plugin_of(items) }
}

// What the page starts with.
pub fn sample_scene() -> Scene { samples.start.scene(samples.editor, []) }

// Fills Tools with the commands p0.c0, p0.c1 and so on. Each is after Terminal, or in a chain,
// after its plugin's previous one.
pub fn large_plugins(count: Size, commands: Size, is_chained: Bool = false) -> List<Plugin> {
  List.filled_by(count, owner => plugin_of(List.filled_by(commands, number => {
    anchor = if is_chained and number > 0 { "p{owner}.c{number - 1}" } else { "editor.terminal" }
    command("p{owner}.c{number}", "inside editor.tools, after {anchor}")
  })))
}

// The setups go by the plugins' ids, as the grid's do.
pub fn survey_of(scene: Scene) -> Survey {
  var survey = Survey(scene.editor, scene.loaded().sorted_by(one => one.id), scene.mine)
  while survey.try_next() is not none {}

  survey
}

pub fn is_green(scene: Scene) -> Bool { survey_of(scene).tally.counts.all(count => count == 0) }

// The same plugins are loaded, but those with these ids are switched off too.
pub fn switched_off(ids: [Text], scene: Scene) -> Scene {
  Workspace(scene.mine, scene.loaded()).scene(scene.editor, ids + scene.off.map(one => one.id))
}
