// What's on screen: the editor, her plugin, and the other loaded plugins by whether they're on.
import ./layout { Layout }
import ./plugin { Plugin, owner_of }

pub data Scene { editor: Plugin, on: List<Plugin>, mine: Plugin, off: List<Plugin> = [] }

pub fn Scene.merged(self) -> Layout { layout.merge(@editor, @on + [@mine]) }

pub fn Scene.merged_with(self, mine: Plugin) -> Layout { layout.merge(@editor, @on + [mine]) }

// Merges them as if the plugin that this id belongs to were switched on too.
pub fn Scene.merged_with_owner_of(self, id: Str) -> Layout {
  layout.merge(@editor, @on + @off.filter(one => one.id == owner_of(id)) + [@mine])
}

pub fn Scene.loaded(self) -> List<Plugin> { @on + @off }
