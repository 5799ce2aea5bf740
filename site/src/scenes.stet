// What's on screen: the editor, her plugin, and the other loaded plugins by whether they're on.
import ./layout { Layout }
import ./plugin { Plugin }

pub data Scene { editor: Plugin, on: List<Plugin>, mine: Plugin, off: List<Plugin> = [] }

pub fn Scene.merged(self) -> Layout { layout.merge(@editor, @on + [@mine]) }

pub fn Scene.merged_with(self, mine: Plugin) -> Layout { layout.merge(@editor, @on + [mine]) }

pub fn Scene.loaded(self) -> List<Plugin> { @on + @off }
