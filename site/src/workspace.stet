// The author's plugin, and the others that she has loaded, in the order that they were loaded.
import json { Json }
import ./layout
import ./manifest
import ./plugin { Plugin, editor_id }
import ./scenes { Scene }

// Each plugin doubles the number of setups, and all of them are tried after every change.
pub const max_others = 8

pub data Unwelcome { reason: Text }

pub type Workspace { pub readonly mine: Plugin, pub readonly others: List<Plugin> }
  // No two plugins share an id, which is what makes their load order irrelevant.
  claim every i, one in @others {
    one.id != @mine.id and every j, other in @others { i == j or one.id != other.id }
  }
  // Nor is one the editor's, and each keeps to its own ids, which is why no two items share one.
  claim is_welcome(@mine) and every one in @others { is_welcome(one) }

spec fn is_welcome(one: Plugin) -> Bool { one.id != editor_id and one.has_own_ids() }

pub fn Workspace.new(mine: Plugin, others: [Plugin]) -> Workspace {
  claim succeeds
    == (others.size <= max_others
      and (others + [mine]).all_distinct(one => one.id)
      and is_welcome(mine)
      and every one in others { is_welcome(one) })
  claim if succeeds { result.mine == mine and result.others == others }

  if others.size > max_others {
    fail Unwelcome { reason: "Up to {max_others} other plugins can be tried. Remove one first." }
  }

  if mine.id == editor_id or others.any(one => one.id == editor_id) {
    fail Unwelcome { reason: "The id “{editor_id}” belongs to the editor." }
  }

  if not mine.has_own_ids() or others.any(one => not one.has_own_ids()) {
    fail Unwelcome { reason: "Each item needs an id of its own, which begins with its plugin's." }
  }

  for index, one in others {
    if one.id == mine.id or others[..index].any(earlier => earlier.id == one.id) {
      fail Unwelcome { reason: "A plugin with the id “{one.id}” is already loaded." }
    }
  }

  Workspace { mine, others }
}

// `off` has the ids of the plugins that are switched off.
pub fn Workspace.scene(self, editor: Plugin, off: [Text]) -> Scene {
  Scene {
    editor,
    on: @others.filter(one => not off.has(one.id)),
    mine: @mine,
    off: @others.filter(one => off.has(one.id)),
  }
}

// Whatever is loaded and switched on, an id picks out one item of the menus.
pub proof fn ids_differ(work: Workspace, editor: Plugin, off: [Text]) {
  require editor.id == editor_id and editor.has_own_ids()
  claim work.scene(editor, off).merged().items.all_distinct(item => item.id)

  on = work.others.filter(one => not off.has(one.id))
  layout.own_ids_differ(editor, on + [work.mine])
}

// A manifest takes the place of the author's plugin or of another, or else is added to the others.
pub type Slot = mine | other(id: Text) | added

pub fn Workspace.plugin_in(self, slot: Slot) -> Plugin? {
  if slot == :mine { @mine } else { @others.first_where(one => slot == :other(one.id)) }
}

pub fn Workspace.loading(self, incoming: Plugin, slot: Slot) -> Workspace {
  // It's loaded where she asked, and no plugin is lost but the one that it replaces.
  claim if succeeds {
    result.mine == if slot == :mine { incoming } else { @mine }
  }

  claim if succeeds and slot != :mine { result.others.has(incoming) }
  claim if succeeds {
    every one in @others { slot == :other(one.id) or result.others.has(one) }
  }

  if slot == :mine { return Workspace(incoming, @others) }
  var others = copy @others
  if others.find_where(one => slot == :other(one.id)) is some(index) {
    others[index] = incoming
  } else {
    others.push(incoming)
  }

  Workspace(@mine, others)
}

// Plugins are saved as manifests, so what's restored is checked just as a pasted one is.
pub data Saved is Json { mine: Text, others: List<Text> }

pub fn Workspace.saved(self) -> Saved {
  Saved { mine: manifest.write(@mine), others: @others.map(manifest.write) }
}

pub fn Saved.restored(self) -> Workspace? {
  some(Workspace(manifest.read(@mine), @others.map(manifest.read))) catch _ { none }
}

pub fn read_saved(text: Str) -> Saved? {
  saved = try json.try_decode<Saved>(text)
  if saved.restored() is none { none } else { saved }
}
