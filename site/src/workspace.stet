// The author's plugin, and the others that she has loaded, in the order that they were loaded.
import json { Json }
import ./manifest
import ./plugin { Plugin, editor_id }

// Each plugin doubles the number of setups, and all of them are tried after every change.
pub const max_others = 8

pub data Unwelcome { reason: Text }

pub type Workspace { pub readonly mine: Plugin, pub readonly others: List<Plugin> }
  // No two plugins share an id, which is what makes their load order irrelevant.
  claim every i, one in @others {
    one.id != @mine.id and every j, other in @others { i == j or one.id != other.id }
  }

pub fn Workspace.new(mine: Plugin, others: [Plugin]) -> Workspace {
  if others.size > max_others {
    fail Unwelcome { reason: "Up to {max_others} other plugins can be tried. Remove one first." }
  }

  if mine.id == editor_id or others.any(one => one.id == editor_id) {
    fail Unwelcome { reason: "The id “{editor_id}” belongs to the editor." }
  }

  for index, one in others {
    if one.id == mine.id or others[..index].any(earlier => earlier.id == one.id) {
      fail Unwelcome { reason: "A plugin with the id “{one.id}” is already loaded." }
    }
  }

  Workspace { mine, others }
}

// A manifest takes the place of the author's plugin or of another, or else is added to the others.
pub type Slot = mine | other(id: Text) | added

pub fn Workspace.loading(self, incoming: Plugin, slot: Slot) -> Workspace {
  if slot == :mine { return Workspace(incoming, @others) }
  var others = copy @others
  if others.find_where(one => slot == :other(one.id)) is some(index) {
    others[index] = incoming
  } else {
    others.push(incoming)
  }

  Workspace(@mine, others)
}

// Plugins are saved as manifests, so what's restored is checked just as a pasted one is.
pub data Saved is Json { mine: Text, others: List<Text> }

pub fn Workspace.saved(self) -> Saved {
  Saved { mine: manifest.write(@mine), others: @others.map(manifest.write) }
}

pub fn Saved.restored(self) -> Workspace? {
  some(Workspace(manifest.read(@mine), @others.map(manifest.read))) catch _ { none }
}

pub fn read_saved(text: Str) -> Saved? {
  saved = try json.try_decode<Saved>(text)
  if saved.restored() is none { none } else { saved }
}
