// Adds items to the author's plugin, and renames them.
import ./plugin { Item, Kind, Plugin, Request, owner_of }

// A new item asks for nothing, so it starts in the fallback group.
pub fn new_item(label: Str, kind: Kind, mine: Plugin) -> Item {
  claim every item in mine.items { item.id != result.id }

  id = free_id(label, mine.id, wanted => mine.items.any(item => item.id == wanted))
  Item { id, label, kind, letter: plugin.letters_in(label).first() }
}

// Renames the item at a position in her manifest. `others` has every other plugin, on or off.
pub fn renamed(at: Int, label: Str, mine: Plugin, others: [Plugin]) -> Plugin {
  require 0 <= at < mine.items.size

  // The item has its new label where it stood, and the rest of her items are who they were.
  claim result.id == mine.id and result.items.size == mine.items.size
  claim result.items[at].label == label and result.items[at].kind == mine.items[at].kind
  claim every index, item in mine.items {
    index == at or result.items[index] == Item { ..item, place: result.items[index].place }
  }

  claim if mine.has_own_ids() { result.has_own_ids() }

  // A request names the item afterwards just if it did before, whether it's hers or not.
  claim every index, item in mine.items {
    follows(item.place, result.items[index].place, mine.items[at].id, result.items[at].id)
  }

  claim every one in others {
    every item in one.items {
      every request in item.place {
        (request.anchor == result.items[at].id) == (request.anchor == mine.items[at].id)
      }
    }
  }

  // It keeps its letter if the label has that, and is never left with one that the label lacks.
  claim every letter: Char {
    (result.items[at].letter == letter)
      == (mine.items[at].letter == letter and plugin.letters_in(label).has(letter))
  }

  item = mine.items[at]
  id = id_after_rename(item.id, label, mine, others)
  var items = mine.items.map(one => redirected(one, item.id, id))
  items[at].id = id
  items[at].label = label

  // A manifest can't be read back if an item's letter isn't in its label.
  if item.letter is some(letter) and not plugin.letters_in(label).has(letter) {
    items[at].letter = none
  }

  Plugin { ..mine, items }
}

// Whether the requests are the same and in the same order, but for one item's change of id.
spec fn follows(had: [Request], has: [Request], from: Str, to: Str) -> Bool {
  has.size == had.size and every position, request in had {
    if request.anchor == from {
      has[position] == Request { ..request, anchor: to }
    } else {
      has[position] == request and request.anchor != to
    }
  }
}

pub fn plugins_naming(id: Str, plugins: [Plugin]) -> List<Plugin> {
  plugins.filter(one => one.names(id))
}

// Follows an item from one version of her plugin to the next, if its id is the only one to differ.
pub fn id_now(id: Str, earlier: Plugin, later: Plugin) -> Text {
  (had, has) = (earlier.items.map(item => item.id), later.items.map(item => item.id))
  at = had.find(id) else return id
  is_renamed = had.size == has.size and had[..at] == has[..at] and had[at + 1..] == has[at + 1..]
  if is_renamed { has[at] } else { id }
}

fn id_after_rename(id: Str, label: Str, mine: Plugin, others: [Plugin]) -> Text {
  claim if owner_of(id) == mine.id { owner_of(result) == mine.id }
  claim result == id or not is_in_use(result, mine, others)
  claim result == id or every one in others { not one.names(id) }

  if not plugins_naming(id, others).is_empty() { return id }
  free_id(label, mine.id, wanted => wanted != id and is_in_use(wanted, mine, others))
}

// An id that's only named counts too, since that request would begin to apply, and could move a
// row.
fn is_in_use(id: Str, mine: Plugin, others: [Plugin]) -> Bool {
  mine.items.any(item => item.id == id) or mine.names(id) or others.any(one => one.names(id))
}

fn redirected(item: Item, from: Str, to: Str) -> Item {
  place = item.place.map(request => {
    if request.anchor == from { Request { ..request, anchor: to } } else { request }
  })

  Item { ..item, place }
}

fn free_id(label: Str, plugin_id: Str, is_taken: fn(Str) -> Bool) -> Text {
  stem = "{plugin_id}.{slug(label)}"
  var id = copy stem, number = 1
  while is_taken(id) {
    number += 1
    id = "{stem}-{number}"
  }

  id
}

fn slug(label: Str) -> Text {
  var spaced = ""
  for char in label.lower_ascii().chars {
    spaced.push_char(if char is 'a'..='z' | '0'..='9' { char } else { ' ' })
  }

  if spaced.is_blank() { "item" } else { spaced.words().list().join("-") }
}
