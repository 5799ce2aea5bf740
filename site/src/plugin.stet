// What a plugin adds to the menus, and where it asks for each thing to go. The editor describes its
// own menus in the same way.
import unicode

pub const editor_id = "editor"

pub type Relation = inside | after | before

// The anchor is an item's id, such as "editor.save". No item has to have that id.
pub data Request { relation: Relation, anchor: Text }

pub type Kind = command | menu | divider

pub data Item {
  id: Text,
  label: Text,
  // The key that picks the item while its menu is open, as a capital.
  letter: Char? = none,
  kind: Kind = :command,
  place: List<Request> = [],
}

pub data Plugin { id: Text, name: Text, items: List<Item> }

pub fn Request.text(self) -> Text { "{@relation.name} {@anchor}" }

pub fn Request.is_for_menu(self) -> Bool { @relation == :inside }

// Every id begins with its plugin's, so even a missing anchor says who should have supplied it.
pub fn owner_of(id: Str) -> Str { id.cut('.').0 }

// Requests and rows go by id, so each item needs one that no other item of any plugin could have.
pub fn Plugin.has_own_ids(self) -> Bool {
  claim result
    == (@items.all_distinct(item => item.id) and every item in @items { owner_of(item.id) == @id })

  var seen = Set<Text>()
  for at, item in @items {
    invariant every id: Text {
      seen.has(id) == any earlier in @items[..at] { earlier.id == id }
    }

    invariant @items[..at].all_distinct(one => one.id)

    if owner_of(item.id) != @id or seen.has(item.id) { return false }
    seen.add(item.id)
  }

  true
}

pub fn Plugin.find(self, id: Str) -> edit Item? { @items.first_where(item => item.id == id) }

// This is for an id that's known to be the plugin's.
pub fn Plugin.item(self, id: Str) -> edit Item { @find(id) else panic("it's one of its items") }

pub fn Plugin.names(self, id: Str) -> Bool {
  @items.any(item => item.place.any(request => request.anchor == id))
}

// Its `inside` requests, and then its `after` and `before` requests.
pub fn Item.for_menus(self) -> List<Request> { @place.filter(request => request.is_for_menu()) }

pub fn Item.for_places(self) -> List<Request> {
  @place.filter(request => not request.is_for_menu())
}

pub fn Item.is_built_in(self) -> Bool { owner_of(@id) == editor_id }

// No key picks a divider, even if its manifest gives it a letter.
pub fn Item.hotkey(self) -> Char? {
  if @kind == :divider { none } else { @letter }
}

// Returns the keys that could pick an item with this label, as capitals, in the label's order.
pub fn letters_in(label: Str) -> List<Char> {
  var letters = List<Char>()
  for char in label.chars {
    if unicode.is_letter(char) or char.is_digit() { letters.push_unique(unicode.upper_char(char)) }
  }

  letters
}
