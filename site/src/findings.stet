// Lists what an author should hear about in a set of merged menus.
import ./catalog
import ./layout { Layout }
import ./plugin { Item, Plugin }
import ./rulings { Ask, Ruling }

pub type Finding =
  | refused(Ruling)
  | unplaced(Size)     // The item asks for no menu at all.
  | clash(List<Size>)  // These items are in one menu, and have the same letter.

pub fn find_all(menus: Layout) -> List<Finding> {
  // No request is dropped in silence.
  claim every ruling in menus.rulings { ruling.verdict == :honored or result.has(:refused(ruling)) }
  claim every finding in result {
    if finding is :refused(ruling) { ruling.verdict != :honored and menus.rulings.has(ruling) }
  }

  // Any two items that one key would pick are in a clash, and each clash is of such items.
  claim every one in 0..menus.items.size {
    every other in 0..one {
      if share_a_key(one, other, menus) { are_in_a_clash(one, other, result) }
    }
  }

  claim every finding in result {
    if finding is :clash(items) { is_clash(items, menus) }
  }

  // A plugin's item is listed as unplaced just when it asks for no menu.
  claim every index: Size {
    result.has(:unplaced(index)) == (index < menus.items.size and is_unplaced(menus.items[index]))
  }

  var found = List<Finding>()
  for index, item in menus.items {
    invariant every first in 0..index {
      every one in 0..menus.items.size {
        every other in 0..one {
          if share_a_key(first, one, menus) and share_a_key(first, other, menus) {
            are_in_a_clash(one, other, found)
          }
        }
      }
    }

    asks_for_menu = item.place.any(request => request.relation == :inside)
    if menus.homes[index] == :fallback and not asks_for_menu { found.push(:unplaced(index)) }

    // A clash is listed once, under the first item that's in it.
    sharing = sharing_letter(menus, index)
    if sharing.size > 1 and sharing[0] == index { found.push(:clash(sharing)) }
  }

  for ruling in menus.rulings {
    invariant every one in 0..menus.items.size {
      every other in 0..one {
        if share_a_key(one, other, menus) { are_in_a_clash(one, other, found) }
      }
    }

    if ruling.verdict != :honored { found.push(:refused(ruling)) }
  }

  found
}

spec fn share_a_key(one: Int, other: Int, menus: Layout) -> Bool {
  0 <= one < menus.items.size
    and 0 <= other < menus.items.size
    and menus.items[one].kind != :divider
    and menus.items[other].kind != :divider
    and menus.items[one].letter is not none
    and menus.items[one].letter == menus.items[other].letter
    and menus.homes[one] == menus.homes[other]
}

spec fn are_in_a_clash(one: Int, other: Int, found: [Finding]) -> Bool {
  any finding in found {
    finding is :clash(items)
      and (any item in items { item == one })
      and any item in items { item == other }
  }
}

spec fn is_clash(items: [Size], menus: Layout) -> Bool {
  items.size > 1
    and items.all_distinct(item => item)
    and every item in items { share_a_key(item, items[0], menus) }
}

spec fn is_unplaced(item: Item) -> Bool {
  not item.is_built_in() and every request in item.place { request.relation != :inside }
}

// Returns the items that this one's key would pick, including itself.
fn sharing_letter(menus: Layout, index: Size) -> List<Size> {
  claim every other: Size { result.has(other) == share_a_key(index, other, menus) }
  claim every j in 0..result.size {
    every i in 0..j { result[i] < result[j] }
  }

  letter = menus.items[index].hotkey() else return []
  var sharing = List<Size>()
  for other, item in menus.items {
    invariant every one: Size {
      sharing.has(one) == (one < other and share_a_key(index, one, menus))
    }

    if item.hotkey() == letter and menus.homes[other] == menus.homes[index] { sharing.push(other) }
  }

  sharing
}

// An item may have spare requests for when a plugin is on or off. One that doesn't apply does no
// harm, so long as another does its job, or it's meant for a menu that the item hasn't needed. A
// contradiction is never harmless, and nor is a mistaken anchor. `known` has the editor and every
// plugin, on or off.
pub fn Finding.is_harmless(self, menus: Layout, known: [Plugin]) -> Bool {
  claim if self is :refused(ruling) and catalog.can_never_work(ruling.ask.request, known) {
    not result
  }

  :refused(refused) = self else return false
  if refused.verdict is :contradicted(_) or catalog.is_mistaken(refused.ask.request, known) {
    return false
  }

  is_done_by_another(refused.ask, menus) or is_for_later_menu(refused.ask, menus, known)
}

fn is_done_by_another(ask: Ask, menus: Layout) -> Bool {
  menus.rulings.any(other => {
    other.ask.asker == ask.asker
      and other.verdict == :honored
      and (other.ask.request.relation == :inside) == (ask.request.relation == :inside)
  })
}

// Whether it names a row of a menu that the item asks for only after the one that it has.
fn is_for_later_menu(ask: Ask, menus: Layout, known: [Plugin]) -> Bool {
  if ask.request.relation == :inside { return false }
  :menu(home) = menus.homes[ask.asker] else return false
  item = menus.items[ask.asker]
  var earlier = List<Text>()
  for request in item.place {
    if request.relation != :inside or earlier.has(request.anchor) { continue }
    is_later = earlier.has(menus.items[home].id)
    if is_later and catalog.can_be_in(request.anchor, ask.request.anchor, item.id, known) {
      return true
    }

    earlier.push(request.anchor)
  }

  false
}

spec fn Finding.has_party(self, party: Size) -> Bool {
  match self {
    :unplaced(item) => party == item
    :clash(items) => items.has(party)
    :refused(ruling) => party == ruling.ask.asker
      or (ruling.verdict is :contradicted(chain) and any link in chain { link.asker == party })
  }
}

// Returns the items whose authors could put it right, beginning with the one that it's about.
pub fn Finding.parties(self) -> List<Size> {
  claim every party: Size { result.has(party) == @has_party(party) }
  claim if self is :refused(ruling) { result.first() == ruling.ask.asker }

  match self {
    :unplaced(item) => [item]
    :clash(items) => items
    :refused(ruling) => {
      var parties: List<Size> = [ruling.ask.asker]
      if ruling.verdict is :contradicted(chain) {
        for link in chain { parties.push_unique(link.asker) }
      }

      parties
    }
  }
}
