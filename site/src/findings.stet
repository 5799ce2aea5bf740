// Lists what an author should hear about in a set of merged menus.
import ./layout { Layout }
import ./rulings { Ruling }

pub type Finding =
  | refused(Ruling)
  | unplaced(Size)     // The item asks for no menu at all.
  | clash(List<Size>)  // These items are in one menu, and have the same letter.

pub fn find_all(menus: Layout) -> List<Finding> {
  // No request is dropped in silence.
  claim every ruling in menus.rulings { ruling.verdict == :honored or result.has(:refused(ruling)) }
  claim every finding in result {
    if finding is :refused(ruling) { ruling.verdict != :honored and menus.rulings.has(ruling) }
  }

  var found = List<Finding>()
  for index, item in menus.items {
    asks_for_menu = item.place.any(request => request.relation == :inside)
    if menus.homes[index] == :fallback and not asks_for_menu { found.push(:unplaced(index)) }

    // A clash is listed once, under the first item that's in it.
    sharing = sharing_letter(menus, index)
    if sharing.size > 1 and sharing[0] == index { found.push(:clash(sharing)) }
  }

  for ruling in menus.rulings {
    if ruling.verdict != :honored { found.push(:refused(ruling)) }
  }

  found
}

// Returns the items that this one's key would pick, including itself.
fn sharing_letter(menus: Layout, index: Size) -> List<Size> {
  letter = menus.items[index].letter else return []
  var sharing = List<Size>()
  for other, item in menus.items {
    if item.letter == letter and menus.homes[other] == menus.homes[index] { sharing.push(other) }
  }

  sharing
}

// An item may have spare requests for when a plugin is on or off. One that doesn't apply does no
// harm, so long as another does its job. A contradiction is never harmless.
pub fn Finding.is_harmless(self, menus: Layout) -> Bool {
  :refused(refused) = self else return false
  is_for_menu = refused.ask.request.relation == :inside
  refused.verdict is not :contradicted(_) and menus.rulings.any(other => {
    other.ask.asker == refused.ask.asker
      and other.verdict == :honored
      and (other.ask.request.relation == :inside) == is_for_menu
  })
}

// Returns the items whose authors could put it right, beginning with the one that it's about.
pub fn Finding.parties(self) -> List<Size> {
  match self {
    :unplaced(item) => [item]
    :clash(items) => items
    :refused(ruling) => {
      var parties: List<Size> = [ruling.ask.asker]
      if ruling.verdict is :contradicted(chain) {
        for link in chain { parties.push_unique(link.asker) }
      }

      parties
    }
  }
}
