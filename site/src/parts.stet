// Small views that several panels share.
import unicode
import ./plugin { Item, owner_of }
import ./samples
import ./session

// The samples always have the same colors, and other plugins get whichever are free.
live color_holders =
  with_newcomers(samples.others.map(one => one.id).sorted(), session.by_id.map(one => one.id))

fn with_newcomers(take holders: List<Text>, loaded: [Text]) -> List<Text> {
  for id in loaded {
    if holders.has(id) { continue }
    if holders.find_where(holder => not loaded.has(holder)) is some(free) {
      holders[free] = id
    } else {
      holders.push(id)
    }
  }

  holders
}

// Returns the color of a plugin, given its id or one of its items' ids.
pub fn tint(id: Str) -> HtmlName {
  if session.is_mine(id) { return "tint-mine" }
  index = @color_holders.find_where(holder => holder == owner_of(id)) else return "tint-editor"
  "tint-{index}"
}

pub view Dot(of: Str) {
  <span class="dot {tint(of)}"></span>
}

// An item's label, with its letter underlined where it's a capital, or else where it first appears.
pub view Label(item: Item) {
  chars = item.label.char_list()

  position = chars.find_where(char => item.letter == char)
    else chars.find_where(char => item.letter == unicode.upper_char(char))

  <span class="label" title={item.label}>
    if position is some(at) {
      {item.label.first_chars(at)}
      <u>"{chars[at]}"</u>
      {item.label.trim_prefix(item.label.first_chars(at + 1))}
    } else {
      {item.label}
    }
  </span>
}
