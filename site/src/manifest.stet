// Reads and writes a plugin's manifest, which is the text that its author copies.
import json { Json }
import unicode
import ./plugin { Item, Kind, Plugin, Relation, Request, owner_of }

pub data Unreadable { reason: Text }

data WrittenItem is Json {
  id: Text,
  label: Text,
  letter: Text = "",
  kind: Text = "command",
  place: List<Text> = [],
}

data WrittenPlugin is Json { id: Text, name: Text, items: List<WrittenItem> }

pub fn read(text: Str) -> Plugin {
  claim if succeeds { result.has_own_ids() }

  written = json.decode_strict<WrittenPlugin>(text) catch error {
    fail Unreadable { reason: "That isn't a manifest: {error}" }
  }

  if not is_word(written.id) {
    fail Unreadable { reason: "A plugin's id needs small letters, digits and dashes only." }
  }

  if written.name.is_blank() { fail Unreadable { reason: "The plugin needs a name." } }

  var items = List<Item>()
  for item in written.items {
    invariant items.all_distinct(one => one.id)
      and every one in items { owner_of(one.id) == written.id }

    if items.any(earlier => earlier.id == item.id) {
      fail Unreadable { reason: "Two items have the id {item.id}." }
    }

    items.push(read_item(item, written.id))
  }

  Plugin { id: written.id, name: written.name, items }
}

fn read_item(item: WrittenItem, plugin_id: Str) -> Item {
  proved require is_word(plugin_id)
  claim if succeeds { result.id == item.id and owner_of(result.id) == plugin_id }

  if not is_word(item.id.strip_prefix("{plugin_id}.") else "") {
    fail Unreadable { reason: "The id “{item.id}” should look like {plugin_id}.my-command." }
  }

  if item.label.is_blank() { fail Unreadable { reason: "{item.id} needs a label." } }
  kind = Kind.from_name(item.kind)
    else fail Unreadable { reason: "The kind of {item.id} should be command, menu or divider." }

  Item {
    id: item.id,
    label: item.label,
    letter: read_letter(item),
    kind,
    place: item.place.map(read_request),
  }
}

fn read_letter(item: WrittenItem) -> Char? {
  if item.letter.is_empty() { return none }
  if item.letter.char_list() is [typed] {
    letter = unicode.upper_char(typed)
    if plugin.letters_in(item.label).has(letter) { return letter }
  }

  fail Unreadable { reason: "The letter of {item.id} should be one letter of “{item.label}”." }
}

fn read_request(text: Str) -> Request {
  if text.words().list() is [word, anchor] and Relation.from_name(word) is some(relation) {
    return Request { relation, anchor }
  }

  fail Unreadable { reason: "“{text}” should be inside, after or before, and then an id." }
}

fn is_word(text: Str) -> Bool {
  not text.is_empty() and text.bytes.all(byte => byte is 'a'..='z' | '0'..='9' | '-')
}

pub fn write(written: Plugin) -> Text {
  items = written.items.map(item => "\n    \{\n      {fields_of(item).join(",\n      ")}\n    }")
  """
    \{
      "id": {json.quote(written.id)},
      "name": {json.quote(written.name)},
      "items": [{items.join(",")}
      ]
    }
    """
}

fn fields_of(item: Item) -> List<Text> {
  var fields: List<Text> = [field("id", item.id), field("label", item.label)]
  if item.letter is some(letter) { fields.push(field("letter", "{letter}")) }
  if item.kind != :command { fields.push(field("kind", item.kind.name)) }
  if not item.place.is_empty() {
    requests = item.place.map(request => "\n        {json.quote(request.text())}")
    fields.push("\"place\": [{requests.join(",")}\n      ]")
  }

  fields
}

fn field(name: Str, value: Str) -> Text { "{json.quote(name)}: {json.quote(value)}" }
