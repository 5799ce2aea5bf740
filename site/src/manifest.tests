const sample = """
  \{
    "id": "tidy",
    "name": "Tidy",
    "items": [
      \{
        "id": "tidy.trim",
        "label": "Trim Spaces",
        "letter": "S",
        "place": [
          "inside editor.edit",
          "after editor.paste"
        ]
      },
      \{
        "id": "tidy.more",
        "label": "More",
        "kind": "menu"
      }
    ]
  }
  """

fn refusal(text: Str) -> Text {
  _ = read(text) catch error { return error.reason }
  "accepted"
}

fn with_items(items: Str) -> Text { `{"id": "a", "name": "A", "items": [` + items + "]}" }

test "a manifest is read, and written back as it was" {
  tidy = read(sample)
  expect tidy.items.map(item => (item.letter, item.kind)) == [(some('S'), :command), (none, :menu)]
  expect tidy.items[0].place[1] == Request { relation: :after, anchor: "editor.paste" }
  expect write(tidy) == sample
}

test "any plugin reads back" (parts: List<(Text, Kind, List<Relation>)>) {
  var items = List<Item>()
  for index, (words, kind, relations) in parts {
    items.push(Item {
      id: "a.item-{index}",
      label: "{words}!",
      letter: plugin.letters_in(words).last(),
      kind,
      place: relations.map(relation => Request { relation, anchor: "b.c" }),
    })
  }

  written = Plugin { id: "a", name: "A \"quoted\" name", items }
  expect read(write(written)) == written
}

test "a small letter is the same key as its capital" {
  expect read(with_items(`{"id": "a.b", "label": "Été", "letter": "é"}`)).items[0].letter == 'É'
}

test "each mistake is named" {
  expect refusal("").starts_with("That isn't a manifest")
  expect refusal(with_items(`{"id": "a.b", "label": "B", "plaec": []}`)).contains("plaec")
  expect refusal(`{"id": "A.b", "name": "A", "items": []}`).starts_with("A plugin's id needs")
  expect refusal(`{"id": "a", "name": " ", "items": []}`) == "The plugin needs a name."
  expect refusal(with_items(`{"id": "editor.save", "label": "B"}`))
    == "The id “editor.save” should look like a.my-command."
  expect refusal(with_items(`{"id": "a.b", "label": "B"}, {"id": "a.b", "label": "C"}`))
    == "Two items have the id a.b."
  expect refusal(with_items(`{"id": "a.b", "label": ""}`)) == "a.b needs a label."
  expect refusal(with_items(`{"id": "a.b", "label": "B", "kind": "knob"}`))
    == "The kind of a.b should be command, menu or divider."
  expect refusal(with_items(`{"id": "a.b", "label": "Bold", "letter": "x"}`))
    == "The letter of a.b should be one letter of “Bold”."
  expect refusal(with_items(`{"id": "a.b", "label": "B", "place": ["near a.c"]}`))
    == "“near a.c” should be inside, after or before, and then an id."
}
