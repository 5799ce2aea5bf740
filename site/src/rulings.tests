import ./worlds

const items = [
  Item { id: "editor.file", label: "File", kind: :menu },
  Item { id: "a.menu", label: "A", kind: :menu },
  Item { id: "b.menu", label: "B", kind: :menu },
  Item { id: "b.run", label: "Run" },
]

// Returns one item's requests, which are written as in "inside a.menu, after b.run".
fn asks_by(asker: Size, written: Str) -> List<Ask> {
  requests = worlds.place(written)
  List.filled_by(requests.size, position => Ask { asker, position, request: requests[position] })
}

fn asking(asks: [Ask]) -> List<Item> {
  var askers = items.list()
  for one in asks { askers[one.asker].place.push(one.request) }
  askers
}

test "an item goes in the first menu that it can have" {
  asks =
    asks_by(3, "inside gone.menu, inside b.run, inside a.menu, inside editor.file, inside a.menu")
  nesting = nest(asking(asks), asks)
  expect nesting.homes == [:bar, :fallback, :fallback, :menu(1)]
  expect nesting.rulings.map(ruling => ruling.verdict)
    == [:missing, :not_a_menu, :honored, :outranked, :honored]
}

test "two menus can't be inside each other" {
  asks = asks_by(1, "inside b.menu") + asks_by(2, "inside a.menu")
  nesting = nest(asking(asks), asks)
  expect nesting.homes == [:bar, :menu(2), :fallback, :fallback]
  expect nesting.rulings[1].verdict
    == :contradicted([Link { asker: 1, relation: :inside, anchor: 2 }])
}

test "an item can only be beside one in the same menu" {
  asks = asks_by(3, "before a.menu, after editor.file, after gone.run, after a.menu")
  arranged = arrange(asking(asks), [:bar, :fallback, :fallback, :fallback], asks)
  expect arranged.ranks == [0, 2, 3, 1]
  expect arranged.rulings.map(ruling => ruling.verdict) == [
    :honored,
    :elsewhere,
    :missing,
    :contradicted([Link { asker: 3, relation: :before, anchor: 1 }]),
  ]
}
