import ./plugin { Kind, Relation }

const items = [
  Item { id: "editor.file", label: "File", kind: :menu },
  Item { id: "a.menu", label: "A", kind: :menu },
  Item { id: "b.menu", label: "B", kind: :menu },
  Item { id: "b.run", label: "Run" },
]

fn ask(asker: Size, relation: Relation, anchor: Str) -> Ask {
  Ask { asker, request: Request { relation, anchor } }
}

fn asking(asks: [Ask]) -> List<Item> {
  var askers = items.list()
  for one in asks { askers[one.asker].place.push(one.request) }
  askers
}

test "an item goes in the first menu that it can have" {
  asks = ["gone.menu", "b.run", "a.menu", "editor.file", "a.menu"].map(id => ask(3, :inside, id))
  nesting = nest(asking(asks), asks)
  expect nesting.homes == [:bar, :fallback, :fallback, :menu(1)]
  expect nesting.rulings.map(ruling => ruling.verdict)
    == [:missing, :not_a_menu, :honored, :outranked, :honored]
}

test "two menus can't be inside each other" {
  asks = [ask(1, :inside, "b.menu"), ask(2, :inside, "a.menu")]
  nesting = nest(asking(asks), asks)
  expect nesting.homes == [:bar, :menu(2), :fallback, :fallback]
  expect nesting.rulings[1].verdict
    == :contradicted([Link { asker: 1, relation: :inside, anchor: 2 }])
}

test "an item can only be beside one in the same menu" {
  asks = [
    ask(3, :before, "a.menu"),
    ask(3, :after, "editor.file"),
    ask(3, :after, "gone.run"),
    ask(3, :after, "a.menu"),
  ]
  arranged = arrange(asking(asks), [:bar, :fallback, :fallback, :fallback], asks, [0, 1, 2, 3])
  expect arranged.ranks == [0, 3, 1, 2]
  expect arranged.rulings.map(ruling => ruling.verdict) == [
    :honored,
    :elsewhere,
    :missing,
    :contradicted([Link { asker: 3, relation: :before, anchor: 1 }]),
  ]
}
