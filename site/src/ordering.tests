fn in_order(ordering: Ordering) -> List<Int> {
  List.filled_by(ordering.ranks.size, item => item).sorted_by(item => ordering.ranks[item])
}

fn ask(asker: Size, relation: Relation, anchor: Size) -> Link { Link { asker, relation, anchor } }

test "new ranks are taken only if they keep every granted request" {
  var ordering = Ordering([0, 1, 2])
  expect ordering.hear(ask(0, :after, 1)) is none
  ordering.settle([2, 1, 0])
  expect in_order(ordering) == [2, 1, 0]
  ordering.settle([0, 1, 2])
  expect in_order(ordering) == [2, 1, 0]
}

test "an item carries along those that have to stay beyond it" {
  var ordering = Ordering([0, 1, 2, 3, 4])
  expect ordering.hear(ask(2, :after, 0)) is none
  expect ordering.hear(ask(0, :after, 3)) is none
  expect in_order(ordering) == [1, 3, 0, 2, 4]
  expect ordering.hear(ask(0, :before, 1)) is none
  expect in_order(ordering) == [3, 0, 1, 2, 4]
}

test "a loop is refused, with the rest of the loop and nothing else" {
  var ordering = Ordering([0, 1, 2, 3])
  for link in [ask(3, :after, 0), ask(1, :before, 2), ask(1, :after, 0)] {
    expect ordering.hear(link) is none
  }

  expect ordering.hear(ask(2, :before, 0)) == some([ask(1, :after, 0), ask(1, :before, 2)])
  expect ordering.hear(ask(1, :after, 1)) == some([])
}

test "of two loops, the shorter is returned" {
  var ordering = Ordering([0, 1, 2])
  for link in [ask(1, :after, 0), ask(2, :after, 1), ask(2, :after, 0)] {
    expect ordering.hear(link) is none
  }

  expect ordering.hear(ask(0, :after, 2)) == some([ask(2, :after, 0)])
}
