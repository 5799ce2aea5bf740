import ./generators { crowd }

// If they didn't, `Ordering.settle` would pass them over without a word.
test "the ranks keep every granted request, whatever order those were heard in" (seed: u64) {
  menus = crowd(seed).merged()
  links = menus.rulings.filter_map(ruling => {
    request = ruling.ask.request
    if ruling.verdict != :honored or request.relation == :inside { return none }
    anchor = try menus.find(request.anchor)
    Link { asker: ruling.ask.asker, relation: request.relation, anchor }
  })

  plan = seating.plan(menus.items, menus.homes)
  [ranks, again] = [links, links.reversed()].map(heard => {
    var order = Ordering(plan.ranks)
    for link in heard { expect order.hear(link) is none }
    ranks_nearest(plan, order)
  }) else panic("there are two")

  expect links.all(link => ranks[link.upper()] < ranks[link.lower()])
  expect ranks == again and Set.of(ranks).size == menus.items.size
}
