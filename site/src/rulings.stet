// Decides every request. Those for a menu are heard first, and then those for a place in it. Where
// requests contradict each other, the ones that were heard earlier stand.
import ./ordering { Link, Ordering, leads_down }
import ./plugin { Item, Request }
import ./seating
import ./settling

// The editor's own menus are in the bar. Anything else that gets no menu is in the fallback group.
pub type Home = bar | menu(Size) | fallback

pub type Verdict =
  | honored
  | missing                   // No item has the anchor's id.
  | not_a_menu                // It asks to be inside a command or a divider.
  | outranked                 // An earlier request has put the item in another menu.
  | elsewhere                 // The anchor is in a different menu.
  | contradicted(List<Link>)  // It would close a loop with these honored requests.

// `position` is where the request is among its item's.
pub data Ask { asker: Size, position: Size, request: Request }
pub data Ruling { ask: Ask, verdict: Verdict }

pub fn index_of(items: [Item], id: Str) -> Size? {
  claim (result is none) == every item in items { item.id != id }
  claim if result is some(index) { index < items.size and items[index].id == id }

  Size(try items.find_where(item => item.id == id))
}

// Whether an item really made this request, and the menus do as it says.
pub spec fn stands(link: Link, items: [Item], homes: [Home], ranks: [Size]) -> Bool {
  was_asked(link, items) and is_so(link, homes, ranks)
}

pub spec fn is_so(link: Link, homes: [Home], ranks: [Size]) -> Bool {
  (asker, anchor) = (link.asker, link.anchor)
  asker < homes.size and anchor < homes.size and match link.relation {
    :inside => homes[asker] == :menu(anchor)
    :after => homes[asker] == homes[anchor] and ranks[asker] > ranks[anchor]
    :before => homes[asker] == homes[anchor] and ranks[asker] < ranks[anchor]
  }
}

spec fn was_asked(link: Link, items: [Item]) -> Bool {
  link.asker < items.size and link.anchor < items.size and any request in items[link.asker].place {
    request.relation == link.relation and request.anchor == items[link.anchor].id
  }
}

// Requests are heard in the order of their items, and an item's in the order that it lists them.
spec fn is_earlier(asker: Int, position: Int, than: Ask) -> Bool {
  asker < than.asker or (asker == than.asker and position < than.position)
}

// Whether an item made this request before `ask` was heard.
pub spec fn was_asked_before(link: Link, ask: Ask, items: [Item]) -> Bool {
  link.asker < items.size and any position, request in items[link.asker].place {
    is_earlier(link.asker, position, ask)
      and request.relation == link.relation
      and index_of(items, request.anchor) == link.anchor
  }
}

// Whether a request lost only to earlier ones, if it lost to any.
pub spec fn is_fair(ruling: Ruling, items: [Item], homes: [Home]) -> Bool {
  asker = ruling.ask.asker
  match ruling.verdict {
    :outranked => homes.get(asker) is some(:menu(anchor))
      and was_asked_before(Link { asker, relation: :inside, anchor }, ruling.ask, items)
    :contradicted(chain) => every step in chain { was_asked_before(step, ruling.ask, items) }
    else => true
  }
}

// Whether a ruling tells the truth about the finished menus.
pub spec fn is_true(ruling: Ruling, items: [Item], homes: [Home], ranks: [Size]) -> Bool {
  (asker, relation) = (ruling.ask.asker, ruling.ask.request.relation)
  anchor = index_of(items, ruling.ask.request.anchor) else return ruling.verdict == :missing
  link = Link { asker, relation, anchor }
  asker < items.size and match ruling.verdict {
    :honored => stands(link, items, homes, ranks)
    :missing => false
    :not_a_menu => relation == :inside and items[anchor].kind != :menu
    :outranked => relation == :inside and homes[asker] is :menu(other) and other != anchor
    :elsewhere => relation != :inside and homes[asker] != homes[anchor]
    :contradicted(chain) => leads_down(chain, link.lower(), link.upper()) and every step in chain {
      stands(step, items, homes, ranks) and (step.relation == :inside) == (relation == :inside)
    }
  }
}

// Each item is inside a real menu that it asked for and that's less deep, so going up always
// reaches the bar or the fallback group.
pub spec fn is_outline(items: [Item], homes: [Home], depths: [Size]) -> Bool {
  homes.size == items.size and depths.size == items.size and every index, home in homes {
    match home {
      :bar => items[index].is_built_in()
      :menu(menu) => was_asked(Link { asker: index, relation: :inside, anchor: menu }, items)
        and items[menu].kind == :menu
        and depths[menu] < depths[index]
      :fallback => not items[index].is_built_in()
    }
  }
}

pub spec fn are_asked(asks: [Ask], items: [Item]) -> Bool {
  every ask in asks { is_asked(ask, items) }
}

pub spec fn is_asked(ask: Ask, items: [Item]) -> Bool {
  ask.asker < items.size and items[ask.asker].place.get(ask.position) == ask.request
}

pub spec fn are_in_order(asks: [Ask]) -> Bool {
  every j in 0..asks.size {
    every i in 0..j { is_earlier(asks[i].asker, asks[i].position, asks[j]) }
  }
}

pub data Nesting { homes: List<Home>, depths: List<Size>, rulings: List<Ruling> }

// Puts each item in the first menu that it asks for and can have.
pub fn nest(items: [Item], asks: [Ask]) -> Nesting {
  proved require are_asked(asks, items) and every ask in asks { ask.request.relation == :inside }
  proved require are_in_order(asks)
  claim is_outline(items, result.homes, result.depths)
  claim result.rulings.map(ruling => ruling.ask) == asks
  claim every ruling in result.rulings { is_true(ruling, items, result.homes, []) }
  claim every ruling in result.rulings { is_fair(ruling, items, result.homes) }

  var homes = items.map(item => if item.is_built_in() { Home.bar } else { Home.fallback })
  var outline = Ordering(List.filled_by(items.size, index => Size(index)))
  var rulings = List<Ruling>()
  for heard, ask in asks {
    invariant is_outline(items, homes, outline.ranks)
    invariant every index, home in homes {
      if home is :menu(menu) {
        outline.granted.has(Link { asker: index, relation: :inside, anchor: menu })
      }
    }

    invariant every link in outline.granted {
      link.relation == :inside and stands(link, items, homes, [])
    }

    invariant every link in outline.granted {
      every later in heard..asks.size { was_asked_before(link, asks[later], items) }
    }

    invariant every ruling in rulings { is_fair(ruling, items, homes) }
    invariant rulings.map(ruling => ruling.ask) == asks[..heard]
    invariant every ruling in rulings {
      ruling.ask.request.relation == :inside and is_true(ruling, items, homes, [])
    }

    verdict: Verdict = match index_of(items, ask.request.anchor) {
      none => :missing
      some(anchor) if items[anchor].kind != :menu => :not_a_menu
      some(anchor) if homes[ask.asker] == :menu(anchor) => :honored
      some(_) if homes[ask.asker] is :menu(_) => :outranked
      some(anchor) => match outline.hear(Link { asker: ask.asker, relation: :inside, anchor }) {
        some(chain) => :contradicted(chain)
        none => {
          homes[ask.asker] = :menu(anchor)
          :honored
        }
      }
    }

    rulings.push(Ruling { ask, verdict })
  }

  Nesting { homes, depths: outline.ranks, rulings }
}

pub data Arrangement { ranks: List<Size>, rulings: List<Ruling> }

// Moves items from their seats until each request that can be met has been.
pub fn arrange(items: [Item], homes: [Home], asks: [Ask]) -> Arrangement {
  proved require are_asked(asks, items) and every ask in asks { ask.request.relation != :inside }
  proved require are_in_order(asks)
  require homes.size == items.size
  claim result.ranks.size == items.size
  claim result.rulings.map(ruling => ruling.ask) == asks
  claim every ruling in result.rulings { is_true(ruling, items, homes, result.ranks) }
  claim every ruling in result.rulings { is_fair(ruling, items, homes) }

  plan = seating.plan(items, homes)
  var order = Ordering(plan.ranks)
  var rulings = List<Ruling>()
  for heard, ask in asks {
    invariant order.ranks.size == items.size
    invariant every link in order.granted {
      link.relation != :inside
        and was_asked(link, items)
        and homes[link.asker] == homes[link.anchor]
    }

    invariant every link in order.granted {
      every later in heard..asks.size { was_asked_before(link, asks[later], items) }
    }

    invariant every ruling in rulings { is_fair(ruling, items, homes) }
    invariant every ruling in rulings { is_backed(ruling, items, homes, order.granted) }

    verdict: Verdict = match index_of(items, ask.request.anchor) {
      none => :missing
      some(anchor) if homes[anchor] != homes[ask.asker] => :elsewhere
      some(anchor) => {
        link = Link { asker: ask.asker, relation: ask.request.relation, anchor }
        if order.hear(link) is some(chain) { :contradicted(chain) } else { :honored }
      }
    }

    rulings.push(Ruling { ask, verdict })
  }

  order.settle(settling.ranks_nearest(plan, order))
  Arrangement { ranks: order.ranks, rulings }
}

// Ranks change while requests are heard, but what's been granted doesn't, so a ruling rests on
// that.
spec fn is_backed(ruling: Ruling, items: [Item], homes: [Home], granted: [Link]) -> Bool {
  (asker, relation) = (ruling.ask.asker, ruling.ask.request.relation)
  anchor = index_of(items, ruling.ask.request.anchor) else return ruling.verdict == :missing
  asker < items.size and relation != :inside and match ruling.verdict {
    :honored => granted.has(Link { asker, relation, anchor })
    :elsewhere => homes[asker] != homes[anchor]
    :contradicted(chain) => {
      link = Link { asker, relation, anchor }
      leads_down(chain, link.lower(), link.upper()) and every step in chain { granted.has(step) }
    }
    else => false
  }
}
