// Works out what the author is shown against a refused request.
import ./layout { Layout }
import ./ordering { Link, leads_down }
import ./rulings { Ruling }

pub type Obstacle =
  | request(Link)
  | no_menu(Size)  // The item is in the bar or the fallback group, where no request put it.

pub fn against(ruling: Ruling, menus: Layout) -> List<Obstacle> {
  claim if menus.rulings.has(ruling) { are_against(result, ruling, menus) }
  claim if menus.rulings.has(ruling) {
    every obstacle in result { names_items(obstacle, menus) }
  }

  asker = ruling.ask.asker
  anchor = menus.find(ruling.ask.request.anchor) else return []
  match ruling.verdict {
    :outranked => [why_there(asker, menus)]
    :elsewhere => [why_there(asker, menus), why_there(anchor, menus)]
    :contradicted(chain) => as_obstacles(shortened(chain, menus))
    :honored | :missing | :not_a_menu => []
  }
}

// Whether the obstacles are true of the menus, and are enough to rule the request out.
pub spec fn are_against(obstacles: [Obstacle], ruling: Ruling, menus: Layout) -> Bool {
  (asker, relation) = (ruling.ask.asker, ruling.ask.request.relation)
  anchor = menus.find(ruling.ask.request.anchor) else return obstacles.is_empty()
  refused = Link { asker, relation, anchor }
  match ruling.verdict {
    :outranked => obstacles is [chosen]
      and gives_home(chosen, asker, menus)
      and menus.homes[asker] != :menu(anchor)
    :elsewhere => obstacles is [first, second]
      and gives_home(first, asker, menus)
      and gives_home(second, anchor, menus)
      and menus.homes[asker] != menus.homes[anchor]
    :contradicted(chain) => {
      links = obstacles.filter_map(one => link_of(one))
      links.size == obstacles.size
        and leads_down(links, refused.lower(), refused.upper())
        and sums_up(links, chain, menus)
    }
    :honored | :missing | :not_a_menu => obstacles.is_empty()
  }
}

spec fn names_items(obstacle: Obstacle, menus: Layout) -> Bool {
  match obstacle {
    :request(link) => link.asker < menus.items.size and link.anchor < menus.items.size
    :no_menu(item) => item < menus.items.size
  }
}

spec fn link_of(obstacle: Obstacle) -> Link? {
  if obstacle is :request(link) { link } else { none }
}

spec fn gives_home(obstacle: Obstacle, item: Size, menus: Layout) -> Bool {
  match obstacle {
    :request(link) => link.asker == item and link.relation == :inside and menus.has_granted(link)
    :no_menu(other) =>
      other == item and item < menus.items.size and menus.homes[item] is not :menu(_)
  }
}

// Whether `short` is true of the menus, has just the chain's requests by plugins, and puts no words
// in the editor's mouth.
spec fn sums_up(short: [Link], chain: [Link], menus: Layout) -> Bool {
  short.filter(link => not is_editors(link, menus))
      == chain.filter(link => not is_editors(link, menus))
    and every link in short {
      menus.meets(link) and (chain.has(link) or is_editors_run(link, chain, menus))
    }
}

// Whether a stretch of the chain, all of it the editor's own requests, puts one item after another.
spec fn is_editors_run(link: Link, chain: [Link], menus: Layout) -> Bool {
  link.relation == :after and any from in 0..chain.size {
    any to in from..chain.size { is_run(link, from, to, chain, menus) }
  }
}

spec fn is_run(link: Link, from: Int, to: Int, chain: [Link], menus: Layout) -> Bool {
  0 <= from <= to < chain.size
    and chain[from].anchor == link.anchor
    and chain[to].asker == link.asker
    and every i in from..to + 1 { is_editors(chain[i], menus) and chain[i].relation == :after }
}

fn is_editors(link: Link, menus: Layout) -> Bool {
  menus.items.get(link.asker) is some(item) and item.is_built_in()
}

fn as_obstacles(links: [Link]) -> List<Obstacle> {
  claim result.size == links.size and result.filter_map(one => link_of(one)) == links
  claim every i, link in links { result[i] == :request(link) }

  var found = List<Obstacle>()
  for link in links { found.push(:request(link)) }
  found
}

fn why_there(item: Size, menus: Layout) -> Obstacle {
  :menu(anchor) = menus.homes[item] else return :no_menu(item)
  :request(Link { asker: item, relation: :inside, anchor })
}

// The editor puts each of its items after the last, so a run of its requests is told as one.
pub fn shortened(chain: [Link], menus: Layout) -> List<Link> {
  spec is_granted = (every i in 1..chain.size { chain[i - 1].lower() == chain[i].upper() })
    and every link in chain { menus.has_granted(link) }
  claim result.is_empty() == chain.is_empty()
  claim if is_granted and not chain.is_empty() {
    leads_down(result, chain[0].upper(), chain[chain.size - 1].lower())
  }

  claim if is_granted { sums_up(result, chain, menus) }

  var short = List<Link>()
  spec var from = 0
  for at, link in chain {
    invariant short.is_empty() == (at == 0)
    invariant if is_granted and at > 0 {
      leads_down(short, chain[0].upper(), chain[at - 1].lower())
    }

    invariant short.filter(one => not is_editors(one, menus))
      == chain[..at].filter(one => not is_editors(one, menus))
    invariant if is_granted {
      every one in short {
        menus.meets(one) and (chain.has(one) or is_editors_run(one, chain, menus))
      }
    }

    invariant if short.last() is some(last) and continues_a_run(last, menus) {
      is_run(last, from, at - 1, chain, menus)
    }

    if edit short.last() is some(last)
        and continues_a_run(last, menus)
        and continues_a_run(link, menus) {
      last.asker = link.asker
      prove is_run(last, from, at, chain, menus)
    } else {
      short.push(link)
      spec from = at
    }
  }

  short
}

fn continues_a_run(link: Link, menus: Layout) -> Bool {
  link.relation == :after and is_editors(link, menus)
}
