// An order for items, which takes requests one at a time. It either grants a request without
// breaking any earlier one, or shows why it can't. Items are known by their indexes.
import ./plugin { Relation }

// A request whose anchor has been found.
pub data Link { asker: Size, relation: Relation, anchor: Size }

// In an outline a menu is above what's inside it, so all three relations put one item over another.
pub fn Link.upper(self) -> Size {
  if @relation == :before { @asker } else { @anchor }
}

pub fn Link.lower(self) -> Size {
  if @relation == :before { @anchor } else { @asker }
}

// Whether the links, joined end to end, lead down from `top` to `bottom`.
pub spec fn leads_down(chain: [Link], top: Int, bottom: Int) -> Bool {
  if chain.is_empty() { return top == bottom }
  chain[0].upper() == top
    and chain[chain.size - 1].lower() == bottom
    and every i in 1..chain.size { chain[i - 1].lower() == chain[i].upper() }
}

// Whether a link is met when each item is on the given line of an outline.
pub spec fn is_met(link: Link, lines: [Int]) -> Bool {
  link.asker < lines.size and link.anchor < lines.size and match link.relation {
    :inside | :after => lines[link.asker] > lines[link.anchor]
    :before => lines[link.asker] < lines[link.anchor]
  }
}

// Nobody is refused for nothing: no outline at all could meet both a link and the chain against it.
pub proof fn a_loop_is_never_met(link: Link, chain: [Link], lines: [Int]) {
  require leads_down(chain, link.lower(), link.upper())
  require every step in chain { is_met(step, lines) }
  claim not is_met(link, lines)

  if not chain.is_empty() { goes_down(chain, chain.size - 1, lines) }
}

proof fn goes_down(chain: [Link], last: Int, lines: [Int]) {
  require 0 <= last < chain.size
  require every i in 1..chain.size { chain[i - 1].lower() == chain[i].upper() }
  require every step in chain { is_met(step, lines) }
  claim lines[chain[0].upper()] < lines[chain[last].lower()]

  if last > 0 { goes_down(chain, last - 1, lines) }
}

// An item with a smaller rank is higher up.
pub type Ordering { pub readonly ranks: List<Size>, pub readonly granted: List<Link> }
  claim every link in @granted {
    link.asker < @ranks.size
      and link.anchor < @ranks.size
      and @ranks[link.upper()] < @ranks[link.lower()]
  }

pub fn Ordering.new(take ranks: List<Size>) -> Ordering { Ordering { ranks, granted: [] } }

// Grants the link, or else returns granted links that would close a loop with it.
pub fn Ordering.hear(edit self, link: Link) -> List<Link>? {
  require link.asker < @ranks.size and link.anchor < @ranks.size
  claim @ranks.size == old @ranks.size
  claim if result is none { @granted == old @granted + [link] }
  claim if result is some(chain) {
    identical(self, old self)
      and leads_down(chain, link.lower(), link.upper())
      and every step in chain { @granted.has(step) }
  }

  if @ranks[link.upper()] >= @ranks[link.lower()] {
    below = chains_from(link.lower(), @granted)
    if below.get(link.upper()) is some(chain) { return chain }

    is_carried = List.filled_by(@ranks.size, item => below.has(item))
    @ranks = lowered(@ranks, is_carried, @ranks[link.upper()])
  }

  @granted.push(link)
  none
}

// The ranks that we have are proved to keep every link, so new ones are taken only if they do too.
pub fn Ordering.settle(edit self, take ranks: List<Size>) {
  claim @granted == old @granted and @ranks.size == old @ranks.size

  if ranks.size == @ranks.size and @granted.all(link => ranks[link.upper()] < ranks[link.lower()]) {
    @ranks = ranks
  }
}

// Finds `top` and every item that the links hold below it, each with a chain that leads there.
fn chains_from(top: Size, links: [Link]) -> Map<Int, List<Link>> {
  claim result.has(top)
  claim every link in links {
    if result.has(link.upper()) { result.has(link.lower()) }
  }

  claim every bottom, chain in result {
    leads_down(chain, top, bottom) and every step in chain { links.has(step) }
  }

  var chains = Map<Int, List<Link>>()
  chains[top] = []
  loop {
    decreases links.count(link => not chains.has(link.lower()))

    onward = links.filter(link => chains.has(link.upper()) and not chains.has(link.lower()))

    // Extending the shortest chain first gives the shortest explanations.
    next = onward.min_by(link => chains.get(link.upper())?.size else 0) else return chains
    so_far = chains.get(next.upper()) else panic("the link was chosen for having a chain")
    chains[next.lower()] = so_far + [next]
  }
}

// Moves the carried items that are at `limit` or above it to just below it.
fn lowered(ranks: [Size], is_carried: [Bool], limit: Size) -> List<Size> {
  ranked(List.filled_by(ranks.size, item => {
    rank = ranks[item]
    if is_carried[item] and rank <= limit { (limit, 1, rank) } else { (rank, 0, rank) }
  }))
}

// Gives each key the number of keys that are smaller.
fn ranked(keys: [(Size, Int, Size)]) -> List<Size> {
  claim result.size == keys.size
  claim every a in 0..keys.size {
    every b in 0..keys.size {
      if keys[a] < keys[b] { result[a] < result[b] }
    }
  }

  in_order = keys.sorted()
  keys.map(key => Size(in_order.find(key) else panic("sorting keeps every key")))
}
