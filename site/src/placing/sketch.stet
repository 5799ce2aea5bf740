// A drop can't wait for every setup of large plugins. So it tries a sketch, which has just the
// menus that it touches, and just the rows there that could move her items.
import ../layout { Layout }
import ../plugin { Item, Plugin, Request, owner_of }
import ../scenes { Scene }
import ../setups
import ../swaps
import ../tally { Trial }

// A merge's work goes by the square of its items. In Chromium these take some 7 ms and 0.7 s.
const work_per_try = 100_000
const work_per_drop = 10_000_000

// Some rows can't be put back, so the search for that often uses all that it has.
const work_for_putting_back = 1_000_000

// `chosen` has the setups of `others` that are tried, with the heaviest first, and `shown` is
// the one on screen.
pub type Sketch {
  editor: Plugin,
  others: List<Plugin>,
  ids: Set<Text>,
  chosen: List<Int>,
  shown: Int,
}

// `landed` is her plugin after a drop or a deletion, which touched these items.
pub fn Sketch.new(touched: [Text], start: Scene, landed: Plugin) -> Sketch {
  loaded = start.loaded().sorted_by(one => one.id)
  all = ([start.editor, start.mine, landed] + loaded).flat_map(one => one.items)
  ids = bearing_on(touched, landed.id, all)
  others = loaded.map(one => cut_to(ids, one)).filter(one => not one.items.is_empty())
  on_screen = setups.number_of(others, start.off.map(one => one.id))
  chosen = affordable(on_screen, others, ids.size).sorted_by(swaps.weight).reversed()
  Sketch { editor: cut_to(ids, start.editor), others, ids, chosen, shown: on_screen }
}

// A drop has to show at once, even among dozens of her items that each need a request.
pub fn Sketch.tries_allowed(self) -> Int {
  max(12, work_per_drop / (@chosen.size * @ids.size * @ids.size))
}

// However large the sketch is, the simplest rewrites are tried.
pub fn Sketch.merges_allowed(self) -> Int {
  max(12 + 2 * @chosen.size, work_for_putting_back / (@ids.size * @ids.size))
}

pub fn Sketch.has(self, id: Str) -> Bool { @ids.has(id) }

// Returns these items, the rows of their menus that matter, and all that any of those name. Another
// plugin's rows that name only one other just hang there, so one of them stands for the rest. Those
// beside a fixture or one of these items need one for each such seat.
fn bearing_on(first: [Text], author: Str, all: [Item]) -> Set<Text> {
  var ids = Set.of(first), menus = Set<Text>(), stood_for = Set<(Text, Text, Request?)>()
  loop {
    known = ids.size + menus.size
    for item in all {
      (owner, asked_for) = (owner_of(item.id), item.for_menus())
      if asked_for.first_where(one => menus.has(one.anchor)) is some(inside) {
        can_push = item.place.size - asked_for.size > 1
        matters = owner == author or can_push or is_fixture(item.id, inside.anchor, author)
        seat = item.place.first_where(one => {
          not one.is_for_menu()
            and (is_fixture(one.anchor, inside.anchor, author) or first.has(one.anchor))
        })

        if matters or not stood_for.has((owner, inside.anchor, seat)) { ids.add(item.id) }
        stood_for.add((owner, inside.anchor, seat))
        stood_for.add((owner, inside.anchor, none))
      }
    }

    // A row usually names the one before it, so a chain is followed fastest from its end.
    for _, item in reverse all {
      if not ids.has(item.id) { continue }
      for request in item.place {
        ids.add(request.anchor)
        if request.is_for_menu() and owner_of(item.id) == author { menus.add(request.anchor) }
      }
    }

    if ids.size + menus.size == known { return ids }
  }
}

// A menu's fixtures are the rows that its owner supplies: the editor's, or a plugin's in its
// submenu. The fallback group has none.
pub fn is_fixture(id: Str, menu: Str?, author: Str) -> Bool {
  menu is some(name) and owner_of(id) == owner_of(name) and owner_of(id) != author
}

fn cut_to(ids: Set<Text>, whole: Plugin) -> Plugin {
  Plugin { id: whole.id, name: whole.name, items: whole.items.filter(item => ids.has(item.id)) }
}

// A small sketch is tried in all of its setups. A large one gets those nearest to all on or all
// off, and always enough to have every mix of any three plugins.
fn affordable(on_screen: Int, others: [Plugin], items: Int) -> List<Int> {
  List
    .filled_by(setups.count(others), setup => Int(setup))
    .sorted_by(
      setup => (setup != on_screen, min(setup.count_ones(), others.size - setup.count_ones()))
    )
    .first_items(max(3 + 2 * others.size, work_per_try / (items * items)))
}

// Two of her items in one menu, the upper one first.
pub data Order { menu: Text, upper: Text, lower: Text }

pub fn Order.reversed(self) -> Order { Order { menu: @menu, upper: @lower, lower: @upper } }

pub fn Order.has(self, id: Str) -> Bool { @upper == id or @lower == id }

// Her items that name only each other hold nothing in place.
pub type Hold = circular | firm

// How her plugin fares in a sketch's setups.
pub data Outlook {
  trials: List<Trial> = [],
  // How each of her items is held in each trial, if it has an anchor there.
  holds: List<Map<Text, Hold>>,
  // Every order that some setup has. Of two opposite ones, the meant one comes first.
  orders: Set<Order> = Set(),
  // Neighbors that have no fixture between them, and no request to hold their order.
  untied: Set<Order> = Set(),
  // Each of her items, with a menu and how many fixtures some setup has above it there.
  places: Set<(Text, Text, Int)> = Set(),
}

pub fn Outlook.has_swap(self, order: Order) -> Bool {
  @orders.has(order) and @orders.has(order.reversed())
}

// Whether an item is on either side of one of a menu's fixtures, depending on the setup.
pub fn Outlook.wanders(self, id: Str) -> Bool {
  menus = @places.keys().filter(place => place.0 == id).map(place => place.1)
  Set.of(menus).size < menus.size
}

// Returns what would be one of an outlook's trials.
pub fn Sketch.trial(self, at: Int, mine: Plugin) -> Trial {
  tally.try_setup(@chosen[at], @editor, @others, cut_to(@ids, mine))
}

pub fn Sketch.on_screen(self, mine: Plugin) -> Layout {
  layout.merge(@editor, setups.switched_on(@shown, @others) + [cut_to(@ids, mine)])
}

pub fn Sketch.outlook(self, mine: Plugin) -> Outlook {
  sketched = cut_to(@ids, mine)
  trials = @chosen.map(setup => tally.try_setup(setup, @editor, @others, sketched))
  var outlook = Outlook { holds: trials.map(trial => holds_in(trial.menus, mine.id)) }
  var lists = Set<(Text, List<Text>)>()
  for trial in trials {
    for home in Set.of(trial.menus.homes) {
      :menu(index) = home else continue
      (menu, rows) = (trial.menus.items[index].id, trial.menus.items_in(home))
      outlook.note_neighbors(menu, rows, mine.id)
      lists.add((menu, rows.map(row => row.id).filter(id => owner_of(id) == mine.id)))
    }
  }

  for (menu, hers) in lists {
    for at, upper in hers {
      for lower in hers[at + 1..] { outlook.orders.add(Order { menu, upper, lower }) }
    }
  }

  outlook.trials = trials
  outlook
}

fn holds_in(menus: Layout, author: Str) -> Map<Text, Hold> {
  var named = Map<Text, List<Text>>()
  for ruling in menus.rulings {
    (id, request) = (menus.items[ruling.ask.asker].id, ruling.ask.request)
    if ruling.verdict == :honored and not request.is_for_menu() and owner_of(id) == author {
      named.get_or_insert(id, []).push(request.anchor)
    }
  }

  var firm = Set<Text>()
  loop {
    known = firm.size
    for id, anchors in named {
      if anchors.any(anchor => not named.has(anchor) or firm.has(anchor)) { firm.add(id) }
    }

    if firm.size == known { break }
  }

  Map.of(named.keys(), id => (id, if firm.has(id) { Hold.firm } else { Hold.circular }))
}

fn Outlook.note_neighbors(edit self, menu: Str, rows: [Item], author: Str) {
  var fixtures = 0, above: Int? = none
  for at, row in rows {
    if is_fixture(row.id, menu, author) { (fixtures, above) = (fixtures + 1, none) }
    if owner_of(row.id) != author { continue }
    @places.add((row.id, menu, fixtures))
    if above is some(upper) and not asks_for(rows[upper], row) {
      @untied.add(Order { menu, upper: rows[upper].id, lower: row.id })
    }

    above = at
  }
}

// Whether either of them asks for this order.
pub fn asks_for(upper: Item, lower: Item) -> Bool {
  upper.place.any(request => request.relation == :before and request.anchor == lower.id)
    or lower.place.any(request => request.relation == :after and request.anchor == upper.id)
}
