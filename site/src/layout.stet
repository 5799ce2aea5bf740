// Merges the editor's menus with its plugins'. The page's three rules are claimed here.
import ./ordering { Link }
import ./plugin { Item, Plugin, Request }
import ./rulings {
  Ask, Home, Ruling, are_asked, are_in_order, is_asked, is_fair, is_outline, is_so, is_true, stands,
}

pub type Layout {
  pub readonly items: List<Item>,
  pub readonly homes: List<Home>,
  pub readonly rulings: List<Ruling>,
  depths: List<Size>,
  pub readonly ranks: List<Size>,
}
  // Every item has one home, which can be reached from the bar or the fallback group. If that's a
  // menu, the item asked for it.
  claim is_outline(@items, @homes, @depths) and @ranks.size == @items.size
  // Every request has a ruling, and every ruling is true.
  claim every asker, item in @items {
    every position, request in item.place {
      any ruling in @rulings { ruling.ask == Ask { asker, position, request } }
    }
  }
  claim every ruling in @rulings { is_asked(ruling.ask, @items) }
  claim every ruling in @rulings { is_true(ruling, @items, @homes, @ranks) }
  // A request loses only to those that were heard before it.
  claim every ruling in @rulings { is_fair(ruling, @items, @homes) }

// The editor is heard first, and then the plugins in the order of their ids.
pub fn merge(editor: Plugin, plugins: [Plugin]) -> Layout {
  // Whatever plugins ask, a merge finishes, so the other claims leave no case out.
  claim terminates
  claim never panics

  claim result.items == editor.items + by_id(plugins).flat_map(one => one.items)
  claim identical(result, lay_out(result.items))

  // No item is lost, repeated or made up.
  claim every item: Item {
    result.items.count_of(item)
      == editor.items.count_of(item) + plugins.sum(one => one.items.count_of(item))
  }

  in_order = by_id(plugins)
  added = in_order.flat_map(one => one.items)
  prove every item: Item {
    added.count_of(item) == plugins.sum(one => one.items.count_of(item))
  } by {
    counts_add_up(in_order, item)
  }

  lay_out(editor.items + added)
}

fn by_id(plugins: [Plugin]) -> List<Plugin> { plugins.sorted_by(one => one.id) }

pub proof fn load_order_is_ignored(editor: Plugin, loaded: [Plugin], reloaded: [Plugin]) {
  require is_permutation(loaded, reloaded)
  require every a in loaded {
    every b in loaded { a.id != b.id or a == b }
  }

  claim identical(merge(editor, loaded), merge(editor, reloaded))

  // A merge sees the plugins only once they're sorted, and with no ties there's one sorted order.
  prove by_id(loaded) == by_id(reloaded)
}

pub proof fn items_have_sources(editor: Plugin, plugins: [Plugin]) {
  spec merged = merge(editor, plugins).items
  claim every item in merged {
    editor.items.has(item) or any one in plugins { one.items.has(item) }
  }

  claim every one in plugins {
    every item in one.items { merged.has(item) }
  }
}

pub proof fn own_ids_differ(editor: Plugin, plugins: [Plugin]) {
  require editor.has_own_ids() and plugins.all_distinct(one => one.id)
  require every one in plugins { one.has_own_ids() and one.id != editor.id }
  claim merge(editor, plugins).items.all_distinct(item => item.id)

  joined_ids_differ(by_id(plugins))
}

proof fn joined_ids_differ(plugins: [Plugin]) {
  require plugins.all_distinct(one => one.id) and every one in plugins { one.has_own_ids() }

  spec joined = plugins.flat_map(one => one.items)
  claim joined.all_distinct(item => item.id)
  claim every item in joined {
    any one in plugins { plugin.owner_of(item.id) == one.id }
  }

  if plugins.size > 0 { joined_ids_differ(plugins[..plugins.size - 1]) }
}

// Nothing that other plugins ask can keep a command out of the first loaded menu that it names.
pub proof fn a_command_gets_its_first_menu(
  menus: Layout,
  command: Size,
  position: Size,
  menu: Size,
) {
  require command < menus.items.size and menus.items[command].kind != :menu
  require menus.items[command].place.get(position) is some(request)
    and menu_named(request, menus.items) == menu
  require every earlier in menus.items[command].place[..position] {
    menu_named(earlier, menus.items) is none
  }

  claim menus.homes[command] == :menu(menu)
}

spec fn menu_named(request: Request, items: [Item]) -> Size? {
  index = try rulings.index_of(items, request.anchor)
  if request.relation == :inside and items[index].kind == :menu { index } else { none }
}

proof fn counts_add_up(plugins: [Plugin], item: Item) {
  claim plugins.flat_map(one => one.items).count_of(item)
    == plugins.sum(one => one.items.count_of(item))

  if plugins.size > 0 { counts_add_up(plugins[..plugins.size - 1], item) }
}

fn lay_out(take items: List<Item>) -> Layout {
  claim terminates
  claim never panics
  claim result.items == old items

  asks = asks_of(items)
  nesting = rulings.nest(items, asks.filter(ask => ask.request.relation == :inside))
  for_order = asks.filter(ask => ask.request.relation != :inside)
  arranged = rulings.arrange(items, nesting.homes, for_order)
  Layout {
    items,
    homes: nesting.homes,
    rulings: nesting.rulings + arranged.rulings,
    depths: nesting.depths,
    ranks: arranged.ranks,
  }
}

fn asks_of(items: [Item]) -> List<Ask> {
  claim are_asked(result, items) and are_in_order(result)
  claim every asker, item in items {
    every position, request in item.place { result.has(Ask { asker, position, request }) }
  }

  var asks = List<Ask>()
  for asker, item in items {
    asks.append(List.filled_by(item.place.size, position => Ask {
      asker,
      position,
      request: item.place[position],
    }))
  }

  asks
}

// Returns the items in one home, from top to bottom.
pub fn Layout.rows(self, home: Home) -> List<Size> {
  claim terminates
  claim never panics
  claim every index, its_home in @homes { result.count_of(index) == Int(its_home == home) }
  claim every index in result { index < @items.size and @homes[index] == home }
  claim every i, a in result {
    every j, b in result {
      if @ranks[a] < @ranks[b] { i < j }
    }
  }

  var rows = List<Size>()
  for index, its_home in @homes {
    invariant every other: Size {
      rows.count_of(other) == Int(other < index and @homes[other] == home)
    }

    if its_home == home { rows.push(index) }
  }

  rows.sorted_by(index => @ranks[index])
}

// Whether both have the same items, and all but one have the same home and the same order there.
pub fn Layout.differs_only_by(self, moved: Size, earlier: Layout) -> Bool {
  claim result
    == (@items.map(item => item.id) == earlier.items.map(item => item.id)
      and every home: Home { @others_in(home, moved) == earlier.others_in(home, moved) })

  if @items.map(item => item.id) != earlier.items.map(item => item.id) { return false }
  homes = Set.of(@homes + earlier.homes)
  prove every home: Home {
    homes.has(home) or (@rows(home).is_empty() and earlier.rows(home).is_empty())
  } by {
    prove if @rows(home).first() is some(row) { @homes[row] == home }
    prove if earlier.rows(home).first() is some(row) { earlier.homes[row] == home }
  }

  homes.all(home => @others_in(home, moved) == earlier.others_in(home, moved))
}

pub fn Layout.looks_like(self, other: Layout) -> Bool { @differs_only_by(@items.size, other) }

fn Layout.others_in(self, home: Home, moved: Size) -> List<Size> {
  @rows(home).filter(row => row != moved)
}

// Whether an item made this request, and the menus do as it says.
pub spec fn Layout.has_granted(self, link: Link) -> Bool { stands(link, @items, @homes, @ranks) }

// Whether the menus do as a link says, whether or not anyone asked for that.
pub spec fn Layout.meets(self, link: Link) -> Bool { is_so(link, @homes, @ranks) }

pub spec fn Layout.has_home(self, home: Home) -> Bool {
  if home is :menu(menu) { menu < @items.size } else { true }
}

// A menu is deeper than the home that it's in.
pub spec fn Layout.depth_of(self, home: Home) -> Int {
  if home is :menu(menu) and menu < @depths.size { @depths[menu] + 1 } else { 0 }
}

pub fn Layout.find(self, id: Str) -> Size? { rulings.index_of(@items, id) }

pub fn Layout.items_in(self, home: Home) -> List<Item> { @rows(home).map(index => @items[index]) }

pub fn Layout.ids_in(self, home: Home) -> List<Text> { @rows(home).map(index => @items[index].id) }

// Returns the id of an item's menu. There's none in the bar or the fallback group, or if the item
// is missing.
pub fn Layout.menu_of(self, id: Str) -> Text? {
  :menu(menu) = @homes[try @find(id)] else return none
  @items[menu].id
}

// These two are for an item that's known to be in the menus.
pub fn Layout.home_of(self, id: Str) -> Home { @homes[@find(id) else panic("it's in the menus")] }

pub fn Layout.rows_with(self, id: Str) -> List<Text> { @ids_in(@home_of(id)) }

// Returns the menus that lead to a home, from the innermost outward.
pub fn Layout.menus_around(self, home: Home) -> List<Size> {
  var menus = List<Size>(), current = home
  while current is :menu(menu) {
    invariant if @has_home(home) {
      @has_home(current) and every outer in menus { outer < @items.size }
    }

    decreases @depth_of(current)

    menus.push(menu)
    current = @homes[menu]
  }

  menus
}

// A request, with the id of the item that made it. Unlike a ruling, it means the same in any merge.
pub data Asked { asker: Text, request: Request }

pub fn Layout.asked_in(self, ruling: Ruling) -> Asked {
  Asked { asker: @items[ruling.ask.asker].id, request: ruling.ask.request }
}

// Returns the granted requests with which a refused one would close a loop, if that's the reason.
pub fn Layout.loop_against(self, ruling: Ruling) -> List<Asked> {
  :contradicted(chain) = ruling.verdict else return []
  chain.map(link => Asked {
    asker: @items[link.asker].id,
    request: Request { relation: link.relation, anchor: @items[link.anchor].id },
  })
}
