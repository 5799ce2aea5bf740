// Tries the author's plugin in every setup, and gathers what happened to it.
import ./catalog
import ./findings { Finding }
import ./layout { Layout }
import ./plugin { Item, Plugin, owner_of }
import ./reports { Report, path_of, quoted }
import ./setups

pub data Trouble { report: Report, setups: List<Int> }

// What became of one of the author's items.
pub data Fate {
  // The setups in which it landed in each place.
  landings: Map<Text, List<Int>> = Map(),
  // The letters that others have in any menu that it lands in, each with an item that has it.
  rivals: Map<Char, Item> = Map(),
}

pub data Survey {
  // How many problems involve her plugin, in each setup.
  counts: List<Int> = [],
  troubles: List<Trouble> = [],
  fates: Map<Text, Fate> = Map(),
}

// The menus of one setup, and the problems there that involve her plugin.
pub data Trial { menus: Layout, problems: List<Finding> }

pub fn try_setup(setup: Int, editor: Plugin, others: [Plugin], mine: Plugin) -> Trial {
  // No setup is green while one of her requests can never work.
  claim every item in mine.items {
    every request in item.place {
      if owner_of(item.id) == mine.id and catalog.can_never_work(request, others + [editor, mine]) {
        not result.problems.is_empty()
      }
    }
  }

  on = setups.switched_on(setup, others) + [mine]
  menus = layout.merge(editor, on)
  known = others + [editor, mine]
  proof layout.items_have_sources(editor, on)
  Trial { problems: problems_of(mine.id, menus, known), menus }
}

fn problems_of(author: Str, menus: Layout, known: [Plugin]) -> List<Finding> {
  proved require every item in menus.items {
    any one in known { one.items.has(item) }
  }

  claim every item in menus.items {
    every request in item.place {
      if owner_of(item.id) == author and catalog.can_never_work(request, known) {
        not result.is_empty()
      }
    }
  }

  findings.find_all(menus).filter(finding => {
    finding.parties().any(party => owner_of(menus.items[party].id) == author)
      and not finding.is_harmless(menus, known)
  })
}

// Tries the next setup, and returns how many items it had, or none if every setup has been tried.
pub fn Survey.try_next(edit self, editor: Plugin, others: [Plugin], mine: Plugin) -> Int? {
  claim if result is not none {
    @counts == (old @counts) + [try_setup((old @counts).size, editor, others, mine).problems.size]
  }

  setup = @counts.size
  if setup == setups.count(others) { return none }
  Trial { menus, problems } = try_setup(setup, editor, others, mine)
  @counts.push(problems.size)
  known = others + [editor, mine]
  for problem in problems { @note(reports.explain(problem, menus, known), setup) }
  for index, item in menus.items {
    if owner_of(item.id) != mine.id { continue }
    @fates.get_or_insert(item.id, Fate {}).note(index, menus, setup)
  }

  menus.items.size
}

fn Survey.note(edit self, report: Report, setup: Int) {
  if edit @troubles.first_where(trouble => trouble.report == report) is some(trouble) {
    // A manifest may make the same request twice.
    trouble.setups.push_unique(setup)
  } else {
    @troubles.push(Trouble { report, setups: [setup] })
  }
}

fn Fate.note(edit self, index: Size, menus: Layout, setup: Int) {
  @landings.get_or_insert(landing(index, menus), []).push(setup)
  for other, item in menus.items {
    if other == index or menus.homes[other] != menus.homes[index] { continue }
    if item.hotkey() is some(letter) and not @rivals.has(letter) { @rivals[letter] = item }
  }
}

// A place is told by the editor's commands around it, since those are there in every setup.
pub fn landing(index: Size, menus: Layout) -> Text {
  rows = menus.rows(menus.homes[index])
  position = rows.find(index) else panic("an item is among its menu's rows")
  above = rows[..position].last_where(row => is_landmark(menus.items[row]))
  below = rows[position + 1..].first_where(row => is_landmark(menus.items[row]))

  path = path_of(menus.homes[index], menus)
  match (above.map(row => quoted(menus.items[row])), below.map(row => quoted(menus.items[row]))) {
    (some(upper), some(lower)) => "{path}, between {upper} and {lower}"
    (some(upper), none) => "{path}, below {upper}"
    (none, some(lower)) => "{path}, above {lower}"
    (none, none) => path
  }
}

fn is_landmark(item: Item) -> Bool { item.is_built_in() and item.kind != :divider }
