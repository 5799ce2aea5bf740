// Tries the author's plugin in every setup, and gathers what happened to it.
import ./layout { Layout }
import ./plugin { Item, Plugin, owner_of }
import ./reports { Report, path_of, quoted }
import ./swaps { Pair }
import ./tally { Tally, Trial }

pub data Trouble { report: Report, setups: List<Int> }

// What became of one of the author's items.
pub data Fate {
  // The setups in which it landed in each place.
  landings: Map<Text, List<Int>> = Map(),
  // The letters that others have in any menu that it lands in, each with an item that has it.
  rivals: Map<Char, Item> = Map(),
}

pub type Survey {
  pub readonly tally: Tally,
  pub readonly troubles: List<Trouble> = [],
  pub readonly fates: Map<Text, Fate> = Map(),
  // Where each swap is among the troubles, since there can be thousands.
  swap_positions: Map<Pair, Int> = Map(),
}

pub fn Survey.new(editor: Plugin, others: [Plugin], mine: Plugin) -> Survey {
  Survey { tally: Tally(editor, others, mine) }
}

// Takes the next step, and returns how many items it went through, or none if it has finished.
pub fn Survey.try_next(edit self) -> Int? {
  step = try @tally.try_next()
  known = @tally.others + [@tally.editor, @tally.mine]
  match step {
    :merged(setup, Trial { menus, problems }) => {
      for problem in problems { @note(reports.explain(problem, menus, known), setup) }
      for index, item in menus.items {
        if owner_of(item.id) != @tally.mine.id { continue }
        @fates.get_or_insert(item.id, Fate {}).note(index, menus, setup)
      }
    }
    :counted(setup, swapped) => {
      for pair in swapped { @note_swap(pair, setup, known) }
    }
  }

  @tally.items_in(step)
}

pub fn Survey.forget_all_but_counts(edit self) { self = Survey { tally: @tally } }

pub fn Survey.swaps_of(self, id: Str) -> List<Trouble> {
  @troubles.filter(trouble => trouble.report.topic == :swap and trouble.report.is_about(id))
}

pub fn Survey.has_failing_request(self, id: Str) -> Bool {
  @troubles.any(trouble => trouble.report.is_about(id) and trouble.report.request is not none)
}

fn Survey.note_swap(edit self, pair: Pair, setup: Int, known: [Plugin]) {
  if @swap_positions.get(pair) is some(position) { return @troubles[position].setups.push(setup) }
  @swap_positions[pair] = @troubles.size
  @troubles.push(Trouble {
    report: reports.explain_swap(pair, @tally.mine, known),
    setups: [setup],
  })
}

fn Survey.note(edit self, report: Report, setup: Int) {
  if edit @troubles.first_where(trouble => trouble.report == report) is some(trouble) {
    // A manifest may make the same request twice.
    trouble.setups.push_unique(setup)
  } else {
    @troubles.push(Trouble { report, setups: [setup] })
  }
}

fn Fate.note(edit self, index: Size, menus: Layout, setup: Int) {
  @landings.get_or_insert(landing(index, menus), []).push(setup)
  for other, item in menus.items {
    if other == index or menus.homes[other] != menus.homes[index] { continue }
    if item.hotkey() is some(letter) and not @rivals.has(letter) { @rivals[letter] = item }
  }
}

// A place is told by the editor's commands around it, since those are there in every setup.
pub fn landing(index: Size, menus: Layout) -> Text {
  rows = menus.rows(menus.homes[index])
  position = rows.find(index) else panic("an item is among its menu's rows")
  above = rows[..position].last_where(row => is_landmark(menus.items[row]))
  below = rows[position + 1..].first_where(row => is_landmark(menus.items[row]))

  path = path_of(menus.homes[index], menus)
  match (above.map(row => quoted(menus.items[row])), below.map(row => quoted(menus.items[row]))) {
    (some(upper), some(lower)) => "{path}, between {upper} and {lower}"
    (some(upper), none) => "{path}, below {upper}"
    (none, some(lower)) => "{path}, above {lower}"
    (none, none) => path
  }
}

fn is_landmark(item: Item) -> Bool { item.is_built_in() and item.kind != :divider }
