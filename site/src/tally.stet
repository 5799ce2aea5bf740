// Counts her problems in every setup. Swaps can be told only once all the setups have been merged,
// so it goes through them twice, a step at a time.
import ./catalog
import ./findings { Finding }
import ./layout { Asked, Layout }
import ./plugin { Plugin, owner_of }
import ./rulings { Ruling }
import ./setups
import ./swaps { Pair, Spots, is_above }

// The menus of one setup, and the problems there that involve her plugin, apart from swaps.
pub data Trial { menus: Layout, problems: List<Finding> }

pub fn Trial.refusals(self) -> List<read Ruling> {
  var refused = List<read Ruling>()
  for problem in @problems {
    if problem is :refused(ruling) { refused.push(ruling) }
  }

  refused
}

// Returns each refused request, and after it the rest of its loop.
pub fn Trial.troubled(self) -> List<Asked> {
  @refusals().flat_map(ruling => [@menus.asked_in(ruling)] + @menus.loop_against(ruling))
}

pub fn try_setup(setup: Int, editor: Plugin, others: [Plugin], mine: Plugin) -> Trial {
  // No setup is green while one of her requests can never work.
  claim every item in mine.items {
    every request in item.place {
      if owner_of(item.id) == mine.id and catalog.can_never_work(request, others + [editor, mine]) {
        not result.problems.is_empty()
      }
    }
  }

  on = setups.switched_on(setup, others) + [mine]
  menus = layout.merge(editor, on)
  known = others + [editor, mine]
  proof layout.items_have_sources(editor, on)
  Trial { problems: problems_of(mine.id, menus, known), menus }
}

fn problems_of(author: Str, menus: Layout, known: [Plugin]) -> List<Finding> {
  proved require every item in menus.items {
    any one in known { one.items.has(item) }
  }

  claim every item in menus.items {
    every request in item.place {
      if owner_of(item.id) == author and catalog.can_never_work(request, known) {
        not result.is_empty()
      }
    }
  }

  findings.find_all(menus).filter(finding => {
    finding.parties().any(party => owner_of(menus.items[party].id) == author)
      and not finding.is_harmless(menus, known)
  })
}

pub type Tally {
  pub readonly editor: Plugin,
  pub readonly others: List<Plugin>,
  pub readonly mine: Plugin,
  // These two are of the setups that have been merged.
  found: List<Size> = [],
  spots: List<Spots> = [],
  // How many problems involve her plugin, swaps included, in each setup that has been counted.
  pub readonly counts: List<Int> = [],
}
  claim @spots.size == @found.size and @counts.size <= @found.size <= setups.count(@others)
  claim @counts.is_empty() or @found.size == setups.count(@others)
  claim every setup, count in @found {
    count == try_setup(setup, @editor, @others, @mine).problems.size
  }
  claim every setup, spots in @spots {
    spots == swaps.spots_of(@mine, try_setup(setup, @editor, @others, @mine).menus)
  }
  claim every setup, count in @counts {
    count == @found[setup] + swaps.swaps_in(setup, @spots).size
  }
  // Those calls were really made, so the claims above leave none out.
  claim every setup in 0..@found.size { try_setup(setup, @editor, @others, @mine) returns _ }
  claim every setup in 0..@counts.size { swaps.swaps_in(setup, @spots) returns _ }

pub type Step = merged(setup: Int, trial: Trial) | counted(setup: Int, swaps: List<Pair>)

pub fn Tally.new(editor: Plugin, others: [Plugin], mine: Plugin) -> Tally {
  require others.size < 63  // Each has a bit of a setup's number.

  Tally { editor, others, mine }
}

pub fn Tally.is_finished(self) -> Bool { @counts.size == setups.count(@others) }

// Takes the next step, unless it has finished.
pub fn Tally.try_next(edit self) -> Step? {
  claim @editor == old @editor and @others == old @others and @mine == old @mine

  if @found.size < setups.count(@others) {
    setup = @found.size
    trial = try_setup(setup, @editor, @others, @mine)
    @found.push(trial.problems.size)
    @spots.push(swaps.spots_of(@mine, trial.menus))
    return :merged(setup, trial)
  }

  if @is_finished() { return none }
  setup = @counts.size
  swapped = swaps.swaps_in(setup, @spots)
  @counts.push(@found[setup] + swapped.size)
  :counted(setup, swapped)
}

// Returns how many items a step went through, so that the page knows when to stop and draw.
pub fn Tally.items_in(self, step: Step) -> Int {
  if step is :merged(_, trial) { trial.menus.items.size } else { @mine.items.size }
}

// If the grid is all green, two of her items that share a menu never change places in it.
pub proof fn green_means_one_order(tally: Tally, pair: Pair, one: Int, other: Int) {
  require tally.is_finished() and every count in tally.counts { count == 0 }
  require 0 <= one < tally.counts.size and 0 <= other < tally.counts.size

  spec in_one = try_setup(one, tally.editor, tally.others, tally.mine).menus
  spec in_other = try_setup(other, tally.editor, tally.others, tally.mine).menus
  claim not (is_above(pair, tally.mine, in_one) and is_above(pair.reversed(), tally.mine, in_other))

  swaps.spots_show_the_order(pair, tally.mine, in_one)
  swaps.spots_show_the_order(pair.reversed(), tally.mine, in_other)
  if pair.holds_in(tally.spots[one]) and pair.reversed().holds_in(tally.spots[other]) {
    swaps.a_change_of_places_is_a_swap(pair, one, other, tally.spots)
  }
}
