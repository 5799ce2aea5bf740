import ./findings
import ./generators { crowd, nest, tangle, with_typos }
import ./models { every_setup, in_menus, is_met, menu_with, outline }
import ./plugin { Item, Request }
import ./scenes { Scene }
import ./setups
import ./worlds {
  beside_samples, command, editor, menu, plugin_of, plugins_of, scene_of, survey_of,
}

fn surveyed() -> Survey {
  others = plugins_of([
    menu("a.menu", "inside editor.file, after editor.open"),
    command("b.lost"),
    command("b.x", "inside editor.file", letter: 'X'),
  ])
  mine = plugin_of([
    command("me.x", "inside editor.file, after a.menu", letter: 'X'),
    command("me.y", "inside a.menu, inside editor.tools"),
  ])
  survey_of(Scene { editor: editor(), on: others, mine })
}

test "only her own problems are counted, each with the setups that have it" {
  survey = surveyed()
  expect survey.tally.counts == [1, 0, 2, 1]
  expect survey.troubles.map(trouble => (trouble.report.headline, trouble.setups))
    == [("“x” can't go after a.menu", [0, 2]), ("“x” and “x” share the letter X", [2, 3])]
}

test "each place that an item lands is listed with its setups" {
  expect surveyed().fates.values().flat_map(fate => fate.landings.map((at, when) => (at, when)))
    == [
      ("file, below “quit”", [0, 2]),
      ("file, between “open” and “save”", [1, 3]),
      ("tools", [0, 2]),
      ("file › menu", [1, 3]),
    ]
}

test "a letter is taken if it's taken in any setup" {
  expect surveyed().fates.values().map(fate => fate.rivals.keys()) == [['O', 'S', 'Q', 'X'], []]
}

test "a request that's made twice fails in each setup once" {
  scene = scene_of([command("a.x"), command("me.x", "inside editor.file, after a.y, after a.y")])
  survey = survey_of(scene)
  expect survey.troubles.map(trouble => setups.describe(trouble.setups, scene.on))
    == ["in every setup"]
}

// Tries the samples' 64 setups, when her only command asks for this.
fn with_samples(requests: Str) -> Survey { survey_of(beside_samples([command("me.a", requests)])) }

test "a request about a later choice of menu is no problem while the item has an earlier one" {
  requests = each(
    "inside markdown.menu, inside editor.tools, after editor.spelling",
    "inside git.menu, inside editor.view, before git.push, before editor.zoom-in",
    // These also name a row whose plugin may be off, and one whose menu may be.
    "inside markdown.menu, inside editor.tools, after editor.terminal, before git.menu",
    "inside markdown.menu, inside git.menu, inside editor.tools, after cloud.sync, after git.push, after editor.terminal",
  )
  expect with_samples(requests).tally.counts == List.filled(64, 0)
}

test "a request about a menu that isn't a later choice is a problem, and so is a contradiction" {
  requests = each(
    "inside editor.file, inside editor.tools, after editor.zoom-in",
    "inside editor.file, inside editor.tools, after git.changes",
    "inside editor.file, inside editor.tools, after editor.quit, before editor.save",
  )
  expect with_samples(requests).tally.counts == List.filled(64, 1)
}

test "a request that names what its owner doesn't have is a problem in every setup" {
  requests = each(
    "inside editor.file, after editor.svae, before editor.quit",
    "inside markdown.mneu, inside editor.tools",
    "inside editor.save, inside editor.file",
    "inside git.push, inside editor.file",
    "inside editor.file, after me.gone, before editor.quit",
  )
  survey = with_samples(requests)
  expect survey.tally.counts == List.filled(64, 1) and survey.troubles.size == 1
}

test "an anchor that isn't loaded, or is only off, can still be spare" {
  anchor = each("vim.write", "git.revert")
  expect with_samples("inside editor.file, after {anchor}, before editor.quit").tally.counts
    == List.filled(64, 0)
}

test "in any tangle, the letters of dividers change nothing in the survey" (seed: u64) {
  [lettered, bare] = [true, false].map(has_letters => {
    var scene = tangle(seed)
    for edit other in scene.on {
      for edit item in other.items {
        if not item.id.ends_with(".one") { continue }
        item.kind = :divider
        if not has_letters { item.letter = none }
      }
    }

    survey_of(scene)
  }) else panic("there are two")

  expect lettered.tally.counts == bare.tally.counts
  expect lettered.troubles == bare.troubles and lettered.fates == bare.fates
}

// What follows works the survey out again in a plain way, from the menus as a person reads them.

fn is_hers(id: Str) -> Bool { id.starts_with("me.") }

fn letter_of(id: Str, menus: Layout) -> Char? {
  (menus.items.first_where(item => item.id == id) else panic("a row is an item")).letter
}

// Returns the ids in each group that shares a letter in one menu, and has one of her items.
fn plain_clashes(menus: Layout) -> List<List<Text>> {
  var clashes = List<List<Text>>()
  for _, ids in outline(menus) {
    for letter in ['O', 'S', 'Q', 'X', 'Y'] {
      sharing = ids.filter(id => letter_of(id, menus) == letter)
      if sharing.size > 1 and sharing.any(id => is_hers(id)) { clashes.push(sharing.sorted()) }
    }
  }

  clashes.sorted()
}

// Whether some setup has a row in a menu. Loops make that hard to foresee for a submenu, so it's
// taken at its word as far as the first of the editor's menus that it asks for.
fn is_ever_in(menu: Text, id: Text, loaded: Scene) -> Bool {
  all_on = loaded.merged()
  row = all_on.items.first_where(item => item.id == id) else return false
  if row.kind != :menu {
    return every_setup(loaded).any(tried => outline(tried.merged()).get(menu)?.has(id) == true)
  }

  real = choices_of(row).filter(choice => outline(all_on).has(choice))
  real.first_where(choice => choice == menu or choice.starts_with("editor.")) == menu
}

fn choices_of(item: Item) -> List<Text> {
  var choices = List<Text>()
  for request in item.place {
    if request.relation == :inside { choices.push_unique(request.anchor) }
  }

  choices
}

// Of the plugins that a tangle names, only "gone" isn't loaded.
fn names_nothing(request: Request, all_on: Layout) -> Bool {
  if request.anchor.starts_with("gone.") { return false }
  if request.relation == :inside { return not outline(all_on).has(request.anchor) }
  all_on.find(request.anchor) is none
}

// Returns each menu with two of her rows in it, the upper one first.
fn her_pairs(scene: Scene) -> List<(Text, Text, Text)> {
  var pairs = List<(Text, Text, Text)>()
  for name, rows in in_menus(outline(scene.merged())) {
    hers = rows.filter(id => is_hers(id))
    for at, upper in hers {
      for lower in hers[at + 1..] { pairs.push((name, upper, lower)) }
    }
  }

  pairs
}

// Returns the menu and the meant order of each pair that a setup has the other way round.
fn plain_swaps(scene: Scene, loaded: Scene) -> List<(Text, Text, Text)> {
  setups_pairs = every_setup(loaded).map(tried => (tried.on.size, her_pairs(tried)))
  her_pairs(scene).map(((name, upper, lower)) => (name, lower, upper)).filter(other_way => {
    var most = 0, is_meant = false
    for (plugins_on, pairs) in setups_pairs {
      has_both = pairs.has(other_way) or pairs.has((other_way.0, other_way.2, other_way.1))
      if has_both and plugins_on >= most { (most, is_meant) = (plugins_on, pairs.has(other_way)) }
    }

    is_meant
  })
}

// `loaded` has every plugin on.
fn plain_count(scene: Scene, loaded: Scene) -> Int {
  menus = scene.merged()
  rows = outline(menus)
  var count = plain_clashes(menus).size + plain_swaps(scene, loaded).size
  count += scene.mine.items.count(item => item.place.all(one => one.relation != :inside))

  // Only the rulings know of loops, and what they say of those is proved.
  for ruling in menus.rulings {
    (item, request) = (menus.items[ruling.ask.asker], ruling.ask.request)
    if ruling.verdict is :contradicted(chain) {
      if is_hers(item.id) or chain.any(link => is_hers(menus.items[link.asker].id)) { count += 1 }
    } else if is_hers(item.id) {
      alike = item.place.filter(one => (one.relation == :inside) == (request.relation == :inside))
      choices = choices_of(item)
      is_for_later = request.relation != :inside
        and choices.find(menu_with(item.id, rows)) is some(at)
        and choices[at + 1..].any(later => is_ever_in(later, request.anchor, loaded))
      is_spare = is_for_later or alike.any(one => is_met(item.id, one, rows))
      if not is_spare or names_nothing(request, loaded.merged()) { count += 1 }
    }
  }

  count
}

test "each square has a plain count of her problems" (seed: u64) {
  scene = each(tangle(seed), crowd(seed), nest(seed), with_typos(nest(seed), seed))
  survey = survey_of(scene)
  expect survey.tally.counts == every_setup(scene).map(tried => plain_count(tried, scene))
  for setup, count in survey.tally.counts {
    expect (count == 0) == not survey.troubles.any(trouble => trouble.setups.has(setup))
  }
}

test "the clashes in each setup are the letters that her items share with a neighbor" (seed: u64) {
  scene = tangle(seed)
  clashes = survey_of(scene).troubles.filter(trouble => trouble.report.topic == :letter_clash)
  for setup, tried in every_setup(scene) {
    here = clashes.filter(trouble => trouble.setups.has(setup))
    expect here.map(one => one.report.parties.sorted()).sorted() == plain_clashes(tried.merged())
  }
}

test "a letter is called free just when taking it would clash in no setup" (seed: u64) {
  scene = tangle(seed)
  survey = survey_of(scene)
  for index, item in scene.mine.items {
    for letter in ['S', 'X', 'Y'] {
      var changed = copy scene
      changed.mine.items[index].letter = letter
      clashing = every_setup(changed).flat_map(tried => plain_clashes(tried.merged()))
      met = clashing.filter(ids => ids.has(item.id)).flatten().filter(id => id != item.id)
      match survey.fates[item.id].rivals.get(letter) {
        none => expect met.is_empty()
        some(rival) => expect met.has(rival.id) and rival.letter == letter
      }
    }
  }
}

test "a trouble or a landing is listed with just the setups that show it" (seed: u64) {
  scene = tangle(seed)
  survey = survey_of(scene)
  known = [scene.editor, scene.mine] + scene.on
  merges = every_setup(scene).map(tried => tried.merged())
  shown = merges.map(menus => {
    findings.find_all(menus).map(finding => reports.explain(finding, menus, known))
  })

  all = List.filled_by(merges.size, setup => Int(setup))
  for trouble in survey.troubles.filter(one => one.report.topic != :swap) {
    expect trouble.setups == all.filter(setup => shown[setup].has(trouble.report))
  }

  for told in shown {
    hers = told.filter(report => not report.is_harmless and report.parties.any(id => is_hers(id)))
    expect hers.all(report => survey.troubles.count(trouble => trouble.report == report) == 1)
  }

  for item in scene.mine.items {
    places = merges.map(menus => landing(menus.find(item.id) else panic("it's lost"), menus))
    expect survey.fates[item.id].landings == all.group_by(setup => places[setup])
  }
}

test "a swap has one card for each menu, with its meant order and just the setups that have it" (
  seed: u64,
) {
  scene = each(tangle(seed), crowd(seed), nest(seed))
  var expected = Map<(Text, Text, Text), List<Int>>()
  for setup, tried in every_setup(scene) {
    for swap in plain_swaps(tried, scene) { expected.get_or_insert(swap, []).push(setup) }
  }

  items = scene.merged().items
  labels = Map.of(items, item => (item.id, item.label))
  worded = expected.map((swap, chosen) => {
    (name, upper, lower) = (labels[swap.0], labels[swap.1], labels[swap.2])
    ("In the {name} menu, “{upper}” is meant to be above “{lower}”.", swap.1, swap.2, chosen)
  })

  cards = survey_of(scene).troubles.filter(trouble => trouble.report.topic == :swap)
  expect cards.all(card => not card.report.is_harmless)
  expect worded.sorted()
    == cards
      .map(card => {
        (card.report.detail, card.report.parties[0], card.report.parties[1], card.setups)
      })
      .sorted()
}
