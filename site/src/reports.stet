// Puts findings into words.
import ./catalog
import ./findings { Finding }
import ./layout { Layout }
import ./obstacles { Obstacle }
import ./plugin { Item, Plugin, Request, owner_of }
import ./rulings { Home, Ruling }
import ./swaps { Pair }

pub const fallback_name = "More Commands"

pub table Topic  | title: Str {
  no_menu        | "No menu"
  contradiction  | "Contradiction"
  missing_anchor | "Missing anchor"
  wrong_menu     | "Different menus"
  letter_clash   | "Letter clash"
  swap           | "Swap"
}

// One of the requests that stands in the way, and the id of the plugin that made it.
pub data Cause { owner: Text, text: Text }

pub data Report {
  topic: Topic,
  headline: Text,
  detail: Text,
  causes: List<Cause> = [],
  // The ids of the items involved, beginning with the one that it's about.
  parties: List<Text> = [],
  request: Request? = none,
  is_harmless: Bool = false,
  // Its anchor is mistaken, but the item has another request that may do its job.
  has_stand_in: Bool = false,
}

pub fn Report.involves(self, plugin_id: Str) -> Bool {
  @parties.any(id => owner_of(id) == plugin_id)
}

// A clash or a swap is about all of its parties, but a contradiction only about the one that lost.
pub fn Report.is_about(self, id: Str) -> Bool {
  if @topic is :letter_clash | :swap { @parties.has(id) } else { @parties.first() == id }
}

// Says what comes of a request that couldn't apply, when the item has no other to fall back on.
pub fn Report.outcome(self) -> Text? {
  relation = try @request?.relation
  if @is_harmless or @has_stand_in or @topic == :contradiction { return none }
  if relation == :inside {
    "So it waits in {fallback_name}."
  } else {
    "No other anchor holds it in place."
  }
}

// `known` has the editor and every plugin, whether it's on or off.
pub fn explain_all(menus: Layout, known: [Plugin]) -> List<Report> {
  claim terminates
  claim never panics

  // Each request is honored, or else reported with what stands in its way.
  claim every ruling in menus.rulings {
    ruling.verdict == :honored or any report in result { tells_of(report, ruling, menus, known) }
  }

  // No report names a request unless it was made and refused.
  claim every report in result {
    report.request is none or any ruling in menus.rulings {
      ruling.verdict != :honored and tells_of(report, ruling, menus, known)
    }
  }

  // Whoever makes a request that can never work, it isn't passed off as spare.
  claim every report in result { not excuses_a_mistake(report, known) }

  // Each clash is reported too, with all of its items, and is never passed off as spare.
  claim every finding in findings.find_all(menus) {
    if finding is :clash(items) {
      any report in result { tells_of_clash(report, items, menus) }
    }
  }

  findings.find_all(menus).map(finding => explain(finding, menus, known))
}

spec fn tells_of(report: Report, ruling: Ruling, menus: Layout, known: [Plugin]) -> Bool {
  in_the_way = obstacles.against(ruling, menus)
  report.request == ruling.ask.request
    and report.is_about(menus.items[ruling.ask.asker].id)
    and report.causes.size == in_the_way.size
    and every i, cause in report.causes { cause == cause_of(in_the_way[i], menus, known) }
}

spec fn excuses_a_mistake(report: Report, known: [Plugin]) -> Bool {
  report.is_harmless and report.request is some(request) and catalog.can_never_work(request, known)
}

spec fn tells_of_clash(report: Report, items: [Size], menus: Layout) -> Bool {
  report.topic == :letter_clash
    and not report.is_harmless
    and report.parties == items.map(index => menus.items[index].id)
}

pub fn explain(finding: Finding, menus: Layout, known: [Plugin]) -> Report {
  claim if finding is :refused(ruling) {
    tells_of(result, ruling, menus, known)
  } else {
    result.request is none
  }

  claim if finding is :clash(items) { tells_of_clash(result, items, menus) }
  claim not excuses_a_mistake(result, known)

  report = match finding {
    :refused(ruling) => Report {
      ..explain_refusal(ruling, menus, known),
      request: ruling.ask.request,
      causes: obstacles.against(ruling, menus).map(one => cause_of(one, menus, known)),
    }
    :unplaced(index) => Report {
      topic: :no_menu,
      headline: "{quoted(menus.items[index])} doesn't ask for a menu",
      detail: "So it waits in {fallback_name}.",
    }
    :clash(indexes) => Report {
      topic: :letter_clash,
      headline: "{listed(indexes.map(index => quoted(menus.items[index])))} share the letter "
        + "{menus.items[indexes[0]].letter else panic("a clash has a letter")}",
      detail: "In {path_of(menus.homes[indexes[0]], menus)}, that key no longer picks one item.",
    }
  }

  parties = finding.parties().map(index => menus.items[index].id)
  Report { ..report, parties, is_harmless: finding.is_harmless(menus, known) }
}

// The menu goes by its label and not its path, which may differ from one setup to another.
pub fn explain_swap(pair: Pair, mine: Plugin, known: [Plugin]) -> Report {
  (upper, lower) = (mine.items[pair.upper], mine.items[pair.lower])
  menu = catalog.find(pair.menu, known)?.label else panic("a swap's menu is loaded")
  Report {
    topic: :swap,
    headline: "{quoted(upper)} and {quoted(lower)} change places in {menu}",
    detail: "In the {menu} menu, {quoted(upper)} is meant to be above {quoted(lower)}.",
    parties: [upper.id, lower.id],
  }
}

fn explain_refusal(ruling: Ruling, menus: Layout, known: [Plugin]) -> Report {
  (asker, request) = (ruling.ask.asker, ruling.ask.request)
  name = quoted(menus.items[asker])
  if catalog.is_mistaken(request, known) {
    return explain_mistake(request, menus.items[asker], known)
  }

  anchor = menus.find(request.anchor) else {
    detail = why_missing(request.anchor, known)
    return Report { topic: :missing_anchor, headline: "{name} can't go {request.text()}", detail }
  }

  anchor_name = quoted(menus.items[anchor])
  headline = "{name} can't go {request.relation.name} {anchor_name}"
  match ruling.verdict {
    :not_a_menu => Report { topic: :missing_anchor, headline, detail: "That isn't a menu." }
    :outranked => {
      detail = "It can be in only one menu, and an earlier choice was granted."
      Report { topic: :wrong_menu, headline, detail }
    }
    :elsewhere => Report { topic: :wrong_menu, headline, detail: "They aren't in the same menu." }
    :contradicted([]) => Report { topic: :contradiction, headline, detail: "It names itself." }
    :contradicted(_) => {
      detail = "That would close a loop with what was asked first."
      Report { topic: :contradiction, headline, detail }
    }
    :honored | :missing => panic("only a refusal with an anchor gets here")
  }
}

// This goes by the manifests alone, so that the survey sees it as one problem in every setup.
fn explain_mistake(request: Request, asker: Item, known: [Plugin]) -> Report {
  (name, lacked) = match catalog.find(request.anchor, known) {
    some(anchor) => (quoted(anchor), "menu")
    none => (request.anchor, "item")
  }

  Report {
    topic: :missing_anchor,
    headline: "{quoted(asker)} can't go {request.relation.name} {name}",
    detail: "{owner_name(request.anchor, known)} has no such {lacked}.",
    has_stand_in: asker.place.any(other => {
      (other.relation == :inside) == (request.relation == :inside)
        and not catalog.is_mistaken(other, known)
    }),
  }
}

fn why_missing(id: Str, known: [Plugin]) -> Text {
  item = catalog.find(id, known) else return "No loaded plugin has that id."
  "That's {quoted(item)}, and {owner_name(id, known)} is off."
}

fn cause_of(obstacle: Obstacle, menus: Layout, known: [Plugin]) -> Cause {
  match obstacle {
    :request(link) => {
      (asker, anchor) = (menus.items[link.asker], menus.items[link.anchor])
      wish = "{quoted(asker)} {link.relation.name} {quoted(anchor)}"
      Cause { owner: owner_of(asker.id), text: "{owner_name(asker.id, known)} puts {wish}" }
    }
    :no_menu(index) => {
      item = menus.items[index]
      Cause {
        owner: owner_of(item.id),
        text: "{quoted(item)} is in {path_of(menus.homes[index], menus)}",
      }
    }
  }
}

pub fn owner_name(id: Str, known: [Plugin]) -> Text {
  known.first_where(one => one.id == owner_of(id))?.name else owner_of(id)
}

// A divider's label describes it, and is never shown in a menu, so it gets no quotes.
pub fn quoted(item: Item) -> Text {
  if item.kind == :divider { item.label } else { "“{item.label}”" }
}

pub fn path_of(home: Home, menus: Layout) -> Text {
  if home == :bar { return "the menu bar" }
  around = menus.menus_around(home)
  var names = around.map(menu => menus.items[menu].label)
  if home == :fallback or around.any(menu => menus.homes[menu] == :fallback) {
    names.push(fallback_name)
  }

  names.reversed().join(" › ")
}

// Joins words as in "A, B and C".
pub fn listed(words: [Text]) -> Text {
  if words.size < 2 { return words.join("") }
  "{words[..words.size - 1].join(", ")} and {words[words.size - 1]}"
}
