// A setup is one way to switch the other plugins on and off. Setups are numbered so that bit n says
// whether plugin n is on.
import ./plugin { Plugin }
import ./reports { listed }

pub fn count(plugins: [Plugin]) -> Int { 1 << plugins.size }

pub fn is_on(setup: Int, plugin_index: Int) -> Bool { ((setup >> plugin_index) & 1) == 1 }

pub fn switched_on(setup: Int, plugins: [Plugin]) -> List<Plugin> {
  claim every one in result { plugins.has(one) }

  var on = List<Plugin>()
  for index, one in plugins {
    if is_on(setup, index) { on.push(one) }
  }

  on
}

pub fn number_of(plugins: [Plugin], off: [Text]) -> Int {
  var setup = 0
  for index, one in plugins {
    if not off.has(one.id) { setup += 1 << index }
  }

  setup
}

pub fn name(setup: Int, plugins: [Plugin]) -> Text {
  if setup == 0 { return "No other plugins" }
  listed(switched_on(setup, plugins).map(one => one.name))
}

// Returns the one of these setups that takes the fewest switches to reach.
pub fn nearest(chosen: [Int], from: Int) -> Int? {
  chosen.min_by(setup => (setup ^ from).count_ones())
}

// Says what some setups have in common, as in "whenever Git is on and Linter is off". It says
// "whenever" only if every setup that fits the words is among them.
pub fn describe(chosen: [Int], plugins: [Plugin]) -> Text {
  var on = List<Text>(), off = List<Text>()
  for index, one in plugins {
    if chosen.all(setup => is_on(setup, index)) { on.push(one.name) }
    if chosen.all(setup => not is_on(setup, index)) { off.push(one.name) }
  }

  is_every_fit = (chosen.size << (on.size + off.size)) == count(plugins)
  common = [clause(on, "on"), clause(off, "off")].filter_map(it => it).join(" and ")
  match (is_every_fit, common.is_empty()) {
    (true, true) => "in every setup"
    (true, false) => "whenever {common}"
    (false, true) => "in some setups"
    (false, false) => "in some setups where {common}"
  }
}

fn clause(names: [Text], state: Str) -> Text? {
  if names.is_empty() { return none }
  "{listed(names)} {if names.size == 1 { "is" } else { "are" }} {state}"
}
