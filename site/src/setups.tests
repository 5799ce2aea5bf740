import ./worlds { command, plugins_of }

test "setups are described by what they have in common" {
  plugins = plugins_of([command("a.x"), command("b.x"), command("c.x")])
  expect switched_on(5, plugins).map(one => one.id) == ["a", "c"]
  expect number_of(plugins, ["a"]) == 6
  expect describe([0, 1, 2, 3, 4, 5, 6, 7], plugins) == "in every setup"
  expect describe([1, 3], plugins) == "whenever A is on and C is off"
  expect describe([3, 7], plugins) == "whenever A and B are on"
  expect describe([1, 3, 7], plugins) == "in some setups where A is on"
  expect describe([0, 7], plugins) == "in some setups"
  expect describe([0], []) == "in every setup"
}

// Returns the setups of A, B and C that fit some words, such as "A and B are on and C is off".
fn fitting(words: Str) -> List<Int> {
  var fits: List<Int> = [0, 1, 2, 3, 4, 5, 6, 7], named = List<Int>()
  for word in words.replace(",", "").words() {
    if ["A", "B", "C"].find(word) is some(index) { named.push([1, 2, 4][index]) }
    if word == "on" or word == "off" {
      fits.retain(setup => named.all(bit => (setup / bit % 2 == 1) == (word == "on")))
      named.clear()
    }
  }

  fits
}

test "for any setups of three plugins, the words are true, and say “whenever” if they can" {
  plugins = plugins_of([command("a.x"), command("b.x"), command("c.x")])
  for members in 1..256 {
    chosen = fitting("").filter(setup => ((members >> setup) & 1) == 1)
    words = describe(chosen, plugins)
    fits = fitting(words)
    expect chosen.all(setup => fits.has(setup))
    expect (fits == chosen) == (words.starts_with("whenever ") or words == "in every setup")

    // Nothing that they have in common is left out.
    for clause in ["A on", "A off", "B on", "B off", "C on", "C off"] {
      narrower = fitting(clause)
      expect chosen.all(setup => narrower.has(setup)) == fits.all(setup => narrower.has(setup))
    }
  }
}

test "a setup's number leads back to the plugins that are on" (is_off: [Bool; 8]) {
  plugins = plugins_of(List.filled_by(8, index => command("p{index}.x")))
  off = plugins.filter(one => is_off[one.id[1] - '0']).map(one => one.id)
  expect switched_on(number_of(plugins, off), plugins) == plugins.filter(one => not off.has(one.id))
}

test "the nearest setup is the one that takes the fewest switches" {
  expect nearest([3, 12], 4) == 12 and nearest([], 4) is none
}
