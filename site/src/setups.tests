import ./worlds { command, plugins_of }

test "setups are described by what they have in common" {
  plugins = plugins_of([command("a.x"), command("b.x"), command("c.x")])
  expect switched_on(5, plugins).map(one => one.id) == ["a", "c"]
  expect number_of(plugins, ["a"]) == 6
  expect describe([0, 1, 2, 3, 4, 5, 6, 7], plugins) == "in every setup"
  expect describe([1, 3], plugins) == "whenever A is on and C is off"
  expect describe([3, 7], plugins) == "whenever A and B are on"
  expect describe([1, 3, 7], plugins) == "in some setups where A is on"
  expect describe([0, 7], plugins) == "in some setups"
  expect describe([0], []) == "in every setup"
}
