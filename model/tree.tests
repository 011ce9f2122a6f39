test "nodes are numbered as they're written, and know their cheapest run" {
  part: Part = :sequence([:choice([:step("a"), :step("b")]), :repeat(:step("a"), :step("c"))])
  tree = Tree.new(part, Costs { skip: 2, skip_by_name: Map.of_pairs([("a", 5)]) })
  expect tree.nodes.map(node => node.end) == [7, 4, 3, 4, 7, 6, 7]
  expect tree.skip_costs == [7, 2, 5, 2, 5, 5, 2]
  expect tree.lead_costs == [0, 0, 0, 0, 2, 2, 7]
  expect tree.names["a"].steps == [2, 5]
  expect tree.path_to(5) == [1, 0]
}

test "a name is contested if two parallel branches have it" {
  twice: Part = :sequence([:step("a"), :step("a"), :step("b")])
  part: Part = :sequence([:parallel([twice, :step("c"), :choice([:step("b")])]), :step("c")])
  tree = Tree.new(part, Costs {})
  expect tree.names.filter(((_, name) => name.is_contested)).keys() == ["b"]
}
