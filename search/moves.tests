import ../model/parts { Step }

test "the events that a run doesn't match are extra" {
  a = Step { name: "a", number: 1 }
  b = Step { name: "b", number: 2 }
  run = [Planned { step: a, event: 1 }, Planned { step: b, event: none }]
  moves = side_by_side(["x", "a", "y"], run)
  expect moves == [:extra("x"), :matched(a), :skipped(b), :extra("y")]

  costs = Costs { skip: 2, extra: 3, extra_by_name: Map.of_pairs([("y", 7), ("b", 9)]) }
  expect moves.map(move => move.cost(costs)) == [3, 0, 2, 7]
}
