test "the events that a run doesn't match are extra" {
  a = Step { name: "a", number: 1 }
  b = Step { name: "b", number: 2 }
  run = [Planned { step: a, event: 1 }, Planned { step: b, event: none }]
  moves = side_by_side(["x", "a", "y"], run)
  expect moves == [:extra("x"), :matched(a), :skipped(b), :extra("y")]

  costs = Costs { skip: 2, extra: 3, extra_by_name: Map.of_pairs([("y", 7), ("b", 9)]) }
  expect moves.map(move => move.cost(costs)) == [3, 0, 2, 7]
}

test "an alignment prints in two columns, and a name can't break them" {
  pay = Step { name: "pay", number: 1 }
  moves: List<Move> = [
    :matched(pay),
    :skipped(Step { name: "ship", number: 2 }),
    :extra("re\nfund"),
  ]
  expect "{Alignment { moves, cost: 2, search: :cheapest }}" == """
    #  trace    procedure
    1  pay      pay
       -        ship       skipped
    2  re\u{fffd}fund  -          extra
    Cost 2, which is the lowest possible.
    """
}

test "the last line says how the search ended" {
  fitting = Alignment { moves: [], cost: 0, search: :cheapest }
  expect "{fitting}".lines().last() == "Cost 0: the trace follows the procedure."

  cut_short = Alignment { moves: [], cost: 5, search: :out_of_budget(3) }
  expect "{cut_short}".lines().last()
    == "Cost 5. The search ran out of budget, and the lowest is at least 3."
}
