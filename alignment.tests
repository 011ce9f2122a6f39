test "an alignment prints in two columns, and a name can't break them" {
  pay = Step { name: "pay", number: 1 }
  moves: List<Move> = [
    :matched(pay),
    :skipped(Step { name: "ship", number: 2 }),
    :extra("re\nfund"),
  ]
  expect "{Alignment { moves, cost: 2, search: :cheapest }}" == """
    #  trace    procedure
    1  pay      pay
       -        ship       skipped
    2  re\u{fffd}fund  -          extra
    Cost 2, which is the lowest possible.
    """
}

test "the last line says how the search ended" {
  fitting = Alignment { moves: [], cost: 0, search: :cheapest }
  expect "{fitting}".lines().last() == "Cost 0: the trace follows the procedure."

  cut_short = Alignment { moves: [], cost: 5, search: :out_of_budget(3) }
  expect "{cut_short}".lines().last()
    == "Cost 5. The search ran out of budget, and the lowest is at least 3."
}
