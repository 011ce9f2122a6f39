// Aligns traces of large procedures in the built package, and prints how long each took.
import howfar { Procedure, one_or_more }
import ../tests/measuring { branches, numbered_steps, measure, nested, notifying_branches, settle }

fn follow_branches_in_turn(count: Size) {
  runs = List<List<Text>>.filled_by(count, i => ["begin{i}", "notify", "end{i}"])
  procedure = Procedure.new(:parallel(runs.map(run => howfar.steps(run))))
  if not procedure.align(runs.flat_map(run => run)).follows() {
    panic("a faultless trace has a cost")
  }
}

fn main() {
  for faults in [0, 3, 10, 40] {
    settle("a sequence", numbered_steps("step", 200), 200, faults, :plain)
    settle("40 branches", branches(40, 5), 200, faults, :stretches)
    settle("200 branches", branches(200, 1), 200, faults, :stretches)
    settle("10 repeated branches", one_or_more(branches(10, 4)), 200, faults, :stretches)
    settle("nested repeats", one_or_more(nested(4, "part")), 200, faults, :stretches)
    settle("4 repeated notifying branches", one_or_more(notifying_branches(4)), 200, faults, :plain)
    settle("10 notifying branches", notifying_branches(10), 50, faults, :original_run)

    // These can use up the budget.
    _ = measure(
      "8 repeated notifying branches",
      one_or_more(notifying_branches(8)),
      200,
      faults,
      :original_run,
    )
    _ = measure("40 notifying branches", notifying_branches(40), 200, faults, :original_run)
    _ = measure(
      "50 equal branches",
      :parallel(List.filled(50, numbered_steps("step", 4))),
      200,
      faults,
      :original_run,
    )
  }

  settle("100 notifying branches", notifying_branches(100), 500, 0, :original_run)

  // These are too wide for the first pass, which is free of the budget.
  settle("2,000 branches", branches(2_000, 1), 2_000, 40, :original_run)
  follow_branches_in_turn(300)
}
