// Facts about alignments that hold whichever search found them.
part of right_alignment

pub proof fn model_side_has_their_names(moves: [Move]) {
  claim model_side(moves) == steps_taken(moves).map(step => step.name)
}

// A trace that follows the procedure can be aligned by matches alone.
pub proof fn following_is_free(procedure: Part, trace: [Text], costs: Costs) {
  require allows(procedure, trace)

  spec goal = any moves: List<Move> {
    is_alignment(procedure, trace, moves) and total_price(moves, costs) == 0
  }

  claim goal

  prove every run: List<Step> {
    if is_run(procedure, 0, run) and run.map(step => step.name) == trace { goal }
  } by {
    matches_keep_both_sides(run, costs)
  }
}

// Once its remaining steps are done, an open alignment is a finished one of the same price.
pub spec fn completed(
  procedure: Part,
  trace: [Text],
  costs: Costs,
  moves: [Move],
  remaining: [Step],
) -> [Move] {
  opaque

  require is_open_alignment(procedure, trace, moves, remaining)
  claim is_alignment(procedure, trace + names_of(remaining), result)
  claim total_price(result, costs) == total_price(moves, costs)

  proof matches_keep_both_sides(remaining, costs)

  moves + remaining.map(step => Move.matched(step))
}

proof fn matches_keep_both_sides(run: [Step], costs: Costs) {
  spec moves = run.map(step => Move.matched(step))

  claim steps_taken(moves) == run
    and observed_side(moves) == run.map(step => step.name)
    and total_price(moves, costs) == 0
}
