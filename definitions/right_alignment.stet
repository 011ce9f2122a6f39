// Defines an alignment, its price and a floor. The claims of `align` are in these terms, and none
// of this is compiled.
part proofs/right_alignment

import ../alignment { Move }
import ../model/costs { Costs }
import ../model/legal { allows, is_run }
import ../model/parts { Part, Step }
import ../model/traces { Status }

pub spec fn observed_side(moves: [Move]) -> [Text] { moves.filter_map(move => move.observed()) }

pub spec fn model_side(moves: [Move]) -> [Text] { moves.filter_map(move => move.expected()) }

// The model side, with each step's number.
pub spec fn steps_taken(moves: [Move]) -> [Step] { moves.filter_map(move => step_of(move)) }

pub spec fn step_of(move: Move) -> Step? {
  match move {
    :matched(step) | :skipped(step) => step
    :extra(_) => none
  }
}

// The events that would do some steps.
pub spec fn names_of(steps: [Step]) -> [Text] { steps.map(step => step.name) }

pub spec fn price_of(move: Move, costs: Costs) -> Int {
  match move {
    :matched(_) => 0
    :skipped(step) => costs.skip_by_name.get(step.name) else costs.skip
    :extra(name) => costs.extra_by_name.get(name) else costs.extra
  }
}

pub spec fn total_price(moves: [Move], costs: Costs) -> Int {
  moves.sum(move => price_of(move, costs))
}

// Whether these moves are one of the ways to align a finished trace with a procedure.
pub spec fn is_alignment(procedure: Part, trace: [Text], moves: [Move]) -> Bool {
  observed_side(moves) == trace and is_run(procedure, 0, steps_taken(moves))
}

// Whether these moves align a trace with the beginning of a run, which the other steps complete.
pub spec fn is_open_alignment(
  procedure: Part,
  trace: [Text],
  moves: [Move],
  remaining: [Step],
) -> Bool {
  observed_side(moves) == trace and is_run(procedure, 0, steps_taken(moves) + remaining)
}

// Whether no alignment of a trace costs less. If it's open, that has to hold however it goes on.
pub spec fn is_true_floor(
  procedure: Part,
  costs: Costs,
  trace: [Text],
  status: Status,
  floor: Int,
) -> Bool {
  match status {
    :finished => is_floor_if_finished(procedure, costs, trace, floor)
    :open => is_floor_so_far(procedure, costs, trace, floor)
      and is_floor_for_good(procedure, costs, trace, floor)
  }
}

// Whether no alignment with a whole legal run costs less.
pub spec fn is_floor_if_finished(procedure: Part, costs: Costs, trace: [Text], floor: Int) -> Bool {
  every rival: List<Move> {
    if is_alignment(procedure, trace, rival) { floor <= total_price(rival, costs) }
  }
}

// Whether no alignment with a beginning of a legal run costs less. A whole run counts too.
pub spec fn is_floor_so_far(procedure: Part, costs: Costs, trace: [Text], floor: Int) -> Bool {
  every rival: List<Move> {
    every remaining: List<Step> {
      if is_open_alignment(procedure, trace, rival, remaining) {
        floor <= total_price(rival, costs)
      }
    }
  }
}

// Whether no alignment costs less once the trace is finished, whatever further events it has.
pub spec fn is_floor_for_good(procedure: Part, costs: Costs, trace: [Text], floor: Int) -> Bool {
  every further: List<Text> {
    every rival: List<Move> {
      if is_alignment(procedure, trace + further, rival) { floor <= total_price(rival, costs) }
    }
  }
}
