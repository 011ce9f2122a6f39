// A trace and a legal run, side by side.
import ./model/costs { Costs }
import ./search/layout { Planned }

// A step of the procedure. Steps can share a name, so each also has a number, which is its position
// among all of the procedure's parts as they're written, with the whole procedure as 0.
pub data Step { name: Text, number: Size }

pub type Move =
  | matched(Step)  // The trace and the run both have it.
  | skipped(Step)  // Only the run has it.
  | extra(Text)    // Only the trace has it.

// Returns the move's event in the trace, if it has one.
pub fn Move.observed(self) -> Text? {
  match self {
    :matched(step) => step.name
    :skipped(_) => none
    :extra(name) => name
  }
}

// Returns the move's step in the run, if it has one.
pub fn Move.expected(self) -> Text? {
  match self {
    :matched(step) | :skipped(step) => step.name
    :extra(_) => none
  }
}

pub fn Move.cost(self, costs: Costs) -> Int {
  match self {
    :matched(_) => 0
    :skipped(step) => costs.of_skipping(step.name)
    :extra(name) => costs.of_extra(name)
  }
}

pub spec fn observed_side(moves: [Move]) -> [Text] { moves.filter_map(move => move.observed()) }

pub spec fn model_side(moves: [Move]) -> [Text] { moves.filter_map(move => move.expected()) }

// Lays a run beside a trace. Each event that the run doesn't match becomes an extra move.
pub fn side_by_side(trace: [Text], run: [Planned]) -> List<Move> {
  claim observed_side(result) == trace
  claim model_side(result) == layout.names_of(run)

  var moves = List<Move>(), next_event = 0
  for at, planned in run {
    invariant 0 <= next_event <= trace.size
    invariant observed_side(moves) == trace[..next_event]
    invariant model_side(moves) == layout.names_of(run[..at])

    step = Step { name: planned.name, number: planned.node }
    if planned.event is some(event) {
      if trace[event] != step.name {
        panic("a search only matches an event to a step of its name")
      }

      add_extras(edit moves, trace[next_event..event])
      moves.push(:matched(step))
      next_event = event + 1
    } else {
      moves.push(:skipped(step))
    }
  }

  add_extras(edit moves, trace[next_event..])
  moves
}

fn add_extras(edit moves: List<Move>, events: [Text]) {
  claim observed_side(moves) == observed_side(old moves) + events
  claim model_side(moves) == model_side(old moves)

  for at, event in events {
    invariant observed_side(moves) == observed_side(old moves) + events[..at]
    invariant model_side(moves) == model_side(old moves)

    moves.push(:extra(event))
  }
}
