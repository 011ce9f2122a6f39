// Turns a run that has been laid out into an alignment's moves, and prices them.
import ../alignment { Move }
import ../definitions/right_alignment { model_side, observed_side, price_of, steps_taken }
import ../model/costs { Costs }
import ./layout { Planned }

// Lays a run beside a trace. Each event that the run doesn't match becomes an extra move.
pub fn side_by_side(trace: [Text], run: [Planned]) -> List<Move> {
  claim observed_side(result) == trace
  claim steps_taken(result) == layout.steps_of(run)

  var moves = List<Move>(), next_event = 0
  for planned in run {
    invariant observed_side(moves) == trace[..next_event]

    step = planned.step
    if planned.event is some(event) {
      if trace[event] != step.name {
        panic("a search only matches an event to a step of its name")
      }

      add_extras(edit moves, trace[next_event..event])
      moves.push(:matched(step))
      next_event = event + 1
    } else {
      moves.push(:skipped(step))
    }
  }

  add_extras(edit moves, trace[next_event..])
  moves
}

fn add_extras(edit moves: List<Move>, events: [Text]) {
  claim observed_side(moves) == observed_side(old moves) + events
  claim steps_taken(moves) == steps_taken(old moves)

  for event in events { moves.push(:extra(event)) }
}

// A move that costs nothing is a match, so moves that cost nothing have the same two sides.
pub fn total_cost(moves: [Move], costs: Costs) -> Int {
  claim result == moves.sum(move => price_of(move, costs))
  claim result >= 0 and (result == 0) == moves.all(move => move is :matched(_))
  claim if result == 0 { observed_side(moves) == model_side(moves) }

  var total = 0
  for move in moves { total += move.cost(costs) }
  total
}
