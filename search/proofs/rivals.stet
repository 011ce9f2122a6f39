// Shows that every alignment has a plan of the same price, so a floor under the plans is a floor
// under the alignments.
import ../../alignment { Move, observed_side, steps_taken, total_price }
import ../../model/costs { Costs }
import ../../model/parts { Part }
import ../../model/tree as trees { Tree }
import ../basics { Event, cost_of_unknown, events_of }
import ../layout { Planned, steps_of }
import ./plan { Plan, all_extra, at_start, is_floor, is_plan }
import ./runs { is_in_order, matches_in, net_of }

pub proof fn floor_holds_for(
  tree: Tree,
  part: Part,
  costs: Costs,
  trace: [Text],
  floor: Int,
  rival: [Move],
) {
  require tree.has_part(trees.root, part), tree.has_costs(costs), trace.size <= Size.largest()
  require is_floor(tree, events_of(tree, trace), floor - cost_of_unknown(tree, costs, trace))
  require alignment.is_alignment(part, trace, rival)

  claim floor <= total_price(rival, costs)

  run = run_of(tree, costs, rival)
  runs.run_has_plan(tree, trees.root, part, run)
  prove every whole: Plan {
    if is_plan(tree, trees.root, at_start, whole) and runs.stands_for(tree, whole, run, :done) {
      floor <= total_price(rival, costs)
    }
  }
}

// The steps of some moves, each with the position of its event.
spec fn run_of(tree: Tree, costs: Costs, moves: [Move]) -> [Planned] {
  opaque
  spec trace = observed_side(moves)

  require tree.has_costs(costs), trace.size <= Size.largest()
  decreases moves.size

  spec events = events_of(tree, trace)

  claim steps_of(result) == steps_taken(moves) and is_in_order(result)
  claim every planned in result {
    if planned.event is some(position) { position < trace.size }
  }

  claim every event: Event {
    matches_in(tree, result, event) <= if events.has(event) { 1 } else { 0 }
  }

  claim if runs.are_known(tree, result) {
    total_price(moves, costs)
      == cost_of_unknown(tree, costs, trace)
        + all_extra(events, tree.prices())
        + net_of(tree, result)
  }

  last = moves.last() else return []
  before = moves[..moves.size - 1]
  run = run_of(tree, costs, before)
  prove trace[..observed_side(before).size] == observed_side(before)
  match last {
    :matched(step) => run + [Planned { step, event: observed_side(before).size }]
    :skipped(step) => run + [Planned { step, event: none }]
    :extra(_) => run
  }
}
