// Shows that every alignment has a plan of the same price, so a floor under the plans is a floor
// under the alignments.
import ../../alignment { Move }
import ../../definitions/right_alignment {
  is_alignment, is_floor_for_good, is_floor_so_far, is_open_alignment, is_true_floor, names_of,
  observed_side, steps_taken, total_price,
}
import ../../model/costs { Costs }
import ../../model/legal { allows, allows_so_far, is_faultless }
import ../../model/parts { Part, Step }
import ../../model/traces { Status }
import ../../model/tree as trees { Tree }
import ../basics { Event, cost_of_unknown, events_of }
import ../layout { Planned, steps_of }
import ./plan { Plan, all_extra, at_start, is_floor, is_plan, longest_list, stays_a_floor }
import ./runs { is_in_order, matches_in, net_of }

// Whether a search's floor is one for a whole trace, with the events that the search never saw.
spec fn is_floor_of_trace(
  tree: Tree,
  costs: Costs,
  trace: [Text],
  status: Status,
  floor: Int,
) -> Bool {
  trace.size <= Size.largest()
    and stays_a_floor(
      tree,
      events_of(tree, trace),
      status,
      floor - cost_of_unknown(tree, costs, trace),
    )
}

// A search's floor is one for every alignment, so it can't be above zero for a faultless trace.
pub proof fn floor_holds(
  tree: Tree,
  part: Part,
  costs: Costs,
  trace: [Text],
  status: Status,
  floor: Int,
) {
  require tree.has_part(trees.root, part), tree.has_costs(costs), trace.size <= longest_list
  require is_floor_of_trace(tree, costs, trace, status, floor)

  claim is_true_floor(part, costs, trace, status, floor)
  claim if is_faultless(part, trace, status) { floor <= 0 }

  if status is :open {
    open_floor_holds(tree, part, costs, trace, floor)
  } else {
    prove every rival: List<Move> {
      if is_alignment(part, trace, rival) { floor <= total_price(rival, costs) }
    } by {
      floor_holds_later(tree, part, costs, trace, status, floor, [], rival)
    }

    if allows(part, trace) { right_alignment.following_is_free(part, trace, costs) }
  }
}

// A floor holds for the trace as it is and, if it's open, with any further events.
proof fn floor_holds_later(
  tree: Tree,
  part: Part,
  costs: Costs,
  trace: [Text],
  status: Status,
  floor: Int,
  further: [Text],
  rival: [Move],
) {
  require tree.has_part(trees.root, part), tree.has_costs(costs)
  require is_floor_of_trace(tree, costs, trace, status, floor),
    status is :open or further.is_empty()
  require trace.size <= longest_list, further.size <= longest_list
  require is_alignment(part, trace + further, rival)

  claim floor <= total_price(rival, costs)

  future = future_of(tree, trace, further)
  prove plan.is_future(events_of(tree, trace), status, future)
  floor_holds_for(tree, part, costs, trace + further, floor, rival)
}

proof fn open_floor_holds(tree: Tree, part: Part, costs: Costs, trace: [Text], floor: Int) {
  require tree.has_part(trees.root, part), tree.has_costs(costs), trace.size <= longest_list
  require is_floor_of_trace(tree, costs, trace, :open, floor)

  claim is_floor_so_far(part, costs, trace, floor) and is_floor_for_good(part, costs, trace, floor)
  claim if allows_so_far(part, trace) { floor <= 0 }

  prove every further: List<Text> {
    every rival: List<Move> {
      if is_alignment(part, trace + further, rival) { floor <= total_price(rival, costs) }
    }
  } by {
    floor_holds_later(tree, part, costs, trace, :open, floor, further, rival)
  }

  prove every rival: List<Move> {
    every remaining: List<Step> {
      if is_open_alignment(part, trace, rival, remaining) { floor <= total_price(rival, costs) }
    }
  } by {
    whole = right_alignment.completed(part, trace, costs, rival, remaining)
    floor_holds_later(tree, part, costs, trace, :open, floor, names_of(remaining), whole)
  }

  prove every further: List<Text> {
    if allows(part, trace + further) { floor <= 0 }
  } by {
    right_alignment.following_is_free(part, trace + further, costs)
  }
}

spec fn future_of(tree: Tree, trace: [Text], further: [Text]) -> [Event] {
  opaque

  require trace.size + further.size <= Size.largest()
  decreases further.size
  claim events_of(tree, trace + further) == events_of(tree, trace) + result
    and result.size <= further.size

  last = further.last() else return []
  before = further[..further.size - 1]
  position = trace.size + before.size
  prove (trace + further)[..position] == trace + before
  earlier = future_of(tree, trace, before)
  if tree.names.position(last) is some(name) {
    earlier + [Event { position, name }]
  } else {
    earlier
  }
}

proof fn floor_holds_for(
  tree: Tree,
  part: Part,
  costs: Costs,
  trace: [Text],
  floor: Int,
  rival: [Move],
) {
  require tree.has_part(trees.root, part), tree.has_costs(costs), trace.size <= Size.largest()
  require is_floor(tree, events_of(tree, trace), floor - cost_of_unknown(tree, costs, trace))
  require is_alignment(part, trace, rival)

  claim floor <= total_price(rival, costs)

  run = run_of(tree, costs, rival)
  runs.run_has_plan(tree, trees.root, part, run)
  prove every whole: Plan {
    if is_plan(tree, trees.root, at_start, whole) and runs.stands_for(tree, whole, run, :done) {
      floor <= total_price(rival, costs)
    }
  }
}

// The steps of some moves, each with the position of its event.
spec fn run_of(tree: Tree, costs: Costs, moves: [Move]) -> [Planned] {
  opaque
  spec trace = observed_side(moves)

  require tree.has_costs(costs), trace.size <= Size.largest()
  decreases moves.size

  spec events = events_of(tree, trace)

  claim steps_of(result) == steps_taken(moves) and is_in_order(result)
  claim every planned in result {
    if planned.event is some(position) { position < trace.size }
  }

  claim every event: Event {
    matches_in(tree, result, event) <= if events.has(event) { 1 } else { 0 }
  }

  claim if runs.are_known(tree, result) {
    total_price(moves, costs)
      == cost_of_unknown(tree, costs, trace)
        + all_extra(events, tree.prices())
        + net_of(tree, result)
  }

  last = moves.last() else return []
  before = moves[..moves.size - 1]
  run = run_of(tree, costs, before)
  prove trace[..observed_side(before).size] == observed_side(before)
  match last {
    :matched(step) => run + [Planned { step, event: observed_side(before).size }]
    :skipped(step) => run + [Planned { step, event: none }]
    :extra(_) => run
  }
}
