// A trace and a legal run, side by side.
import ./model/costs { Costs }
import ./model/legal { allows, is_run }
import ./model/parts { Part, Step }
import ./model/traces { Status }
import ./printing
import ./search/layout { Planned }

pub type Move =
  | matched(Step)  // The trace and the run both have it.
  | skipped(Step)  // Only the run has it.
  | extra(Text)    // Only the trace has it.

// How the search ended. If it ran out of budget, a cheaper alignment may exist, but none that costs
// less than the number that it gives.
pub type Search = cheapest | out_of_budget(Int)

pub data Alignment {
  moves: List<Move>,
  cost: Int,
  search: Search,
  status: Status = :finished,
  remaining: List<Step> = [],  // The steps that would complete an open trace's run, in order.
}

// Whether the trace is finished, and follows the procedure. This is exact even if the search ran
// out of budget.
pub fn Alignment.follows(self) -> Bool { @status is :finished and @cost == 0 }

// Whether the trace is open, and some further events, or none, would make it follow the procedure.
// This is exact too.
pub fn Alignment.is_on_track(self) -> Bool { @status is :open and @cost == 0 }

// The cost that the search says no alignment is below.
pub spec fn Alignment.floor(self) -> Int {
  if @search is :out_of_budget(floor) { floor } else { @cost }
}

// Prints the trace and the run in two columns, with the events numbered from 1, and then the cost.
pub Alignment is Shown {
  fn text(self) -> Text {
    var rows: List<List<Text>> = [["#", "trace", "procedure"]], events = 0
    for move in @moves {
      if move is not :skipped(_) { events += 1 }
      rows.push(match move {
        :matched(step) => ["{events}", step.name, step.name]
        :skipped(step) => ["", "-", step.name, "skipped"]
        :extra(name) => ["{events}", name, "-", "extra"]
      })
    }

    printing.in_columns(rows, [:right]) + @remaining_line() + @conclusion()
  }
}

fn Alignment.remaining_line(self) -> Text {
  if @status is :finished { return "" }
  if @remaining.is_empty() { return "The trace is open, and no steps remain.\n" }

  names = @remaining.map(step => step.name).join(", ")
  "The trace is open. Remaining steps: {printing.visible(names)}\n"
}

fn Alignment.conclusion(self) -> Text {
  match @search {
    :cheapest if @follows() => "Cost 0: the trace follows the procedure."
    :cheapest if @is_on_track() => "Cost 0: the trace is on track."
    :cheapest => "Cost {@cost}, which is the lowest possible."
    :out_of_budget(floor) =>
      "Cost {@cost}. The search ran out of budget, and the lowest is at least {floor}."
  }
}

// The budget ran out before it was known whether the trace follows the procedure, or is on track.
pub data Undecided { budget: Size }

pub Undecided is Shown {
  fn text(self) -> Text {
    "a budget of {@budget} wasn't enough to tell whether the trace follows the procedure"
  }
}

// Returns the move's event in the trace, if it has one.
pub fn Move.observed(self) -> Text? {
  match self {
    :matched(step) => step.name
    :skipped(_) => none
    :extra(name) => name
  }
}

// Returns the move's step in the run, if it has one.
pub fn Move.expected(self) -> Text? {
  match self {
    :matched(step) | :skipped(step) => step.name
    :extra(_) => none
  }
}

pub fn Move.cost(self, costs: Costs) -> Int {
  match self {
    :matched(_) => 0
    :skipped(step) => costs.of_skipping(step.name)
    :extra(name) => costs.of_extra(name)
  }
}

pub spec fn observed_side(moves: [Move]) -> [Text] { moves.filter_map(move => move.observed()) }

pub spec fn model_side(moves: [Move]) -> [Text] { moves.filter_map(move => move.expected()) }

// The model side, with each step's number.
pub spec fn steps_taken(moves: [Move]) -> [Step] { moves.filter_map(move => step_of(move)) }

pub spec fn step_of(move: Move) -> Step? {
  match move {
    :matched(step) | :skipped(step) => step
    :extra(_) => none
  }
}

pub proof fn model_side_has_their_names(moves: [Move]) {
  claim model_side(moves) == steps_taken(moves).map(step => step.name)
}

pub spec fn price_of(move: Move, costs: Costs) -> Int {
  match move {
    :matched(_) => 0
    :skipped(step) => costs.skip_by_name.get(step.name) else costs.skip
    :extra(name) => costs.extra_by_name.get(name) else costs.extra
  }
}

pub spec fn total_price(moves: [Move], costs: Costs) -> Int {
  moves.sum(move => price_of(move, costs))
}

// Whether these moves align a trace with the beginning of a run, which the other steps complete.
pub spec fn is_open_alignment(
  procedure: Part,
  trace: [Text],
  moves: [Move],
  remaining: [Step],
) -> Bool {
  observed_side(moves) == trace and is_run(procedure, 0, steps_taken(moves) + remaining)
}

// Whether no alignment with a beginning of a legal run costs less. A whole run counts too.
pub spec fn is_floor_so_far(procedure: Part, costs: Costs, trace: [Text], floor: Int) -> Bool {
  every rival: List<Move> {
    every remaining: List<Step> {
      if is_open_alignment(procedure, trace, rival, remaining) {
        floor <= total_price(rival, costs)
      }
    }
  }
}

// Whether these moves are one of the ways to align a finished trace with a procedure.
pub spec fn is_alignment(procedure: Part, trace: [Text], moves: [Move]) -> Bool {
  observed_side(moves) == trace and is_run(procedure, 0, steps_taken(moves))
}

// Whether no alignment costs less once the trace is finished, whatever further events it has.
pub spec fn is_floor_for_good(procedure: Part, costs: Costs, trace: [Text], floor: Int) -> Bool {
  every further: List<Text> {
    every rival: List<Move> {
      if is_alignment(procedure, trace + further, rival) { floor <= total_price(rival, costs) }
    }
  }
}

// A trace that follows the procedure can be aligned by matches alone.
pub proof fn following_is_free(procedure: Part, trace: [Text], costs: Costs) {
  require allows(procedure, trace)

  spec goal = any moves: List<Move> {
    is_alignment(procedure, trace, moves) and total_price(moves, costs) == 0
  }

  claim goal

  prove every run: List<Step> {
    if is_run(procedure, 0, run) and run.map(step => step.name) == trace { goal }
  } by {
    matches_keep_both_sides(run, costs)
  }
}

// The events that would do some steps.
pub spec fn names_of(steps: [Step]) -> [Text] { steps.map(step => step.name) }

// Once its remaining steps are done, an open alignment is a finished one of the same price.
pub spec fn completed(
  procedure: Part,
  trace: [Text],
  costs: Costs,
  moves: [Move],
  remaining: [Step],
) -> [Move] {
  opaque

  require is_open_alignment(procedure, trace, moves, remaining)
  claim is_alignment(procedure, trace + names_of(remaining), result)
  claim total_price(result, costs) == total_price(moves, costs)

  proof matches_keep_both_sides(remaining, costs)

  moves + remaining.map(step => Move.matched(step))
}

proof fn matches_keep_both_sides(run: [Step], costs: Costs) {
  spec moves = run.map(step => Move.matched(step))

  claim steps_taken(moves) == run
    and observed_side(moves) == run.map(step => step.name)
    and total_price(moves, costs) == 0
}

// A move that costs nothing is a match, so moves that cost nothing have the same two sides.
pub fn total_cost(moves: [Move], costs: Costs) -> Int {
  claim result == moves.sum(move => price_of(move, costs))
  claim result >= 0 and (result == 0) == moves.all(move => move is :matched(_))
  claim if result == 0 { observed_side(moves) == model_side(moves) }

  var total = 0
  for move in moves { total += move.cost(costs) }
  total
}

// Lays a run beside a trace. Each event that the run doesn't match becomes an extra move.
pub fn side_by_side(trace: [Text], run: [Planned]) -> List<Move> {
  claim observed_side(result) == trace
  claim steps_taken(result) == layout.steps_of(run)

  var moves = List<Move>(), next_event = 0
  for planned in run {
    invariant observed_side(moves) == trace[..next_event]

    step = planned.step
    if planned.event is some(event) {
      if trace[event] != step.name {
        panic("a search only matches an event to a step of its name")
      }

      add_extras(edit moves, trace[next_event..event])
      moves.push(:matched(step))
      next_event = event + 1
    } else {
      moves.push(:skipped(step))
    }
  }

  add_extras(edit moves, trace[next_event..])
  moves
}

fn add_extras(edit moves: List<Move>, events: [Text]) {
  claim observed_side(moves) == observed_side(old moves) + events
  claim steps_taken(moves) == steps_taken(old moves)

  for event in events { moves.push(:extra(event)) }
}
