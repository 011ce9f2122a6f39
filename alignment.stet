// A trace and a legal run, side by side.
import ./definitions/right_alignment
import ./model/costs { Costs }
import ./model/parts { Step }
import ./model/traces { Status }
import ./printing

pub type Move =
  | matched(Step)  // The trace and the run both have it.
  | skipped(Step)  // Only the run has it.
  | extra(Text)    // Only the trace has it.

// How the search ended. If it ran out of budget, a cheaper alignment may exist, but none that costs
// less than the number that it gives.
pub type Search = cheapest | out_of_budget(Int)

pub data Alignment {
  moves: List<Move>,
  cost: Int,
  search: Search,
  status: Status = :finished,
  remaining: List<Step> = [],  // The steps that would complete an open trace's run, in order.
}

// Whether the trace is finished, and follows the procedure. This is exact even if the search ran
// out of budget.
pub fn Alignment.follows(self) -> Bool { @status is :finished and @cost == 0 }

// Whether the trace is open, and some further events, or none, would make it follow the procedure.
// This is exact too.
pub fn Alignment.is_on_track(self) -> Bool { @status is :open and @cost == 0 }

// The cost that the search says no alignment is below.
pub spec fn Alignment.floor(self) -> Int {
  if @search is :out_of_budget(floor) { floor } else { @cost }
}

// Prints the trace and the run in two columns, with the events numbered from 1, and then the cost.
pub Alignment is Shown {
  fn text(self) -> Text {
    var rows: List<List<Text>> = [["#", "trace", "procedure"]], events = 0
    for move in @moves {
      if move is not :skipped(_) { events += 1 }
      rows.push(match move {
        :matched(step) => ["{events}", step.name, step.name]
        :skipped(step) => ["", "-", step.name, "skipped"]
        :extra(name) => ["{events}", name, "-", "extra"]
      })
    }

    printing.in_columns(rows, [:right]) + @remaining_line() + @conclusion()
  }
}

fn Alignment.remaining_line(self) -> Text {
  if @status is :finished { return "" }
  if @remaining.is_empty() { return "The trace is open, and no steps remain.\n" }

  names = @remaining.map(step => step.name).join(", ")
  "The trace is open. Remaining steps: {printing.visible(names)}\n"
}

fn Alignment.conclusion(self) -> Text {
  match @search {
    :cheapest if @follows() => "Cost 0: the trace follows the procedure."
    :cheapest if @is_on_track() => "Cost 0: the trace is on track."
    :cheapest => "Cost {@cost}, which is the lowest possible."
    :out_of_budget(floor) =>
      "Cost {@cost}. The search ran out of budget, and the lowest is at least {floor}."
  }
}

// The budget ran out before it was known whether the trace follows the procedure, or is on track.
pub data Undecided { budget: Size }

pub Undecided is Shown {
  fn text(self) -> Text {
    "a budget of {@budget} wasn't enough to tell whether the trace follows the procedure"
  }
}

// Returns the move's event in the trace, if it has one.
pub fn Move.observed(self) -> Text? {
  match self {
    :matched(step) => step.name
    :skipped(_) => none
    :extra(name) => name
  }
}

// Returns the move's step in the run, if it has one.
pub fn Move.expected(self) -> Text? {
  match self {
    :matched(step) | :skipped(step) => step.name
    :extra(_) => none
  }
}

pub fn Move.cost(self, costs: Costs) -> Int {
  claim result == right_alignment.price_of(self, costs)

  match self {
    :matched(_) => 0
    :skipped(step) => costs.of_skipping(step.name)
    :extra(name) => costs.of_extra(name)
  }
}
