// What many traces show about one procedure.
import ./model/parts { Part }
import ./printing

pub type TraceCost =
  | exactly(Int)
  | at_most(Int)  // The search ran out of budget. The trace is known to have a fault.
  | undecided     // The budget ran out before even that was known, so the trace counts for nothing.

// Rows that tie on all else are listed in this order.
pub type DeviationKind =
  | skipped
  | extra
  | misplaced  // A skipped step and an extra event of its name, anywhere in the same trace.

// The kind and the name that a row of deviations is about.
pub type Fault = (DeviationKind, Text)

pub data Deviation {
  kind: DeviationKind,
  name: Text,
  traces: Int = 0,  // The number of traces that have it at least once.
  times: Int = 0,
  cost: Int = 0,  // The total for all of those times.
}

// The path has the position of each part that leads to this one, from the top and counted from 0.
pub data Unused { part: Part, path: List<Int> }

// A name, and the number of open traces in which a step of that name remains.
pub data ToDo { name: Text, traces: Int }

pub data Report {
  costs: List<TraceCost>,  // For each trace, in the order that they were given.
  deviations: List<Deviation>,  // Those in the most traces come first.
  unused: List<Unused>,  // The largest parts that have steps, none of which matched an event.
  open: List<Size> = [],  // The positions in `costs` of the open traces, in order.
  to_do: List<ToDo> = [],  // Those in the most traces come first, and ties go by name.
}

pub Report is Shown {
  fn text(self) -> Text {
    var lines = @headlines()
    cut_short = @costs.count(cost => cost is :at_most(_))
    if cut_short > 0 {
      lines.push("Out of budget, so their deviations may be overstated: {cut_short}")
    }

    undecided = @costs.count(cost => cost is :undecided)
    if undecided > 0 { lines.push("Undecided, and left out below: {undecided}") }
    if not @deviations.is_empty() { lines.push("\n" + deviation_table(@deviations)) }
    if not @open.is_empty() { lines.push("\n" + to_do_table(@to_do)) }
    if not @unused.is_empty() { lines.push("\nNobody used:") }
    for unused in @unused {
      lines.push("  {printing.visible("{unused.part}")} at {unused.path}")
    }

    lines.join("\n")
  }
}

fn Report.headlines(self) -> List<Text> {
  on_track = @open.count(at => @costs[at] == :exactly(0))
  following = @costs.count(cost => cost == :exactly(0)) - on_track
  finished = @costs.size - @open.size
  if @open.is_empty() {
    return ["Traces that follow the procedure: {following} of {finished}"]
  }

  [
    "Finished traces that follow the procedure: {following} of {finished}",
    "Open traces that are on track: {on_track} of {@open.size}",
  ]
}

fn to_do_table(to_do: [ToDo]) -> Text {
  if to_do.is_empty() { return "Still to do: nothing" }

  var rows: List<List<Text>> = [["still to do", "traces"]]
  for row in to_do { rows.push([row.name, "{row.traces}"]) }
  printing.in_columns(rows, [:left, :right]).trim_suffix("\n")
}

fn deviation_table(deviations: [Deviation]) -> Text {
  var rows: List<List<Text>> = [["deviation", "traces", "times", "cost"]]
  for row in deviations {
    rows.push(["{row.kind.name} {row.name}", "{row.traces}", "{row.times}", "{row.cost}"])
  }

  printing.in_columns(rows, [:left, :right, :right, :right]).trim_suffix("\n")
}
