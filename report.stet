// What many traces show about one procedure.
import printf
import unicode
import ./model/parts { Part }

pub type TraceCost =
  | exactly(Int)
  | at_most(Int)  // The search ran out of budget. The trace doesn't follow the procedure.
  | undecided     // The budget ran out before even that was known, so the trace counts for nothing.

pub type DeviationKind = skipped | extra

pub data Deviation {
  kind: DeviationKind,
  name: Text,
  traces: Int = 0,  // The number of traces that have it at least once.
  times: Int = 0,
  cost: Int = 0,  // The total for all of those times.
}

// The path has the position of each part that leads to this one, from the top and counted from 0.
pub data Unused { part: Part, path: List<Int> }

pub data Report {
  costs: List<TraceCost>,  // For each trace, in the order that they were given.
  deviations: List<Deviation>,  // Those in the most traces come first.
  unused: List<Unused>,  // The largest parts that have steps, none of which matched an event.
}

pub Report is Shown {
  fn text(self) -> Text {
    following = @costs.count(cost => cost == :exactly(0))
    var lines: List<Text> = ["Traces that follow the procedure: {following} of {@costs.size}"]

    cut_short = @costs.count(cost => cost is :at_most(_))
    if cut_short > 0 {
      lines.push("Out of budget, so their deviations may be overstated: {cut_short}")
    }

    undecided = @costs.count(cost => cost is :undecided)
    if undecided > 0 { lines.push("Undecided, and left out below: {undecided}") }
    if not @deviations.is_empty() { lines.push("\n" + deviation_table(@deviations)) }
    if not @unused.is_empty() { lines.push("\nNobody used:") }
    for unused in @unused {
      lines.push("  {printf.replace_control_chars("{unused.part}")} at {unused.path}")
    }

    lines.join("\n")
  }
}

fn deviation_table(deviations: [Deviation]) -> Text {
  var rows: List<List<Text>> = [["deviation", "traces", "times", "cost"]]
  for row in deviations {
    rows.push(["{row.kind.name} {row.name}", "{row.traces}", "{row.times}", "{row.cost}"])
  }

  unicode.format_table(rows, [:left, :right, :right, :right]).trim_suffix("\n")
}
