// What many traces show about one procedure.
import printf
import unicode
import ./alignment { Alignment }
import ./model/costs { Costs }
import ./model/parts { Part }
import ./model/tree as trees { NodeId, Tree }

pub type TraceCost =
  | exactly(Int)
  | at_most(Int)  // The search ran out of budget. The trace doesn't follow the procedure.
  | undecided     // The budget ran out before even that was known, so the trace counts for nothing.

pub type DeviationKind = skipped | extra

pub data Deviation {
  kind: DeviationKind,
  name: Text,
  traces: Int = 0,  // The number of traces that have it at least once.
  times: Int = 0,
  cost: Int = 0,  // The total for all of those times.
}

// The path has the position of each part that leads to this one, from the top and counted from 0.
pub data Unused { part: Part, path: List<Int> }

pub data Report {
  costs: List<TraceCost>,  // For each trace, in the order that they were given.
  deviations: List<Deviation>,  // Those in the most traces come first.
  unused: List<Unused>,  // The largest parts that have steps, none of which matched an event.
}

// Adds up alignments for a Report.
pub type Tally {
  deviations: Map<(DeviationKind, Text), Deviation> = Map(),
  used: Set<NodeId> = Set(),
}

pub fn Tally.new() -> Tally { Tally {} }

// Counts an alignment that `copies` traces have.
pub fn Tally.add(edit self, alignment: Alignment, copies: Size, costs: Costs) {
  var seen = Set<(DeviationKind, Text)>()
  for move in alignment.moves {
    key: (DeviationKind, Text) = match move {
      :matched(step) => {
        @used.add(step.number)
        continue
      }
      :skipped(step) => (:skipped, step.name)
      :extra(name) => (:extra, name)
    }

    edit deviation = @deviations.get_or_insert(key, Deviation { kind: key.0, name: key.1 })
    if seen.add(key) { deviation.traces += copies }
    deviation.times += copies
    deviation.cost += copies * move.cost(costs)
  }
}

pub fn Tally.ranked_deviations(self) -> List<Deviation> {
  @deviations.values().sorted_by(each => (-each.traces, -each.times, each.name[..], Int(each.kind)))
}

pub fn Tally.unused_parts(self, whole: Part, tree: Tree) -> List<Unused> {
  var unused = List<Unused>(), id = trees.root
  while id < tree.nodes.size {
    end = tree.nodes[id].end
    if any inner in id..end { @used.has(inner) } {
      id += 1
      continue
    }

    if tree.nodes[id..end].any(node => node.kind is :step(_)) {
      path = tree.path_to(id)
      unused.push(Unused { part: parts.part_at(whole, path), path })
    }

    id = end
  }

  unused
}

pub Report is Shown {
  fn text(self) -> Text {
    following = @costs.count(cost => cost == :exactly(0))
    var lines: List<Text> = ["Traces that follow the procedure: {following} of {@costs.size}"]

    cut_short = @costs.count(cost => cost is :at_most(_))
    if cut_short > 0 {
      lines.push("Out of budget, so their deviations may be overstated: {cut_short}")
    }

    undecided = @costs.count(cost => cost is :undecided)
    if undecided > 0 { lines.push("Undecided, and left out below: {undecided}") }
    if not @deviations.is_empty() { lines.push("\n" + deviation_table(@deviations)) }
    if not @unused.is_empty() { lines.push("\nNobody used:") }
    for unused in @unused {
      lines.push("  {printf.replace_control_chars("{unused.part}")} at {unused.path}")
    }

    lines.join("\n")
  }
}

fn deviation_table(deviations: [Deviation]) -> Text {
  var rows: List<List<Text>> = [["deviation", "traces", "times", "cost"]]
  for row in deviations {
    rows.push(["{row.kind.name} {row.name}", "{row.traces}", "{row.times}", "{row.cost}"])
  }

  unicode.format_table(rows, [:left, :right, :right, :right]).trim_suffix("\n")
}
