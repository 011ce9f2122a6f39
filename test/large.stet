// Aligns large traces in the built package, checks their costs, and prints how long each took.
import howfar { Alignment, Costs, Part, Procedure, one_or_more, optional }
import random
import ../tests/plain
import ../tests/samples { any_run, damaged }
import ../tests/stretches

fn chain(prefix: Str, size: Size) -> Part { howfar.steps(List.filled_by(size, i => "{prefix}{i}")) }

fn branches(count: Size, size: Size) -> Part {
  :parallel(List.filled_by(count, i => chain("branch{i}.", size)))
}

// Every branch has a step named "notify", so they can't be aligned separately.
fn notifying_branches(count: Size) -> Part {
  :parallel(List.filled_by(count, i => Part.sequence([
    chain("before{i}.", 2),
    :step("notify"),
    chain("after{i}.", 2),
  ])))
}

// allow(may-not-terminate): the depth counts down to 0.
fn nested(depth: Int, name: Str) -> Part {
  if depth == 0 { return chain(name, 2) }
  inner: Part = :parallel([nested(depth - 1, "{name}l"), nested(depth - 1, "{name}r")])
  :repeat(:sequence([optional(:step("{name}in")), inner]), :step("{name}back"))
}

data Recording { run: List<Text>, trace: List<Text> }

// Joins runs of the part until there are at least `size` events, and then adds the faults.
fn recording_of(seed: Int, part: Part, size: Size, faults: Int) -> Recording {
  var rng = random.new(seed), run = List<Text>()
  while run.size < size { run.append(any_run(edit rng, part)) }
  Recording { run, trace: damaged(edit rng, run, faults) }
}

// What an alignment is compared with. The two plain versions give the lowest cost. Where neither
// can cope, the run that the trace was made from gives a cost that the lowest isn't above.
type Judge = stretches | plain | original_run

fn measure(title: Str, part: Part, size: Size, faults: Int, judge: Judge) -> Alignment {
  Recording { run, trace } = recording_of(1, part, size, faults)
  start = Clock.monotonic()
  alignment = Procedure.new(part).align(trace)
  took = Clock.monotonic() - start
  Console.print("{title}, {trace.size} events: cost {alignment.cost}, {alignment.search}, {took}")

  // Undoing a fault takes at most a skip and an extra.
  if alignment.cost > 2 * faults { panic("{title} costs more than its faults") }

  known = match judge {
    :stretches => stretches.lowest_cost(part, Costs {}, trace) else panic("{title} shares a name")
    :plain => plain.lowest_cost(part, Costs {}, trace)
    :original_run => distance(run, trace)
  }

  floor = if alignment.search is :out_of_budget(lowest) { lowest } else { alignment.cost }
  if floor > known {
    panic("{title} rules out a cost of {known}, which is possible")
  }

  if judge is not :original_run and alignment.cost < known { panic("{title} should cost {known}") }
  alignment
}

// Returns the fewest skips and extras that turn a run into a trace.
fn distance(run: [Text], trace: [Text]) -> Int {
  var row = List.filled_by(trace.size + 1, at => at)
  for step in run {
    var diagonal = row[0]
    row[0] += 1
    for at, event in trace {
      above = row[at + 1]
      row[at + 1] = if event == step { diagonal } else { min(row[at], above) + 1 }
      diagonal = above
    }
  }

  row[trace.size]
}

fn settle(title: Str, part: Part, size: Size, faults: Int, judge: Judge) {
  if measure(title, part, size, faults, judge).search != :cheapest {
    panic("{title} ran out of budget")
  }
}

fn report_on_many() {
  part = one_or_more(branches(10, 4))
  traces = List.filled_by(1_000, seed => recording_of(seed, part, 200, seed % 20).trace)
  start = Clock.monotonic()
  report = Procedure.new(part).report(traces)
  Console.print("a report on {traces.size} traces: {Clock.monotonic() - start}")
  if not report.costs.all(cost => cost is :exactly(_)) { panic("the report ran out of budget") }
}

fn main() {
  for faults in [0, 3, 10, 40] {
    settle("a sequence", chain("step", 200), 200, faults, :plain)
    settle("40 branches", branches(40, 5), 200, faults, :stretches)
    settle("200 branches", branches(200, 1), 200, faults, :stretches)
    settle("10 repeated branches", one_or_more(branches(10, 4)), 200, faults, :stretches)
    settle("nested repeats", one_or_more(nested(4, "part")), 200, faults, :stretches)
    settle("4 repeated notifying branches", one_or_more(notifying_branches(4)), 200, faults, :plain)
    settle("10 notifying branches", notifying_branches(10), 50, faults, :original_run)

    // These can use up the budget.
    _ = measure(
      "8 repeated notifying branches",
      one_or_more(notifying_branches(8)),
      200,
      faults,
      :original_run,
    )
    _ = measure("40 notifying branches", notifying_branches(40), 200, faults, :original_run)
    _ = measure(
      "50 equal branches",
      :parallel(List.filled(50, chain("step", 4))),
      200,
      faults,
      :original_run,
    )
  }

  settle("a long sequence", chain("step", 2_000), 2_000, 100, :plain)
  settle("a long repeat", one_or_more(branches(10, 4)), 10_000, 500, :original_run)
  _ = measure("a very long repeat", one_or_more(branches(3, 3)), 100_000, 1_000, :plain)
  report_on_many()
}
