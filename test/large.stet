// Aligns large traces in the built package, and prints how long each took.
import howfar { Alignment, Part, Procedure, one_or_more, optional }
import random
import ../tests/samples { any_run, damaged }

fn chain(prefix: Str, size: Size) -> Part { howfar.steps(List.filled_by(size, i => "{prefix}{i}")) }

fn branches(count: Size, size: Size) -> Part {
  :parallel(List.filled_by(count, i => chain("branch{i}.", size)))
}

// Every branch has a step named "notify", so they can't be aligned separately.
fn notifying_branches(count: Size) -> Part {
  :parallel(List.filled_by(count, i => Part.sequence([
    chain("before{i}.", 2),
    :step("notify"),
    chain("after{i}.", 2),
  ])))
}

// allow(may-not-terminate): the depth counts down to 0.
fn nested(depth: Int, name: Str) -> Part {
  if depth == 0 { return chain(name, 2) }
  inner: Part = :parallel([nested(depth - 1, "{name}l"), nested(depth - 1, "{name}r")])
  :repeat(:sequence([optional(:step("{name}in")), inner]), :step("{name}back"))
}

// Joins runs of the part until there are at least `size` events, and then adds the faults.
fn trace_of(seed: Int, part: Part, size: Size, faults: Int) -> List<Text> {
  var rng = random.new(seed), run = List<Text>()
  while run.size < size { run.append(any_run(edit rng, part)) }
  damaged(edit rng, run, faults)
}

fn measure(title: Str, part: Part, size: Size, faults: Int) -> Alignment {
  trace = trace_of(1, part, size, faults)
  start = Clock.monotonic()
  alignment = Procedure.new(part).align(trace)
  took = Clock.monotonic() - start
  Console.print("{title}, {trace.size} events: cost {alignment.cost}, {alignment.search}, {took}")

  // Undoing a fault takes at most a skip and an extra.
  if alignment.cost > 2 * faults { panic("{title} costs more than its faults") }
  alignment
}

fn settle(title: Str, part: Part, size: Size, faults: Int) {
  if measure(title, part, size, faults).search != :cheapest { panic("{title} ran out of budget") }
}

fn report_on_many() {
  part = one_or_more(branches(10, 4))
  traces = List.filled_by(1_000, seed => trace_of(seed, part, 200, seed % 20))
  start = Clock.monotonic()
  report = Procedure.new(part).report(traces)
  Console.print("a report on {traces.size} traces: {Clock.monotonic() - start}")
  if not report.costs.all(cost => cost is :exactly(_)) { panic("the report ran out of budget") }
}

fn main() {
  for faults in [0, 3, 10, 40] {
    settle("a sequence", chain("step", 200), 200, faults)
    settle("40 branches", branches(40, 5), 200, faults)
    settle("200 branches", branches(200, 1), 200, faults)
    settle("10 repeated branches", one_or_more(branches(10, 4)), 200, faults)
    settle("nested repeats", one_or_more(nested(4, "part")), 200, faults)
    settle("4 repeated notifying branches", one_or_more(notifying_branches(4)), 200, faults)
    settle("10 notifying branches", notifying_branches(10), 50, faults)

    // These can use up the budget.
    _ = measure("8 repeated notifying branches", one_or_more(notifying_branches(8)), 200, faults)
    _ = measure("40 notifying branches", notifying_branches(40), 200, faults)
    _ = measure("50 equal branches", :parallel(List.filled(50, chain("step", 4))), 200, faults)
  }

  settle("a long sequence", chain("step", 2_000), 2_000, 100)
  settle("a long repeat", one_or_more(branches(10, 4)), 10_000, 500)
  _ = measure("a very long repeat", one_or_more(branches(3, 3)), 100_000, 1_000)
  report_on_many()
}
