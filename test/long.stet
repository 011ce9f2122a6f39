// Aligns long traces and many traces in the built package, and prints how long each took.
import howfar { Procedure, one_or_more }
import ../tests/measuring { branches, numbered_steps, measure, recording_of, settle }

fn report_on_many() {
  part = one_or_more(branches(10, 4))
  traces = List.filled_by(1_000, seed => recording_of(seed, part, 200, seed % 20).trace)
  start = Clock.monotonic()
  report = Procedure.new(part).report(traces)
  Console.print("a report on {traces.size} traces: {Clock.monotonic() - start}")
  if not report.costs.all(cost => cost is :exactly(_)) { panic("the report ran out of budget") }
}

fn main() {
  settle("a long sequence", numbered_steps("step", 2_000), 2_000, 100, :plain)
  settle("a long repeat", one_or_more(branches(10, 4)), 10_000, 500, :original_run)
  _ = measure("a very long repeat", one_or_more(branches(3, 3)), 100_000, 1_000, :plain)
  report_on_many()
}
