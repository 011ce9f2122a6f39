// Checks that a report on a fixed number of rounds takes at most three times as long as it would if
// each step had a name of its own.
import howfar { Procedure, Report, Status, Trace, steps }
import random
import ../tests/samples { damaged }
import ../tests/shapes { course, log_with_two_gaps }
import ../tests/timing { timed_within }

fn timed_report(title: Str, run: [Text], log_of: fn([Text]) -> List<Trace>) -> Report {
  own_names = List.filled_by(run.size, at => "{run[at]}.{at}")
  (own_log, log) = (log_of(own_names), log_of(run))

  start = Clock.monotonic()
  _ = Procedure.new(steps(own_names)).report_mixed(own_log)
  own_took = Clock.monotonic() - start
  (report, took) =
    timed_within(own_took * 3, title, () => Procedure.new(steps(run)).report_mixed(log))
  Console.print("{title}: {took}, or {own_took} with their own names")
  report
}

// Some of the cases are open, and some were given up early. Each has up to 20 faults of any kind.
fn any_log(run: [Text]) -> List<Trace> {
  var rng = random.new(run.size)
  List.filled_by(500_000 / run.size, _ => {
    status: Status = if rng.chance(0.3) { :open } else { :finished }
    end = if status is :open or rng.chance(0.2) { rng.below(run.size) } else { run.size }
    Trace { events: damaged(edit rng, run[..end], rng.below(21)), status }
  })
}

fn main() {
  for (days, traces) in [(100, 5_000), (365, 2_000)] {
    report = timed_report("{days} days", course(days), run => {
      log_with_two_gaps(run, traces).map(events => Trace { events })
    })

    if not report.costs.all(cost => cost == :exactly(2)) { panic("each trace should cost 2") }
  }

  for (rounds, size) in [(200, 1), (365, 2), (40, 5), (50, 20)] {
    run = List.filled_by(rounds * size, at => "s{at % size}")
    report = timed_report("{rounds} rounds of {size} steps", run, any_log)
    if not report.costs.all(cost => cost is :exactly(_)) { panic("a trace ran out of budget") }
  }
}
