// Checks that a report on a fixed number of rounds takes at most three times as long as it would if
// each step had a name of its own.
import howfar { Procedure, Report, steps }
import tasks
import ../tests/shapes { course, log_with_two_gaps }

fn timed_report(title: Str, run: [Text], log_of: fn([Text]) -> List<List<Text>>) -> Report {
  own_names = List.filled_by(run.size, at => "{run[at]}.{at}")
  (own_log, log) = (log_of(own_names), log_of(run))

  start = Clock.monotonic()
  _ = Procedure.new(steps(own_names)).report(own_log)
  middle = Clock.monotonic()
  report = tasks.isolated(limits: tasks.Limits { cpu: :total((middle - start) * 3) }, () => {
    Procedure.new(steps(run)).report(log)
  }) catch _ {
    panic("{title} took over three times as long as with names of their own, or panicked")
  }

  Console.print("{title}: {Clock.monotonic() - middle}, or {middle - start} with their own names")
  report
}

fn main() {
  for (days, traces) in [(100, 5_000), (365, 2_000)] {
    report = timed_report("{days} days", course(days), run => log_with_two_gaps(run, traces))
    if not report.costs.all(cost => cost == :exactly(2)) { panic("each trace should cost 2") }
  }
}
