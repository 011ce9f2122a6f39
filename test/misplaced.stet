// Reports on many purchases and on one very long trace in the built package, and prints how long
// each took.
import howfar { Deviation, Part, Procedure, one_or_more }
import ../tests/purchases { faultless, late, never_approved, purchase }

// Of each 100 purchases, 7 are approved late and 9 never.
fn log_of(count: Size) -> List<List<Text>> {
  List.filled_by(count, at => {
    line = match at % 100 {
      0..=6 => late
      7..=15 => never_approved
      else => faultless
    }

    line.words().map(name => "{name}")
  })
}

fn check_report(title: Str, part: Part, traces: [List<Text>], expected: [Deviation]) {
  start = Clock.monotonic()
  report = Procedure.new(part).report(traces)
  Console.print("{title}: {Clock.monotonic() - start}")
  if report.deviations != expected { panic("the report has the wrong rows:\n{report}") }
}

fn main() {
  check_report("a million purchases", purchase(), log_of(1_000_000), [
    Deviation { kind: :skipped, name: "approve", traces: 90_000, times: 90_000, cost: 90_000 },
    Deviation { kind: :misplaced, name: "approve", traces: 70_000, times: 70_000, cost: 140_000 },
  ])

  rounds = log_of(20_000).flat_map(trace => trace)
  check_report(
    "20,000 purchases in one trace",
    one_or_more(purchase()),
    [rounds],
    [
      Deviation { kind: :skipped, name: "approve", traces: 1, times: 1_800, cost: 1_800 },
      Deviation { kind: :misplaced, name: "approve", traces: 1, times: 1_400, cost: 2_800 },
    ],
  )
}
