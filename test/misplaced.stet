// Reports on many purchases and on one very long trace in the built package, and prints how long
// each took.
import howfar { Deviation, Part, Procedure, one_or_more, steps }

const faultless: List<Text> = ["request", "approve", "order", "pay", "close"]
const late: List<Text> = ["request", "order", "pay", "approve", "close"]
const never_approved: List<Text> = ["request", "order", "pay", "close"]

// Of each 100 purchases, 7 are approved late and 9 never.
fn purchases(count: Size) -> List<List<Text>> {
  List.filled_by(count, at => match at % 100 {
    0..=6 => late
    7..=15 => never_approved
    else => faultless
  })
}

fn check_report(title: Str, part: Part, traces: [List<Text>], expected: [Deviation]) {
  start = Clock.monotonic()
  report = Procedure.new(part).report(traces)
  Console.print("{title}: {Clock.monotonic() - start}")
  if report.deviations != expected { panic("the report has the wrong rows:\n{report}") }
}

fn main() {
  check_report("a million purchases", steps(faultless), purchases(1_000_000), [
    Deviation { kind: :skipped, name: "approve", traces: 90_000, times: 90_000, cost: 90_000 },
    Deviation { kind: :misplaced, name: "approve", traces: 70_000, times: 70_000, cost: 140_000 },
  ])

  rounds = purchases(20_000).flat_map(trace => trace)
  check_report(
    "20,000 purchases in one trace",
    one_or_more(steps(faultless)),
    [rounds],
    [
      Deviation { kind: :skipped, name: "approve", traces: 1, times: 1_800, cost: 1_800 },
      Deviation { kind: :misplaced, name: "approve", traces: 1, times: 1_400, cost: 2_800 },
    ],
  )
}
