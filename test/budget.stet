// Checks that the budget bounds the work, on procedures whose shapes make each event expensive.
import howfar { Part, Procedure, Status, Undecided, optional }
import random
import ../tests/timing { timed_within }

// README.md allows the first pass this much for each event.
const free_work_per_event = 25_000

// A unit of work takes about 10 ns. This leaves room for a slow or busy machine, and work that
// isn't counted at all overshoots by far more.
const units_per_millisecond = 4_000

fn wrapped(depth: Size, wrap: fn(Part, Int) -> Part) -> Part {
  var part: Part = :step("a")
  for level in 0..depth { part = wrap(part, level) }
  part
}

fn nested_repeats(depth: Size) -> Part { wrapped(depth, (inner, _) => :repeat(inner, :step("b"))) }

fn numbered(count: Size, make: fn(Part) -> Part) -> List<Part> {
  List.filled_by(count, i => make(:step("c{i}")))
}

fn any_trace() -> List<Text> {
  var rng = random.new(1)
  List.filled_by(200, _ => if rng.chance(0.5) { "a" } else { "b" })
}

fn check(title: Str, part: Part) {
  procedure = Procedure.new(part)
  for status in Status.all { check_as(status, "{title}, {status}", procedure) }
}

fn check_as(status: Status, title: Str, procedure: Procedure) {
  trace = any_trace()
  for budget in [0, 20_000_000] {
    work = budget + free_work_per_event * trace.size
    limit = Duration.from_ms(work / units_per_millisecond)
    case = "{title}, budget {budget}"
    (ending, took) = timed_within(limit, case, () => ending_of(procedure, trace, budget, status))
    Console.print("{case}: {ending}, {took}")
  }
}

fn ending_of(procedure: Procedure, trace: [Text], budget: Size, status: Status) -> Text {
  alignment = procedure.align(trace, budget, status) catch Undecided(_) { return "undecided" }
  "cost {alignment.cost}, {alignment.search}"
}

// However deeply they nest, these repeats allow the same runs as one of them does.
fn check_settled(depth: Size) {
  expected = Procedure.new(nested_repeats(1)).align(any_trace()).cost
  alignment = Procedure.new(nested_repeats(depth)).align(any_trace())
  if alignment.search != :cheapest or alignment.cost != expected {
    panic("{depth} nested repeats should cost {expected}")
  }
}

fn main() {
  a: Part = :step("a")
  b: Part = :step("b")
  for depth in [200, 600, 2_000] { check("{depth} nested repeats", nested_repeats(depth)) }
  for depth in [200, 600] { check_settled(depth) }

  check("repeats nested in the redo", wrapped(600, (inner, _) => :repeat(b, inner)))
  check("nested options", wrapped(600, (inner, _) => :sequence([optional(b), inner])))
  check("nested branches", wrapped(600, (inner, _) => :parallel([inner, b])))
  check(
    "nested repeats and branches",
    wrapped(300, (inner, _) => :repeat(:parallel([inner, a]), b)),
  )

  check("a long sequence of two names", :sequence(List.filled(5_000, Part.sequence([a, b]))))

  rivals = numbered(1_000, own => :sequence([a, own, b]))
  check("branches that share names", :parallel(rivals))
  check("equal sets of them", :parallel(List.filled(2, Part.parallel(rivals))))
  check(
    "a repeat around idle branches",
    :repeat(:parallel(numbered(2_000, optional) + rivals[..8]), b),
  )

  // These repeats match no event, so only looking ahead walks them.
  idle = wrapped(
    2_000,
    (inner, level) => :repeat(if level == 0 { :step("c") } else { inner }, :step("d")),
  )
  check("idle nested repeats", :sequence([:repeat(:parallel(rivals[..20]), b), idle]))
}
