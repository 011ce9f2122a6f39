// Checks that laying out an answer, which no budget covers, is quick when the search is.
import howfar { Part, Procedure, one_or_more, optional }
import tasks

// Each of these takes under half a second. Quadratic work takes over ten.
const limit = 4s

fn check(title: Str, part: Part, trace: [Text], expected: Int) {
  procedure = Procedure.new(part)
  start = Clock.monotonic()
  cost = tasks.isolated(limits: tasks.Limits { cpu: :total(limit) }, () => {
    procedure.align(trace, 0).cost
  }) catch _ {
    panic("{title} took over {limit}, or got no alignment")
  }

  if cost != expected { panic("{title} should cost {expected}") }
  Console.print("{title}: {Clock.monotonic() - start}")
}

fn main() {
  idle = List.filled_by(5_000, i => optional(:step("c{i}")))
  long = List<Text>.filled(100_000, "a")
  check("a busy branch and idle ones", :parallel([one_or_more(:step("a"))] + idle), long, 0)
}
