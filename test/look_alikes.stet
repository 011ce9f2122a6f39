// Checks that the built package recognizes legal runs of look-alike branches, and beginnings of
// them, up to the sizes that README.md promises.
import howfar { Procedure, Status, Undecided }
import random
import ../tests/shapes { LookAlike }

fn recognize(title: Str, procedure: Procedure, trace: [Text], status: Status) {
  case = "{title}, {status} at {trace.size} events"
  start = Clock.monotonic()
  alignment = procedure.align(trace, status: status) catch Undecided(_) {
    panic("{case}, is undecided")
  }

  if alignment.cost != 0 { panic("{case}, should cost nothing") }
  Console.print("{case}: {Clock.monotonic() - start}")
}

fn main() {
  var rng = random.new(1)
  for (count, size) in [(5, 1_000), (12, 70), (20, 150), (40, 400), (60, 300), (60, 1_000)] {
    for shape in LookAlike.all {
      title = "{shape} with {count} branches"
      procedure = Procedure.new(shape.with_branches(count))
      for _ in 0..2 {
        run = shape.any_run(edit rng, count, size)
        recognize(title, procedure, run, :finished)
        recognize(title, procedure, run[..rng.below(run.size + 1)], :open)
      }
    }
  }
}
