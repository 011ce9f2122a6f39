// Checks that the built package gives a long plain sequence its exact cost, however often its names
// repeat, if the trace is within five faults of it.
import howfar { Part, Procedure, Status, Undecided, steps }
import random { Rng }
import ../tests/samples { damaged }

// The names either go round in a cycle, or are drawn at random.
fn any_names(edit rng: Rng, size: Size, names: Int) -> List<Text> {
  is_cycle = rng.chance(0.5)
  List.filled_by(size, at => "s{if is_cycle { at % names } else { rng.below(names) }}")
}

// A sequence of sequences is just as plain.
fn any_grouping(edit rng: Rng, run: [Text]) -> Part {
  if rng.chance(0.5) { return steps(run) }
  :sequence(run.chunks(1 + rng.below(7)).map(group => steps(group)))
}

// Returns the fewest skips and extras, and then the fewest remaining steps. It matches for as long
// as it can, and then tries each kind of fault.
fn lowest_score(run: [Text], trace: [Text], status: Status) -> (Int, Int) {
  var reached = Set.of([(0, 0)]), cost = 0
  loop {
    var next = Set<(Int, Int)>(), remaining = List<Int>()
    for start in reached {
      var (step, event) = start
      while step < run.size and event < trace.size and run[step] == trace[event] {
        (step, event) = (step + 1, event + 1)
      }

      if step < run.size { next.add((step + 1, event)) }
      if event < trace.size {
        next.add((step, event + 1))
      } else if status is :open or step == run.size {
        remaining.push(run.size - step)
      }
    }

    if remaining.min() is some(fewest) { return (cost, fewest) }
    (reached, cost) = (next, cost + 1)
  }
}

fn check(procedure: Procedure, run: [Text], trace: [Text], status: Status) {
  alignment = procedure.align(trace, status: status) catch Undecided(_) {
    panic("a trace within five faults is undecided")
  }

  if alignment.search != :cheapest { panic("a trace within five faults ran out of budget") }
  if (alignment.cost, alignment.remaining.size) != lowest_score(run, trace, status) {
    panic("a trace within five faults has the wrong score")
  }
}

fn main() {
  var rng = random.new(1)
  for size in [300, 2_500, 10_000] {
    for names in [1, 2, 3, 20, 500, size] {
      start = Clock.monotonic()
      for faults in 0..=5 {
        run = any_names(edit rng, size, names)
        procedure = Procedure.new(any_grouping(edit rng, run))
        check(procedure, run, damaged(edit rng, run, faults), :finished)
        begun = run[..rng.below(size + 1)]
        check(procedure, run, damaged(edit rng, begun, faults), :open)
      }

      Console.print("12 traces of {size} steps over {names} names: {Clock.monotonic() - start}")
    }
  }
}
