// Builds large procedures and traces for the scripts in test/, and checks and times their
// alignments.
import howfar { Alignment, Costs, Part, Procedure, optional }
import random
import ./plain
import ./samples { any_run, damaged }
import ./stretches

pub fn numbered_steps(prefix: Str, size: Size) -> Part {
  howfar.steps(List.filled_by(size, i => "{prefix}{i}"))
}

pub fn branches(count: Size, size: Size) -> Part {
  :parallel(List.filled_by(count, i => numbered_steps("branch{i}.", size)))
}

// Every branch has a step named "notify", so they can't be aligned separately.
pub fn notifying_branches(count: Size) -> Part {
  :parallel(List.filled_by(count, i => Part.sequence([
    numbered_steps("before{i}.", 2),
    :step("notify"),
    numbered_steps("after{i}.", 2),
  ])))
}

// allow(may-not-terminate): the depth counts down to 0.
pub fn nested(depth: Int, name: Str) -> Part {
  if depth == 0 { return numbered_steps(name, 2) }
  inner: Part = :parallel([nested(depth - 1, "{name}l"), nested(depth - 1, "{name}r")])
  :repeat(:sequence([optional(:step("{name}in")), inner]), :step("{name}back"))
}

pub data Recording { run: List<Text>, trace: List<Text> }

// Joins runs of the part until there are at least `size` events, and then adds the faults.
pub fn recording_of(seed: Int, part: Part, size: Size, faults: Int) -> Recording {
  var rng = random.new(seed), run = List<Text>()
  while run.size < size { run.append(any_run(edit rng, part)) }
  Recording { run, trace: damaged(edit rng, run, faults) }
}

// What an alignment is compared with. The two plain versions give the lowest cost. Where neither
// can cope, the run that the trace was made from gives a cost that the lowest isn't above.
pub type Judge = stretches | plain | original_run

pub fn measure(title: Str, part: Part, size: Size, faults: Int, judge: Judge) -> Alignment {
  Recording { run, trace } = recording_of(1, part, size, faults)
  start = Clock.monotonic()
  alignment = Procedure.new(part).align(trace)
  took = Clock.monotonic() - start
  Console.print("{title}, {trace.size} events: cost {alignment.cost}, {alignment.search}, {took}")

  // Undoing a fault takes at most a skip and an extra.
  if alignment.cost > 2 * faults { panic("{title} costs more than its faults") }

  known = match judge {
    :stretches => stretches.lowest_cost(part, Costs {}, trace) else panic("{title} shares a name")
    :plain => plain.lowest_cost(part, Costs {}, trace)
    :original_run => distance(run, trace)
  }

  floor = if alignment.search is :out_of_budget(lowest) { lowest } else { alignment.cost }
  if floor > known {
    panic("{title} rules out a cost of {known}, which is possible")
  }

  if judge is not :original_run and alignment.cost < known { panic("{title} should cost {known}") }
  alignment
}

// Returns the fewest skips and extras that turn a run into a trace.
fn distance(run: [Text], trace: [Text]) -> Int {
  var row = List.filled_by(trace.size + 1, at => at)
  for step in run {
    var diagonal = row[0]
    row[0] += 1
    for at, event in trace {
      above = row[at + 1]
      row[at + 1] = if event == step { diagonal } else { min(row[at], above) + 1 }
      diagonal = above
    }
  }

  row[trace.size]
}

pub fn settle(title: Str, part: Part, size: Size, faults: Int, judge: Judge) {
  if measure(title, part, size, faults, judge).search != :cheapest {
    panic("{title} ran out of budget")
  }
}
