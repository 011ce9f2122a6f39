// Checks the rules in NOTES.md against the plain version.
import howfar { Alignment, Costs, Part, Procedure, Status, Step, Undecided, nothing }
import ./helpers { chain, events }
import ./plain
import ./samples { Sample, sample, wide_sample }

// Renames each step by its name and its path, so that no two are alike.
fn named_by_path(part: Part, path: [Int]) -> Part {
  match part {
    :step(name) => :step("{name} at {path}")
    :sequence(parts) => :sequence(each_named_by_path(parts, path))
    :choice(parts) => :choice(each_named_by_path(parts, path))
    :parallel(parts) => :parallel(each_named_by_path(parts, path))
    :repeat(body, redo) => :repeat(named_by_path(body, path + [0]), named_by_path(redo, path + [1]))
  }
}

fn each_named_by_path(parts: [Part], path: [Int]) -> List<Part> {
  List.filled_by(parts.size, at => named_by_path(parts[at], path + [at]))
}

fn check_paths(part: Part, alignment: Alignment) {
  procedure = Procedure.new(part)
  renamed = named_by_path(part, [])
  var run = List<Text>(), skips = List<Size>()
  for move in alignment.moves {
    if move is :skipped(_) { skips.push(run.size) }
    if move is :matched(step) | :skipped(step) { run.push(name_and_path(procedure, step)) }
  }

  remaining = alignment.remaining.map(step => name_and_path(procedure, step))
  expect plain.is_legal(renamed, run + remaining)

  // An open run couldn't have got this far without any one of its skipped steps.
  if alignment.status is :open {
    for at in skips {
      expect not plain.is_legal(renamed, run[..at] + run[at + 1..], :open)
    }
  }
}

fn name_and_path(procedure: Procedure, step: Step) -> Text {
  "{step.name} at {procedure.path_to(step)}"
}

fn check_rules(
  part: Part,
  costs: Costs,
  trace: [Text],
  alignment: Alignment,
  had_budget: Bool = false,
) {
  var observed = List<Text>(), run = List<Text>(), cost = 0
  for move in alignment.moves {
    match move {
      :matched(step) => {
        observed.push(step.name)
        run.push(step.name)
      }
      :skipped(step) => {
        run.push(step.name)
        cost += plain.skip_price(costs, step.name)
      }
      :extra(name) => {
        observed.push(name)
        cost += plain.extra_price(costs, name)
      }
    }
  }

  status = alignment.status
  remaining = alignment.remaining.map(step => "{step.name}")
  expect observed == trace and plain.is_legal(part, run + remaining) and alignment.cost == cost
  expect status is :open or remaining.is_empty()
  check_paths(part, alignment)

  is_faultless = plain.is_legal(part, trace, status)
  expect alignment.follows() == (is_faultless and status is :finished)
  expect alignment.is_on_track() == (is_faultless and status is :open)

  lowest = plain.lowest_score(part, costs, trace, status)
  match alignment.search {
    :cheapest => expect cost == lowest.0
    :out_of_budget(floor) => expect 0 < floor <= lowest.0 <= cost and floor < cost
  }

  if had_budget {
    expect remaining.sum(name => plain.skip_price(costs, name)) == lowest.1
  }
}

fn check_cheapest(part: Part, costs: Costs, trace: [Text], status: Status) {
  alignment = Procedure.new(part, costs).align(trace, status: status)
  expect alignment.search == :cheapest and alignment.status == status
  check_rules(part, costs, trace, alignment, had_budget: true)
}

fn check_sample(seed: Int, size: Int, names: Int, status: Status) {
  drawn = sample(seed, size, names).recorded_as(status, seed)
  check_cheapest(drawn.part, drawn.costs, drawn.trace, status)
  expect Procedure.new(drawn.part, drawn.costs).align(drawn.run, status: status).cost == 0
}

fn combined(first: Part, second: Part) -> List<Part> {
  [
    :sequence([first, second]),
    :choice([first, second]),
    :parallel([first, second]),
    :repeat(first, second),
  ]
}

test "every procedure of three leaves, with every trace of up to four events" {
  set_time_limit(120s)
  var traces: List<List<Text>> = [[]]
  for at in 0..15 {
    for name in events("a b") { traces.push(traces[at] + [name]) }
  }

  leaves: List<Part> = [:step("a"), :step("b"), nothing()]
  pair = combined(leaves[each(0..3)], leaves[each(0..3)])[each(0..4)]
  costs = Costs { skip: 2, extra: 3, skip_by_name: Map.of_pairs([("b", 5)]) }
  status = each(Status.all)
  for part in leaves.flat_map(leaf => combined(pair, leaf) + combined(leaf, pair)) {
    for trace in traces { check_cheapest(part, costs, trace, status) }
  }
}

test "parts with one child or none, at the lowest and the highest costs" {
  a: Part = :step("a")
  odd: List<Part> = [:parallel([]), :parallel([a]), :sequence([a]), :choice([a])]
  costs = Costs { skip: each(1, 0xffff_ffff), extra: each(1, 0xffff_ffff) }
  status = each(Status.all)
  for part in combined(odd[each(0..4)], odd[each(0..4)]) {
    for line in ["", "a", "a a", "a x a a"] { check_cheapest(part, costs, events(line), status) }
  }
}

test "random procedures get the cheapest alignment" {
  set_time_limit(120s)
  names = each(2, 5, 1000)
  status = each(Status.all)
  for seed in 0..150 { check_sample(seed, 2 + seed % 7, names, status) }
}

test "so do those from any seed" (seed: u32) {
  set_time_limit(120s)
  for status in Status.all {
    for names in [2, 12] { check_sample(seed, 2 + seed % 8, names, status) }
  }
}

// Their equal branches and nested repeats give the plain version very many states.
test "so do the most tangled ones" {
  set_time_limit(120s)
  (seed, names) = each((15_847, 12), (37_702, 2), (74_899, 12), (120_559, 2), (298_895, 12))
  check_sample(seed, 2 + seed % 8, names, each(Status.all))
}

test "the rules hold wherever the budget runs out" {
  set_time_limit(120s)
  part: Part = :parallel([chain("a b c"), chain("b d a"), chain("e f"), chain("c g"), chain("h i")])
  procedure = Procedure.new(part)
  trace = events("i g f c b a d b h e c a")
  var cut_short = 0
  for power in 0..12 {
    alignment = procedure.align(trace, 4.pow(power) - 1)
    check_rules(part, Costs {}, trace, alignment)
    if alignment.search is :out_of_budget(_) { cut_short += 1 }
  }

  expect 0 < cut_short < 12
}

type Ending = undecided | cut_short | too_dear | cheapest

// Raises the budget until the trace is settled, and checks each answer on the way.
fn endings_of(drawn: Sample, trace: [Text], status: Status) -> Set<Ending> {
  procedure = Procedure.new(drawn.part, drawn.costs)
  var endings = Set<Ending>(), checked = Set<Alignment>()
  for power in 0..28 {
    alignment = procedure.align(trace, 2.pow(power) - 1, status) catch Undecided(_) {
      endings.add(:undecided)
      continue
    }

    if not checked.add(alignment) { continue }
    check_rules(drawn.part, drawn.costs, trace, alignment)
    if alignment.search is :cheapest {
      endings.add(:cheapest)
      if checked.any(earlier => earlier.cost > alignment.cost) { endings.add(:too_dear) }
      break
    }

    endings.add(:cut_short)
  }

  expect endings.has(:cheapest)
  endings
}

test "they hold under short budgets for random procedures and costs too" {
  set_time_limit(120s)
  var counts = Map<Ending, Int>()
  for seed in 0..155 {
    drawn = wide_sample(seed, seed >= 130)
    for trace in [drawn.run, drawn.trace] {
      for ending in endings_of(drawn, trace, :finished) { counts.increment(ending) }
    }
  }

  // The samples have to be hard enough to reach each way that a call can end.
  for ending in Ending.all { expect (counts.get(ending) else 0) >= 10 }
}

test "they hold under short budgets for open traces" {
  set_time_limit(480s)
  var counts = Map<Ending, Int>()
  for seed in 0..80 {
    drawn = wide_sample(seed, seed >= 40).recorded_as(:open, seed)
    for trace in [drawn.run, drawn.trace] {
      for ending in endings_of(drawn, trace, :open) { counts.increment(ending) }
    }
  }

  for ending in Ending.all { expect (counts.get(ending) else 0) >= 5 }
}

test "a case never costs less as it goes on" (seed: u32) {
  set_time_limit(120s)
  drawn = sample(seed, 2 + seed % 6, 5)
  procedure = Procedure.new(drawn.part, drawn.costs)
  trace = drawn.trace.first_items(12)
  so_far = List.filled_by(trace.size + 1, end => procedure.align(trace[..end], status: :open).cost)
  expect (so_far + [procedure.align(trace).cost]).is_sorted()
}

test "a trace that may follow the procedure is never given a cost" {
  // Only the trace's second half shows which branches its first half began.
  procedure = Procedure.new(helpers.branches_with_a_decoy())
  trace = events(helpers.misleading_run)
  expect procedure.align(trace, 0) fails Undecided { budget: 0 }
  expect procedure.align(trace).follows()
}

test "the rules hold when even the first pass is too much work" {
  set_time_limit(120s)
  var part: Part = :step("a")
  for _ in 0..100 { part = :repeat(part, :step("b")) }
  procedure = Procedure.new(part)
  expect procedure.align(events("a b a b a"), 0) fails Undecided { budget: 0 }
  expect procedure.align(events("a b a b a")).follows()

  trace = events("a b x b a b a")
  hasty = procedure.align(trace, 0)
  expect hasty.search == :out_of_budget(1)
  check_rules(part, Costs {}, trace, hasty)
  check_cheapest(part, Costs {}, trace, :finished)
}
