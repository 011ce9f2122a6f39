import howfar {
  Alignment, Costs, DeviationKind, Part, Procedure, ToDo, Trace, Unused, nothing, optional,
}
import random
import ./helpers { chain, events, finished, open, order_handling }
import ./purchases { purchase }
import ./samples { any_run, damaged, sample }

fn orders() -> Procedure {
  delivery: Part = :choice([:step("post"), chain("call collect")])
  part: Part = :sequence([:step("check"), :repeat(:step("pack"), :step("unpack")), delivery])
  Procedure.new(part, Costs { skip: 2, extra: 3 })
}

test "a report ranks deviations by how many traces have them" {
  lines = ["check pack post", "pack post", "check chat chat chat pack post", "pack post"]
  report = orders().report(lines.map(line => events(line)))
  expect report.costs == [:exactly(0), :exactly(2), :exactly(9), :exactly(2)]
  expect "{report}" == """
    Traces that follow the procedure: 1 of 4

    deviation      traces  times  cost
    skipped check       2      2     4
    extra chat          1      3     9

    Nobody used:
      unpack at [1, 1]
      sequence(call, collect) at [2, 1]
    """
}

test "a step that's only ever skipped is unused" {
  report = orders().report([events("check pack unpack pack collect")])
  expect report.unused == [
    Unused { part: :step("post"), path: [2, 0] },
    Unused { part: :step("call"), path: [2, 1, 0] },
  ]
}

test "a name that's used in one place can be unused in another" {
  procedure = Procedure.new(:sequence([:step("a"), :step("b"), optional(:step("a")), nothing()]))
  expect procedure.report([events("a b")]).unused
    == [Unused { part: optional(:step("a")), path: [2] }]
}

test "with no traces, the whole procedure is unused" {
  report = orders().report([])
  expect report.deviations.is_empty()
    and report.unused == [Unused { part: orders().part, path: [] }]
}

test "a report on no traces prints no table" {
  expect "{Procedure.new(purchase()).report([])}" == """
    Traces that follow the procedure: 0 of 0

    Nobody used:
      sequence(request, approve, order, pay, close) at []
    """
}

test "a report says which traces the budget didn't settle" {
  procedure = Procedure.new(helpers.branches_with_a_decoy())
  fitting = events(helpers.misleading_run)
  report = procedure.report([fitting, fitting + events("chat")], 0)
  expect report.costs is [:undecided, :at_most(_)]
  expect report.deviations.all(deviation => deviation.traces == 1)
  expect "{report}".lines()[..3] == [
    "Traces that follow the procedure: 0 of 2",
    "Out of budget, so their deviations may be overstated: 1",
    "Undecided, and left out below: 1",
  ]
}

// Returns the path of each step of a part.
fn step_paths(part: Part, path: [Int]) -> List<List<Int>> {
  children: List<Part> = match part {
    :step(_) => return [copy path]
    :sequence(parts) | :choice(parts) | :parallel(parts) => parts
    :repeat(body, redo) => [body, redo]
  }

  var paths = List<List<Int>>()
  for at, child in children { paths.append(step_paths(child, path + [at])) }
  paths
}

fn is_under(path: [Int], outer: [Int]) -> Bool { path.first_items(outer.size) == outer }

// Returns an alignment's deviations, by finding each extra event a skipped step to go with.
fn plain_deviations(alignment: Alignment) -> List<(DeviationKind, Text)> {
  var found = List<(DeviationKind, Text)>()
  for move in alignment.moves {
    if move is :skipped(step) { found.push((:skipped, step.name)) }
  }

  for move in alignment.moves {
    :extra(name) = move else continue
    if found.find((:skipped, name)) is some(at) {
      found[at] = (:misplaced, name)
    } else {
      found.push((:extra, name))
    }
  }

  found
}

test "a report agrees with its traces' alignments" (seed: u32, count: u8, has_open: Bool) {
  drawn = sample(seed, 8, 6)
  procedure = Procedure.new(drawn.part, drawn.costs)
  var rng = random.new(seed), traces = List<Trace>()
  for at in 0..count % 6 {
    run = any_run(edit rng, drawn.part).first_items(12).list()
    trace = damaged(edit rng, run, at)
    for _ in 0..=at % 2 { traces.push(Trace { events: trace }) }
    if has_open {
      begun = Trace { events: trace[..rng.below(trace.size + 1)], status: :open }
      for _ in 0..rng.below(3) { traces.insert(rng.below(traces.size + 1), begun) }
    }
  }

  report = procedure.report_mixed(traces)
  expect has_open or procedure.report(traces.map(trace => copy trace.events)) == report
  expect report.open
    == List<Size>.filled_by(traces.size, at => at).filter(at => traces[at].status is :open)

  alignments = traces.map(trace => procedure.align(trace.events, status: trace.status))
  work = List.filled_by(6, i => ToDo {
    name: "s{i}",
    traces: alignments.count(one => one.remaining.any(step => step.name == "s{i}")),
  })

  expect report.to_do == work.filter(row => row.traces > 0).sorted_by(row => -row.traces)
  expect report.costs.map(cost => if cost is :exactly(n) { n } else { -1 })
    == alignments.map(one => one.cost)
  expect report.deviations.sum(deviation => deviation.cost) == alignments.sum(one => one.cost)
  kinds: List<DeviationKind> = [:skipped, :extra, :misplaced]
  ranks = report.deviations.map(
    row => (-row.traces, -row.times, row.name, kinds.find(row.kind) else panic("an unknown kind"))
  )
  expect ranks.is_sorted()
  found = alignments.map(plain_deviations)
  expect Set.of(report.deviations.map(row => (row.kind, row.name)))
    == Set.of(found.flat_map(one => one))
  for row in report.deviations {
    counts = found.map(one => one.count(deviation => deviation == (row.kind, row.name)))
    expect row.times == counts.sum() and row.traces == counts.count(n => n > 0)
  }

  moves = alignments.flat_map(one => one.moves)
  used =
    moves.filter_map(move => if move is :matched(step) { procedure.path_to(step) } else { none })
  for path in step_paths(drawn.part, []) {
    expect report.unused.count(unused => is_under(path, unused.path)) == Int(not used.has(path))
  }

  for unused in report.unused {
    expect not step_paths(unused.part, []).is_empty()
    if unused.path.is_empty() { continue }
    expect used.any(path => is_under(path, unused.path[..unused.path.size - 1]))
  }
}

test "ties go by the number of times, then by name, and then skipped, extra and misplaced" {
  procedure = Procedure.new(chain("b c d"))
  report = procedure.report([events("z z c d b a"), events("b b c d"), events("c d")])
  ranked = report.deviations.map(deviation => "{deviation.kind.name} {deviation.name}")
  expect ranked == ["extra z", "extra a", "skipped b", "extra b", "misplaced b"]
}

test "open and finished traces are counted separately, even with the same events" {
  report = Procedure.new(order_handling()).report_mixed([
    finished("receive invoice"),
    open("receive invoice"),
    open("receive payment"),
    finished("receive invoice payment pack ship"),
  ])

  expect report.costs == [:exactly(3), :exactly(0), :exactly(1), :exactly(0)]
    and report.open == [1, 2]
  expect "{report}" == """
    Finished traces that follow the procedure: 1 of 2
    Open traces that are on track: 1 of 2

    deviation        traces  times  cost
    skipped invoice       1      1     1
    skipped pack          1      1     1
    skipped payment       1      1     1
    skipped ship          1      1     1

    still to do  traces
    pack              2
    ship              2
    payment           1

    Nobody used:
      choice(gift_wrap, nothing) at [2]
    """
}

test "a report on just an open trace still counts both kinds" {
  report = Procedure.new(purchase()).report_mixed([open("request approve")])
  expect "{report}".lines()[..2] == [
    "Finished traces that follow the procedure: 0 of 0",
    "Open traces that are on track: 1 of 1",
  ]

  expect report.to_do == events("close order pay").map(name => ToDo { name, traces: 1 })
}

test "a remaining step is no deviation, and doesn't make a part used" {
  report = Procedure.new(order_handling()).report_mixed([open("receive invoice")])
  expect report.deviations.is_empty()
  expect report.to_do == events("pack payment ship").map(name => ToDo { name, traces: 1 })
  expect report.unused.map(unused => "{unused.part}")
    == ["payment", "pack", "choice(gift_wrap, nothing)", "ship"]
}

test "a name that remains twice counts once for each trace" {
  procedure = Procedure.new(chain("a b b"))
  expect procedure.report_mixed([open("a"), open("a")]).to_do == [ToDo { name: "b", traces: 2 }]
  expect "{procedure.report_mixed([open("a b b")])}".ends_with("1 of 1\n\nStill to do: nothing")
}

test "an undecided open trace has no work listed, and one that's out of budget has" {
  line = helpers.misleading_start
  report = Procedure.new(helpers.branches_with_a_decoy())
    .report_mixed([open(line), open("{line} chat")], 0)
  expect report.costs is [:undecided, :at_most(_)] and report.open == [0, 1]
  expect not report.to_do.is_empty() and report.to_do.all(row => row.traces == 1)
}
