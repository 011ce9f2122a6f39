import howfar { Costs, Part, Procedure, Report, ToDo, one_or_more, optional }
import ./helpers { brief, chain, events, finished, open }
import ./purchases { approved_twice, faultless, late, never_approved, purchase }

fn report_on(part: Part, lines: [Str], costs: Costs = Costs {}) -> Report {
  Procedure.new(part, costs).report(lines.map(line => events(line)))
}

// Writes each row with its traces, times and cost.
fn rows(report: Report) -> List<Text> {
  report.deviations.map(row => "{row.kind.name} {row.name} {row.traces}, {row.times}, {row.cost}")
}

test "a late step is misplaced in a report, and still skipped and extra in its alignment" {
  report = report_on(purchase(), [late])
  expect report.costs == [:exactly(2)]
  expect "{report}" == """
    Traces that follow the procedure: 0 of 1

    deviation          traces  times  cost
    misplaced approve       1      1     2

    Nobody used:
      approve at [1]
    """

  expect brief(Procedure.new(purchase()).align(events(late)))
    == "request -approve order pay +approve close"
}

test "late, missing and repeated steps each have their own row" {
  report = report_on(purchase(), [late, never_approved, late, approved_twice, faultless])
  expect report.costs == [:exactly(2), :exactly(1), :exactly(2), :exactly(1), :exactly(0)]
  expect rows(report)
    == ["misplaced approve 2, 2, 4", "skipped approve 1, 1, 1", "extra approve 1, 1, 1"]
}

test "different traces are never put together, and misplaced comes last in a tie" {
  expect rows(report_on(purchase(), [late, approved_twice, never_approved]))
    == ["skipped approve 1, 1, 1", "extra approve 1, 1, 1", "misplaced approve 1, 1, 2"]
}

test "an early step is misplaced too, and costs its two prices" {
  costs = Costs {
    skip_by_name: Map.of_pairs([("pay", 2)]),
    extra_by_name: Map.of_pairs([("pay", 3)]),
  }

  report = report_on(purchase(), ["pay request approve order close"], costs)
  expect report.costs == [:exactly(5)] and rows(report) == ["misplaced pay 1, 1, 5"]
}

test "of two swapped neighbors, only one is misplaced" {
  report = report_on(purchase(), ["request order approve pay close"])
  expect report.costs == [:exactly(2)] and rows(report) == ["misplaced approve 1, 1, 2"]
}

test "an optional step that comes late is only extra, and stays unused" {
  part: Part = :sequence(events(faultless).map(name => {
    if name == "approve" { optional(:step(name)) } else { Part.step(name) }
  }))

  report = report_on(part, [late])
  expect report.costs == [:exactly(1)] and rows(report) == ["extra approve 1, 1, 1"]
  expect "{report}".ends_with("Nobody used:\n  choice(approve, nothing) at [1]")
}

test "a name with a capital is another name, and can have prices though no step has it" {
  costs = Costs {
    skip_by_name: Map.of_pairs([("Approve", 10)]),
    extra_by_name: Map.of_pairs([("Approve", 4)]),
  }

  report = report_on(purchase(), ["request Approve order pay close"], costs)
  expect report.costs == [:exactly(5)]
  expect rows(report) == ["extra Approve 1, 1, 4", "skipped approve 1, 1, 1"]
}

test "different names are never put together" {
  report = report_on(purchase(), ["request phone order pay close"])
  expect report.costs == [:exactly(2)]
  expect rows(report) == ["skipped approve 1, 1, 1", "extra phone 1, 1, 1"]
}

test "a step can be misplaced twice in one trace" {
  report = report_on(one_or_more(purchase()), ["{late} {late}"])
  expect report.costs == [:exactly(4)] and rows(report) == ["misplaced approve 1, 2, 4"]
}

test "an open trace counts in the same way, and a remaining step isn't a skipped one" {
  report = Procedure.new(purchase())
    .report_mixed([open("request order pay approve"), open("close request approve order")])
  expect report.costs == [:exactly(2), :exactly(1)]
  expect rows(report) == ["misplaced approve 1, 1, 2", "extra close 1, 1, 1"]
  expect report.to_do == [ToDo { name: "close", traces: 2 }, ToDo { name: "pay", traces: 1 }]
}

test "a late step doesn't hide one that was never done" {
  line = "{late} {never_approved}"
  report = report_on(one_or_more(purchase()), [line, line])
  expect report.costs == [:exactly(3), :exactly(3)]
  expect rows(report) == ["skipped approve 2, 2, 2", "misplaced approve 2, 2, 4"]
}

test "a late step doesn't hide its repeats" {
  report = report_on(purchase(), ["request order pay close approve approve approve"])
  expect report.costs == [:exactly(4)]
  expect rows(report) == ["extra approve 1, 2, 2", "misplaced approve 1, 1, 2"]
}

test "it goes by name alone, even across rounds" {
  report = report_on(one_or_more(purchase()), ["{never_approved} {faultless} {approved_twice}"])
  expect rows(report) == ["misplaced approve 1, 1, 2"]
}

test "the highest prices add up" {
  costs = Costs { skip: 0xffff_ffff, extra: 0xffff_ffff }
  expect rows(report_on(purchase(), [late], costs)) == ["misplaced approve 1, 1, 8589934590"]
}

test "a trace that ran out of budget counts in the same way" {
  procedure =
    Procedure.new(:sequence([chain("request approve order pay"), helpers.branches_with_a_decoy()]))
  line = "request order pay approve {helpers.misleading_run}"
  report = procedure.report_mixed([each(finished(line), open(line))], 0)
  expect report.costs is [:at_most(cost)] and report.deviations.sum(row => row.cost) == cost
  expect rows(report).filter(row => row.contains("approve")) == ["misplaced approve 1, 1, 2"]
}
