// Defines a right report. The claims of `report` are in these terms, and none of this is compiled.
part proofs/right_report

import ../alignment { Alignment, Move }
import ../model/costs { Costs }
import ../model/parts { Part, Step, found_at, number_at, size_of }
import ../model/traces { Case }
import ../report { Deviation, Fault, Report, ToDo, TraceCost, Unused }

// Whether a report is right for these cases, given the alignment of each one that was decided.
pub spec fn is_report_of(
  report: Report,
  whole: Part,
  costs: Costs,
  cases: [Case],
  aligned: [Alignment?],
) -> Bool {
  report.costs.size == cases.size
    and every at, cost in report.costs { is_cost_of(cost, aligned[at]) }
    and report.open == range_list(0, cases.size).filter(at => cases[at].status is :open)
    and are_deviations_of(report.deviations, aligned, costs)
    and is_misplaced_when_both(report.deviations, aligned)
    and counts_each_once(report.deviations, aligned)
    and every at in 1..report.deviations.size {
      report.deviations[at - 1].traces >= report.deviations[at].traces
    }
    and are_unused_parts(report.unused, whole, aligned)
    and is_to_do_of(report.to_do, aligned)
    and every at in 1..report.to_do.size { report.to_do[at - 1].traces >= report.to_do[at].traces }
}

// Whether a report's entry for a trace is its alignment's cost. An undecided trace has none.
pub spec fn is_cost_of(cost: TraceCost, aligned: Alignment?) -> Bool {
  match cost {
    :exactly(total) => aligned is some(one) and one.cost == total and one.search is :cheapest
    :at_most(total) =>
      aligned is some(one) and one.cost == total and one.search is :out_of_budget(_)
    :undecided => aligned is none
  }
}

// Whether each deviation in the alignments is listed once, with the right totals, and no other is.
pub spec fn are_deviations_of(listed: [Deviation], aligned: [Alignment?], costs: Costs) -> Bool {
  every row in listed {
    row.times > 0 and is_counted(row, aligned) and row.cost == row.times * price_of(row, costs)
  }
    and every j in 0..listed.size {
      every i in 0..j { fault_of(listed[i]) != fault_of(listed[j]) }
    }
    and every fault: Fault {
      if times_in_all(aligned, fault) > 0 {
        any row in listed { fault_of(row) == fault }
      }
    }
}

spec fn fault_of(row: Deviation) -> Fault { (row.kind, row.name) }

spec fn price_of(row: Deviation, costs: Costs) -> Int {
  skip = costs.skip_by_name.get(row.name) else costs.skip
  extra = costs.extra_by_name.get(row.name) else costs.extra
  match row.kind {
    :skipped => skip
    :extra => extra
    :misplaced => skip + extra
  }
}

spec fn is_counted(row: Deviation, aligned: [Alignment?]) -> Bool {
  row.times == times_in_all(aligned, fault_of(row))
    and row.traces == traces_with(aligned, fault_of(row))
}

pub spec fn times_in_all(aligned: [Alignment?], fault: Fault) -> Int {
  aligned.sum(one => times_in(moves_of(one), fault))
}

pub spec fn traces_with(aligned: [Alignment?], fault: Fault) -> Int {
  aligned.count(one => times_in(moves_of(one), fault) > 0)
}

spec fn moves_of(aligned: Alignment?) -> [Move] {
  if aligned is some(one) { one.moves } else { [] }
}

pub spec fn times_in(moves: [Move], fault: Fault) -> Int {
  skips = skips_in(moves, fault.1)
  extras = extras_in(moves, fault.1)
  match fault.0 {
    :skipped => max(skips - extras, 0)
    :extra => max(extras - skips, 0)
    :misplaced => min(skips, extras)
  }
}

pub spec fn skips_in(moves: [Move], name: Text) -> Int {
  moves.count(move => move is :skipped(step) and step.name == name)
}

pub spec fn extras_in(moves: [Move], name: Text) -> Int {
  moves.count(move => move is :extra(event) and event == name)
}

// Whether the traces that are misplaced for a name are just those that have it skipped and extra.
pub spec fn is_misplaced_when_both(listed: [Deviation], aligned: [Alignment?]) -> Bool {
  every name: Text {
    traces_listed(listed, (:misplaced, name)) == aligned.count(one => has_both(moves_of(one), name))
  }
}

spec fn has_both(moves: [Move], name: Text) -> Bool {
  moves.any(move => move is :skipped(step) and step.name == name) and moves.has(:extra(name))
}

// Whether the rows lose no skipped step or extra event, and count none twice.
pub spec fn counts_each_once(listed: [Deviation], aligned: [Alignment?]) -> Bool {
  every name: Text {
    misplaced = times_listed(listed, (:misplaced, name))
    times_listed(listed, (:skipped, name)) + misplaced
        == aligned.sum(one => skips_in(moves_of(one), name))
      and times_listed(listed, (:extra, name)) + misplaced
        == aligned.sum(one => extras_in(moves_of(one), name))
  }
}

spec fn traces_listed(listed: [Deviation], fault: Fault) -> Int {
  listed.sum(row => if fault_of(row) == fault { row.traces } else { 0 })
}

spec fn times_listed(listed: [Deviation], fault: Fault) -> Int {
  listed.sum(row => if fault_of(row) == fault { row.times } else { 0 })
}

// Whether each listed part is at its path and has no matched step, and each step that's never
// matched is in one of them.
pub spec fn are_unused_parts(listed: [Unused], whole: Part, aligned: [Alignment?]) -> Bool {
  every unused in listed { is_unused(unused, whole, aligned) } and every path: List<Int> {
    number = number_at(whole, path)
    if found_at(whole, path) is some(:step(_)) {
      is_matched(aligned, number) or any unused in listed { holds(unused, whole, number) }
    }
  }
}

pub spec fn is_unused(unused: Unused, whole: Part, aligned: [Alignment?]) -> Bool {
  first = number_at(whole, unused.path)
  found_at(whole, unused.path) == unused.part
    and every number in first..first + size_of(unused.part) { not is_matched(aligned, number) }
}

pub spec fn holds(unused: Unused, whole: Part, number: Int) -> Bool {
  0 <= number - number_at(whole, unused.path) < size_of(unused.part)
}

pub spec fn is_matched(aligned: [Alignment?], number: Int) -> Bool {
  aligned.count(one => has_match(moves_of(one), number)) > 0
}

pub spec fn has_match(moves: [Move], number: Int) -> Bool {
  moves.any(move => move is :matched(step) and step.number == number)
}

// Whether each name that remains in an alignment is listed once, with the number of alignments that
// it remains in, and no other is.
pub spec fn is_to_do_of(listed: [ToDo], aligned: [Alignment?]) -> Bool {
  every row in listed {
    row.traces > 0 and row.traces == traces_with_to_do(aligned, row.name)
  }
    and every j in 0..listed.size {
      every i in 0..j { listed[i].name != listed[j].name }
    }
    and every name: Text {
      if traces_with_to_do(aligned, name) > 0 {
        any row in listed { row.name == name }
      }
    }
}

pub spec fn traces_with_to_do(aligned: [Alignment?], name: Text) -> Int {
  aligned.count(one => one is some(alignment) and has_name(alignment.remaining, name))
}

pub spec fn has_name(steps: [Step], name: Text) -> Bool { steps.any(step => step.name == name) }
