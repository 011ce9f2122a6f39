// Aligns recorded event traces with a model of the intended procedure, and finds the cheapest
// explanation in skipped and extra steps.

pub module

import ./alignment as alignments
import ./definitions/right_alignment {
  is_true_floor, model_side, names_of, observed_side, price_of, steps_taken,
}
import ./definitions/right_report { is_report_of }
import ./model/costs as pricing
import ./model/legal { allows, is_faultless, is_run }
import ./model/parts
import ./model/traces as recording { Case }
import ./model/tree as trees { Tree }
import ./report as reports
import ./search/layout
import ./search/moves { side_by_side, total_cost }
import ./search/proofs/rivals
import ./search/search
import ./tally { Tally }

// One of :step(name), :sequence(parts), :choice(parts), :parallel(parts) and :repeat(body, redo).
pub type Part = parts.Part

pub type Cost = pricing.Cost
pub type Costs = pricing.Costs
pub type EmptyChoice = trees.EmptyChoice

// Whether a trace is :finished, or :open because its case is still under way.
pub type Status = recording.Status

pub type Trace = recording.Trace
pub type Alignment = alignments.Alignment
pub type Move = alignments.Move
pub type Step = parts.Step
pub type Search = alignments.Search
pub type Undecided = alignments.Undecided
pub type Report = reports.Report
pub type TraceCost = reports.TraceCost
pub type Deviation = reports.Deviation
pub type DeviationKind = reports.DeviationKind
pub type Unused = reports.Unused
pub type ToDo = reports.ToDo

// The work that's allowed for one trace, unless the caller says otherwise. It takes about a second.
pub const default_budget: Size = 100_000_000

// A sequence of single steps.
pub fn steps(names: [Text]) -> Part { :sequence(names.map(name => Part.step(name))) }

// A part with nothing to do.
pub fn nothing() -> Part { :sequence([]) }

pub fn optional(take part: Part) -> Part { :choice([part, nothing()]) }

pub fn one_or_more(take part: Part) -> Part { :repeat(part, nothing()) }

pub fn zero_or_more(take part: Part) -> Part { :repeat(nothing(), part) }

// A procedure and its costs, ready to be compared with any number of traces.
pub type Procedure { pub readonly part: Part, pub readonly costs: Costs, tree: Tree }
  claim @tree.has_part(trees.root, @part) and @tree.has_costs(@costs)

pub fn Procedure.new(take part: Part, take costs: Costs = Costs {}) -> Procedure fails EmptyChoice {
  claim if succeeds {
    result.part == old part and identical(result.costs, old costs)
  }

  // It refuses just the procedures that have an empty choice, and says where one is.
  claim fails == any path: List<Int> { parts.is_empty_choice_at(old part, path) }
  claim if fails EmptyChoice(refusal) { parts.is_empty_choice_at(old part, refusal.path) }

  tree = Tree.new(part, costs)
  Procedure { part, costs, tree }
}

// Finds the legal run that's closest to a trace, and lays the two side by side. If the trace is
// :open, only a beginning of the run is laid beside it, and the rest remains at no cost.
//
// The budget counts work and not time, so the same call always gives the same answer. If it runs
// out, the result is the best alignment so far, and its `search` says so. But a trace is never
// given a cost while it might still be faultless. The call fails instead.
pub fn Procedure.align(
  self,
  trace: [Text],
  budget: Size = default_budget,
  status: Status = :finished,
) -> Alignment fails Undecided {
  claim if succeeds { result.status == status }

  // Rule 1 in NOTES.md: the observed side is the trace.
  claim if succeeds { observed_side(result.moves) == trace }

  // Rule 2: the model side and the remaining steps are a legal run, of those very steps and not
  // just of their names.
  claim if succeeds {
    is_run(@part, 0, steps_taken(result.moves) + result.remaining)
      and model_side(result.moves) == names_of(steps_taken(result.moves))
      and (status is :open or result.remaining.is_empty())
  }

  // Rule 3: the cost is the sum of the caller's prices.
  claim if succeeds {
    result.cost == result.moves.sum(move => price_of(move, @costs))
  }

  // Rule 4: no alignment costs less than the floor, which is the cost unless the budget ran out.
  claim if succeeds {
    is_true_floor(@part, @costs, trace, status, result.floor())
      and if result.search is :out_of_budget(floor) { 0 < floor < result.cost }
  }

  // Rule 5: a faultless trace is never blamed, and no other passes for free.
  claim if succeeds {
    (result.cost == 0) == is_faultless(@part, trace, status)
      and result.follows() == (status is :finished and result.cost == 0)
      and result.is_on_track() == (status is :open and result.cost == 0)
  }

  // It only settles for less than the cheapest once a search has run out of half the budget or
  // more.
  claim (succeeds and result.search is :cheapest) or search.widen failed _
  claim before search.widen(_, _, _, _, _, share) { share.left >= budget / 2 }

  outcome = search.outcome_of(@tree, @costs, trace, status, budget)
  best = outcome.best else panic("the searches always end with an alignment")
  floor = outcome.floor.cost
  proof rivals.floor_holds(@tree, @part, @costs, trace, status, floor)
  if floor == 0 and best.score.cost > 0 { fail Undecided { budget } }

  run = layout.run_of(@part, @tree, trees.root, best.picks, status)
  passed = layout.count_passed(run, status)
  moves = side_by_side(trace, run[..passed])
  remaining = run[passed..].map(planned => planned.step)
  prove steps_taken(moves) + remaining == layout.steps_of(run)
  proof right_alignment.model_side_has_their_names(moves)
  prove allows(@part, model_side(moves) + names_of(remaining))
  cost = total_cost(moves, @costs)
  if cost != best.score.cost or cost < floor { panic("the search mispriced an alignment") }

  Alignment {
    moves,
    cost,
    search: if cost == floor { :cheapest } else { :out_of_budget(floor) },
    status,
    remaining,
  }
}

// Aligns each finished trace, and reports the most common deviations and the parts that nobody
// used. Each trace gets the whole budget, and equal traces are only aligned once.
pub fn Procedure.report(self, traces: [List<Text>], budget: Size = default_budget) -> Report {
  claim @is_report_on(traces.map(events => Case { events, status: :finished }), budget, result)

  @report_on(traces.map(events => Case { events, status: :finished }), budget)
}

// The same for open and finished traces together. It also reports the work that's still to do.
pub fn Procedure.report_mixed(self, traces: [Trace], budget: Size = default_budget) -> Report {
  claim @is_report_on(
    traces.map(trace => Case { events: trace.events, status: trace.status }),
    budget,
    result,
  )

  @report_on(traces.map(trace => Case { events: trace.events, status: trace.status }), budget)
}

// Whether a report agrees with what `align` returns for each case.
spec fn Procedure.is_report_on(self, cases: [Case], budget: Size, report: Report) -> Bool {
  aligned = cases.map(case => @align_if_decided(case, budget))
  is_report_of(report, @part, @costs, cases, aligned)
}

fn Procedure.report_on(self, cases: [Case], budget: Size) -> Report {
  claim @is_report_on(cases, budget, result)

  spec aligned = cases.map(case => @align_if_decided(case, budget))
  copies = positions_of_each(cases)
  var tally = Tally.new(cases.size)
  for case, positions in copies {
    invariant tally.aligned.size == cases.size
    invariant every at, one in tally.aligned {
      if _rest.has(cases[at]) { one is none } else { one == aligned[at] }
    }

    if @align_if_decided(case, budget) is some(alignment) { tally.add(alignment, positions) }
  }

  prove tally.aligned == aligned
  Report {
    costs: tally.costs,
    deviations: tally.ranked_deviations(@costs),
    unused: tally.unused_parts(@part, @tree),
    open: positions_of_open(cases),
    to_do: tally.ranked_to_do(),
  }
}

fn Procedure.align_if_decided(self, case: Case, budget: Size) -> Alignment? {
  // A report's claims are about this function, and these two tie it to `align`.
  claim before Procedure.align(procedure, events, allowed, status) {
    identical(procedure, self)
      and events == case.events
      and allowed == budget
      and status == case.status
  }

  claim if result is some(alignment) {
    Procedure.align returned alignment
  } else {
    Procedure.align failed _
  }

  @align(case.events, budget, case.status) catch Undecided(_) { none }
}

fn positions_of_open(cases: [Case]) -> List<Size> {
  claim result == range_list(0, cases.size).filter(at => cases[at].status is :open)

  var positions = List<Size>()
  for at, case in cases {
    if case.status is :open { positions.push(at) }
  }

  positions
}

fn positions_of_each(cases: [Case]) -> Map<Case, List<Size>> {
  claim are_positions(result, cases, cases.size)

  var copies = Map<Case, List<Size>>()
  for at, case in cases {
    invariant are_positions(copies, cases, at)

    copies.get_or_insert(case, []).push(at)
  }

  copies
}

// Whether each of the first `count` cases has its position listed once, under that case.
spec fn are_positions(copies: Map<Case, List<Size>>, cases: [Case], count: Size) -> Bool {
  count <= cases.size
    and every at in 0..count {
      copies.get(cases[at]) is some(positions) and positions.has(at)
    }
    and every case, positions in copies {
      not positions.is_empty() and every j, at in positions {
        at < count and cases[at] == case and every i in 0..j { positions[i] != at }
      }
    }
}

// Returns the position of each part that leads to a step of this procedure, from the top and
// counted from 0. That tells apart the steps that share a name.
pub fn Procedure.path_to(self, step: Step) -> List<Int> {
  claim parts.found_at(@part, result) is not none and parts.number_at(@part, result) == step.number

  @tree.path_to(step.number)
}
