// Aligns recorded event traces with a model of the intended procedure, and finds the cheapest
// explanation in skipped and extra steps.

pub module

import ./alignment as alignments {
  is_alignment, model_side, observed_side, price_of, steps_taken, total_price,
}
import ./model/costs as pricing
import ./model/legal { allows, is_run }
import ./model/parts
import ./model/traces as recording
import ./model/tree as trees { Tree }
import ./report as reports
import ./search/layout
import ./search/proofs/rivals
import ./search/search
import ./tally as tallies { Tally }

// One of :step(name), :sequence(parts), :choice(parts), :parallel(parts) and :repeat(body, redo).
pub type Part = parts.Part

pub type Cost = pricing.Cost
pub type Costs = pricing.Costs
pub type EmptyChoice = trees.EmptyChoice

// Whether a trace is :finished, or :open because its case is still under way.
pub type Status = recording.Status

pub type Alignment = alignments.Alignment
pub type Move = alignments.Move
pub type Step = parts.Step
pub type Search = alignments.Search
pub type Undecided = alignments.Undecided
pub type Report = reports.Report
pub type TraceCost = reports.TraceCost
pub type Deviation = reports.Deviation
pub type DeviationKind = reports.DeviationKind
pub type Unused = reports.Unused

// The work that's allowed for one trace, unless the caller says otherwise. It takes about a second.
pub const default_budget: Size = 100_000_000

// A sequence of single steps.
pub fn steps(names: [Text]) -> Part { :sequence(names.map(name => Part.step(name))) }

// A part with nothing to do.
pub fn nothing() -> Part { :sequence([]) }

pub fn optional(take part: Part) -> Part { :choice([part, nothing()]) }

pub fn one_or_more(take part: Part) -> Part { :repeat(part, nothing()) }

pub fn zero_or_more(take part: Part) -> Part { :repeat(nothing(), part) }

// A procedure and its costs, ready to be compared with any number of traces.
pub type Procedure { pub readonly part: Part, pub readonly costs: Costs, tree: Tree }
  claim @tree.has_part(trees.root, @part) and @tree.has_costs(@costs)

pub fn Procedure.new(take part: Part, take costs: Costs = Costs {}) -> Procedure fails EmptyChoice {
  claim if succeeds {
    result.part == old part and identical(result.costs, old costs)
  }

  // It refuses just the procedures that have an empty choice, and says where one is.
  claim fails == any path: List<Int> { parts.is_empty_choice_at(old part, path) }
  claim if fails EmptyChoice(refusal) { parts.is_empty_choice_at(old part, refusal.path) }

  tree = Tree.new(part, costs)
  Procedure { part, costs, tree }
}

// Finds the legal run that's closest to a trace, and lays the two side by side. If the trace is
// :open, only a beginning of the run is laid beside it, and the rest remains at no cost.
//
// The budget counts work and not time, so the same call always gives the same answer. If it runs
// out, the result is the best alignment so far, and its `search` says so. But a trace is never
// given a cost while it might still be faultless. The call fails instead.
pub fn Procedure.align(
  self,
  trace: [Text],
  budget: Size = default_budget,
  status: Status = :finished,
) -> Alignment fails Undecided {
  claim if succeeds { observed_side(result.moves) == trace }
  claim if succeeds and status is :finished { allows(@part, model_side(result.moves)) }
  claim if succeeds {
    result.cost == result.moves.sum(move => price_of(move, @costs))
  }

  // Each move's step is the one that the run takes, and not just one of the same name.
  claim if succeeds {
    is_run(@part, 0, steps_taken(result.moves) + result.remaining)
  }

  claim if succeeds {
    result.status == status and (status is :open or result.remaining.is_empty())
  }

  // A trace that breaks the procedure never passes for free.
  claim if succeeds and status is :finished and not allows(@part, trace) { result.cost > 0 }

  // A trace that follows the procedure is never blamed.
  claim if succeeds and allows(@part, trace) { result.cost == 0 }
  claim if succeeds {
    result.follows() == (status is :finished and allows(@part, trace))
  }

  // No way to align the trace is cheaper than one that's called :cheapest, or than a floor.
  claim if succeeds {
    every rival: List<Move> {
      if is_alignment(@part, trace, rival) { result.floor() <= total_price(rival, @costs) }
    }
  }

  claim if succeeds and result.search is :out_of_budget(floor) { 0 < floor < result.cost }

  // It only settles for less than the cheapest once a search has run out of half the budget or
  // more.
  claim (succeeds and result.search is :cheapest) or search.Answer.widen failed _
  claim before search.Answer.widen(_, _, _, _, _, share) { share.left >= budget / 2 }

  answer = search.cheapest(@tree, @costs, trace, status, budget)
  floor = answer.floor.cost
  prove every rival: List<Move> {
    if is_alignment(@part, trace, rival) { floor <= total_price(rival, @costs) }
  } by {
    rivals.floor_holds_for(@tree, @part, @costs, trace, floor, rival)
  }

  proof if allows(@part, trace) { alignments.following_is_free(@part, trace, @costs) }
  if floor == 0 and answer.best.score.cost > 0 { fail Undecided { budget } }

  run = layout.run_of(@part, @tree, trees.root, answer.best.picks, status)
  passed = layout.count_passed(run, status)
  moves = alignments.side_by_side(trace, run[..passed])
  proof alignments.model_side_has_their_names(moves)
  cost = alignments.total_cost(moves, @costs)
  if cost != answer.best.score.cost or cost < floor { panic("the search mispriced an alignment") }

  Alignment {
    moves,
    cost,
    search: if cost == floor { :cheapest } else { :out_of_budget(floor) },
    status,
    remaining: run[passed..].map(planned => planned.step),
  }
}

// Aligns each trace, and reports the most common deviations and the parts that nobody used. Each
// trace gets the whole budget, and equal traces are only aligned once.
pub fn Procedure.report(self, traces: [List<Text>], budget: Size = default_budget) -> Report {
  spec aligned = traces.map(trace => @align_if_decided(trace, budget))

  claim result.costs.size == traces.size
    and every at, cost in result.costs { tallies.is_cost_of(cost, aligned[at]) }
  claim tallies.are_deviations_of(result.deviations, aligned, @costs)
  claim every at in 1..result.deviations.size {
    result.deviations[at - 1].traces >= result.deviations[at].traces
  }

  claim tallies.are_unused_parts(result.unused, @part, aligned)

  copies = positions_of_each(traces)
  var tally = Tally.new(traces.size)
  for trace, positions in copies {
    invariant tally.aligned.size == traces.size
    invariant every at, one in tally.aligned {
      if _rest.has(traces[at]) { one is none } else { one == aligned[at] }
    }

    if @align_if_decided(trace, budget) is some(alignment) { tally.add(alignment, positions) }
  }

  prove tally.aligned == aligned
  Report {
    costs: tally.costs,
    deviations: tally.ranked_deviations(@costs),
    unused: tally.unused_parts(@part, @tree),
  }
}

fn Procedure.align_if_decided(self, trace: [Text], budget: Size) -> Alignment? {
  // A report's claims are about this function, and these two tie it to `align`.
  claim before Procedure.align(procedure, events, allowed, status) {
    identical(procedure, self) and events == trace and allowed == budget and status is :finished
  }

  claim if result is some(alignment) {
    Procedure.align returned alignment
  } else {
    Procedure.align failed _
  }

  @align(trace, budget) catch Undecided(_) { none }
}

fn positions_of_each(traces: [List<Text>]) -> Map<[Text], List<Size>> {
  claim are_positions(result, traces, traces.size)

  var copies = Map<[Text], List<Size>>()
  for at, trace in traces {
    invariant are_positions(copies, traces, at)

    copies.get_or_insert(trace, []).push(at)
  }

  copies
}

// Whether each of the first `count` traces has its position listed once, under that trace.
spec fn are_positions(copies: Map<[Text], List<Size>>, traces: [List<Text>], count: Size) -> Bool {
  count <= traces.size
    and every at in 0..count {
      copies.get(traces[at]) is some(positions) and positions.has(at)
    }
    and every trace, positions in copies {
      not positions.is_empty() and every j, at in positions {
        at < count and traces[at] == trace and every i in 0..j { positions[i] != at }
      }
    }
}

// Returns the position of each part that leads to a step of this procedure, from the top and
// counted from 0. That tells apart the steps that share a name.
pub fn Procedure.path_to(self, step: Step) -> List<Int> {
  claim parts.found_at(@part, result) is not none and parts.number_at(@part, result) == step.number

  @tree.path_to(step.number)
}
