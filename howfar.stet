// Aligns recorded event traces with a model of the intended procedure, and finds the cheapest
// explanation in skipped and extra steps.

pub module

import ./alignment as alignments { model_side, observed_side, price_of, steps_taken }
import ./model/costs as pricing
import ./model/legal { allows, is_run }
import ./model/parts
import ./model/tree as trees { Tree }
import ./report as reports { Tally }
import ./search/layout
import ./search/search

// One of :step(name), :sequence(parts), :choice(parts), :parallel(parts) and :repeat(body, redo).
pub type Part = parts.Part

pub type Cost = pricing.Cost
pub type Costs = pricing.Costs
pub type EmptyChoice = trees.EmptyChoice
pub type Alignment = alignments.Alignment
pub type Move = alignments.Move
pub type Step = parts.Step
pub type Search = alignments.Search
pub type Undecided = alignments.Undecided
pub type Report = reports.Report
pub type TraceCost = reports.TraceCost
pub type Deviation = reports.Deviation
pub type DeviationKind = reports.DeviationKind
pub type Unused = reports.Unused

// The work that's allowed for one trace, unless the caller says otherwise. It takes about a second.
pub const default_budget: Size = 100_000_000

// A sequence of single steps.
pub fn steps(names: [Text]) -> Part { :sequence(names.map(name => Part.step(name))) }

// A part with nothing to do.
pub fn nothing() -> Part { :sequence([]) }

pub fn optional(take part: Part) -> Part { :choice([part, nothing()]) }

pub fn one_or_more(take part: Part) -> Part { :repeat(part, nothing()) }

pub fn zero_or_more(take part: Part) -> Part { :repeat(nothing(), part) }

// A procedure and its costs, ready to be compared with any number of traces.
pub type Procedure { pub readonly part: Part, pub readonly costs: Costs, tree: Tree }
  claim @tree.has_part(trees.root, @part)

pub fn Procedure.new(take part: Part, take costs: Costs = Costs {}) -> Procedure fails EmptyChoice {
  claim if succeeds {
    result.part == old part and identical(result.costs, old costs)
  }

  tree = Tree.new(part, costs)
  Procedure { part, costs, tree }
}

// Finds the legal run that's closest to a trace, and lays the two side by side.
//
// The budget counts work and not time, so the same call always gives the same answer. If it runs
// out, the result is the best alignment so far, and its `search` says so. But a trace is never
// given a cost while it might still follow the procedure. The call fails instead.
pub fn Procedure.align(self, trace: [Text], budget: Size = default_budget) -> Alignment
    fails Undecided {
  claim if succeeds { observed_side(result.moves) == trace }
  claim if succeeds { allows(@part, model_side(result.moves)) }
  claim if succeeds {
    result.cost == result.moves.sum(move => price_of(move, @costs))
  }

  // Each move's step is the one that the run takes, and not just one of the same name.
  claim if succeeds { is_run(@part, 0, steps_taken(result.moves)) }

  // A trace that breaks the procedure never passes for free.
  claim if succeeds and not allows(@part, trace) { result.cost > 0 }

  answer = search.cheapest(@tree, @costs, trace, budget)
  if answer.floor == 0 and answer.best.cost > 0 { fail Undecided { budget } }

  run = layout.run_of(@part, @tree, trees.root, answer.best.picks)
  moves = alignments.side_by_side(trace, run)
  proof alignments.model_side_has_their_names(moves)
  cost = alignments.total_cost(moves, @costs)
  if cost != answer.best.cost or cost < answer.floor { panic("the search mispriced an alignment") }

  Alignment {
    moves,
    cost,
    search: if cost == answer.floor { :cheapest } else { :out_of_budget(answer.floor) },
  }
}

// Aligns each trace, and reports the most common deviations and the parts that nobody used. Each
// trace gets the whole budget, and equal traces are only aligned once.
pub fn Procedure.report(self, traces: [List<Text>], budget: Size = default_budget) -> Report {
  var copies = Map<[Text], List<Size>>()
  for at, trace in traces { copies.get_or_insert(trace, []).push(at) }

  var tally = Tally.new(), costs = List.filled(traces.size, TraceCost.undecided)
  for trace, positions in copies {
    alignment = @align(trace, budget) catch Undecided(_) { continue }
    tally.add(alignment, positions.size, @costs)
    for at in positions {
      costs[at] = match alignment.search {
        :cheapest => :exactly(alignment.cost)
        :out_of_budget(_) => :at_most(alignment.cost)
      }
    }
  }

  Report { costs, deviations: tally.ranked_deviations(), unused: tally.unused_parts(@part, @tree) }
}

// Returns the position of each part that leads to a step of this procedure, from the top and
// counted from 0. That tells apart the steps that share a name.
pub fn Procedure.path_to(self, step: Step) -> List<Int> {
  claim any found: Part { parts.leads_to(@part, 0, result, found, step.number) }

  @tree.path_to(step.number)
}
