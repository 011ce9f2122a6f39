// Aligns recorded event traces with a model of the intended procedure, and finds the cheapest
// explanation in skipped and extra steps.

pub module

import ./model/costs as pricing
import ./model/parts
import ./model/tree as trees { Tree }

// One of :step(name), :sequence(parts), :choice(parts), :parallel(parts) and :repeat(body, redo).
pub type Part = parts.Part

pub type Cost = pricing.Cost
pub type Costs = pricing.Costs
pub type EmptyChoice = trees.EmptyChoice

// A sequence of single steps.
pub fn steps(names: [Text]) -> Part { :sequence(names.map(name => Part.step(name))) }

// A part with nothing to do.
pub fn nothing() -> Part { :sequence([]) }

pub fn optional(take part: Part) -> Part { :choice([part, nothing()]) }

pub fn one_or_more(take part: Part) -> Part { :repeat(part, nothing()) }

pub fn zero_or_more(take part: Part) -> Part { :repeat(nothing(), part) }

// A procedure and its costs, ready to be compared with any number of traces.
pub type Procedure { pub readonly part: Part, pub readonly costs: Costs, tree: Tree }

pub fn Procedure.new(take part: Part, take costs: Costs = Costs {}) -> Procedure fails EmptyChoice {
  tree = Tree.new(part, costs)
  Procedure { part, costs, tree }
}
