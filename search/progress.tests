import ../model/costs { Costs }
import ../model/parts { Part }

// The nodes are 0 repeat, 1 sequence, 2 a, 3 parallel, 4 b, 5 c, 6 choice, 7 d, 8 e and 9 f. Each
// step's cost is a digit of its own, so that a total shows what was skipped.
fn sample() -> Tree {
  both: Part = :parallel([:step("b"), :step("c")])
  either: Part = :choice([:step("d"), :step("e")])
  prices = [("a", 1), ("b", 10), ("c", 100), ("d", 1_000), ("e", 10_000), ("f", 100_000)]
  costs = Costs { skip_by_name: Map.of(prices, ((name, cost)) => (name, cost)) }
  Tree.new(:repeat(:sequence([:step("a"), both, either]), :step("f")), costs)
}

fn after(latest: [NodeId]) -> Progress { Progress { latest } }

fn Progress.ways_to(self, tree: Tree, step: NodeId) -> List<Advance> {
  var budget = Budget { left: 1_000 }
  @advances_to(tree, step, edit budget)
}

test "finishing skips the cheapest way to the end" {
  tree = sample()
  starts = [after([]), after([2]), after([5]), after([4, 5]), after([8]), after([9])]
  var budget = Budget { left: 1_000 }
  costs = starts.map(progress => progress.cost_to_finish(tree, trees.root, edit budget))
  expect costs == [1_111, 1_110, 1_010, 1_000, 0, 1_111]
}

test "a step ahead is reached directly, or in the next round" {
  expect after([5]).ways_to(sample(), 4) == [
    Advance { progress: after([4, 5]), cost: 0 },
    Advance { progress: after([4]), cost: 101_011, again: 0 },
  ]
}

test "a step that was passed or not chosen is only reached in the next round" {
  tree = sample()
  expect after([7]).ways_to(tree, 2) == [Advance { progress: after([2]), cost: 100_000, again: 0 }]
  expect after([7]).ways_to(tree, 8) == [Advance { progress: after([8]), cost: 100_111, again: 0 }]
}

test "a repeat's two parts take turns" {
  tree = sample()
  expect after([4]).ways_to(tree, 9) == [Advance { progress: after([9]), cost: 1_100 }]
  expect after([9]).ways_to(tree, 5) == [Advance { progress: after([5]), cost: 1, again: 0 }]
}

test "each level of nested repeats is charged for what it has to finish" {
  var part: Part = :step("a"), budget = Budget { left: 100 * 100 / 2 }
  for _ in 0..100 { part = :repeat(part, :step("b")) }
  expect after([100]).advances_to(Tree.new(part, Costs {}), 100, edit budget) fails OutOfBudget {}
}
