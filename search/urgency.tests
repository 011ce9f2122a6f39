import ../model/costs { Costs }
import ../model/parts { Part }
import ../tests/helpers { events_in }

test "the branch whose own event comes first is the most urgent" {
  // The steps named s are nodes 2, 5 and 8, and step a is node 3.
  part: Part = :parallel(["a", "b", "c"].map(own => Part.sequence([:step("s"), :step(own)])))
  tree = Tree.new(part, Costs {})
  events = events_in(tree, ["b", "s", "a"])
  var urgencies = Urgencies.new(events), budget = Budget { left: 100 }
  expect [2, 5, 8, 3].map(step => urgencies.of(tree, step, edit budget)) == [1, 3, 0, 0]
  urgencies.pass_event()
  expect [2, 5, 8, 3].map(step => urgencies.of(tree, step, edit budget)) == [1, 0, 0, 0]
}

// Returns the urgency of each step of the first of two branches, which only differ in "own".
fn urgencies_in(to_come: [Text], branch: fn(Part) -> Part) -> List<Int> {
  tree = Tree.new(:parallel([branch(:step("own")), branch(:step("other"))]), Costs {})
  events = events_in(tree, to_come)
  var urgencies = Urgencies.new(events), budget = Budget { left: 100 }, found = List<Int>()
  for id in 1..tree.nodes[1].end {
    if tree.nodes[id].kind is :step(_) { found.push(urgencies.of(tree, id, edit budget)) }
  }

  found
}

test "an inner branch is urgent if its outer one waits for it" {
  (a, b) = (Part.step("a"), Part.step("b"))
  expect urgencies_in(["own", "a"], own => :sequence([:parallel([a, b]), own])) == [2, 2, 0]
  expect urgencies_in(["own", "a"], own => :parallel([a, b, own])) == [0, 0, 0]
}

test "a step that sends a branch around again counts against it" {
  (a, b, c) = (Part.step("a"), Part.step("b"), Part.step("c"))
  expect urgencies_in(["own"], own => :sequence([:repeat(a, :sequence([b, c])), own]))
    == [1, -1, 1, 0]
  expect urgencies_in(["own"], own => :sequence([:repeat(a, :parallel([b, c])), own]))
    == [1, 0, 0, 0]
}

test "unless it may be needed, or leaves nothing to do again" {
  (a, b) = (Part.step("a"), Part.step("b"))
  expect urgencies_in(["own"], own => :repeat(own, a)) == [0, 1]
  expect urgencies_in(["own"], own => :sequence([:repeat(a, b), b, own])) == [1, 1, 1, 0]
  expect urgencies_in(["own"], own => :sequence([:repeat(:sequence([]), a), own])) == [1, 0]
}
