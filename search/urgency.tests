import ../model/costs { Costs }
import ../model/parts { Part }

test "the branch whose own event comes first is the most urgent" {
  // The steps named s are nodes 2, 5 and 8, and step a is node 3.
  part: Part = :parallel(["a", "b", "c"].map(own => Part.sequence([:step("s"), :step(own)])))
  tree = Tree.new(part, Costs {})
  events = ["b", "s", "a"].map(text => Event {
    position: 0,
    name: tree.names.position(text) else panic("it's a step"),
  })

  var urgencies = Urgencies.new(events), budget = Budget { left: 100 }
  expect [2, 5, 8, 3].map(step => urgencies.of(tree, step, edit budget)) == [1, 3, 0, 0]
  urgencies.pass_event()
  expect [2, 5, 8, 3].map(step => urgencies.of(tree, step, edit budget)) == [1, 0, 0, 0]
}
