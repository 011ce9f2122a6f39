import ../model/costs { Costs }
import ../model/parts { Part }
import ../tests/helpers { events_in }

// A skip costs 1 and an extra costs 100.
fn floor_of(part: Part, latest: [NodeId], to_come: [Text]) -> Int {
  floor_as(:finished, part, latest, to_come).cost
}

fn floor_as(status: Status, part: Part, latest: [NodeId], to_come: [Text]) -> Score {
  tree = Tree.new(part, Costs { extra: 100 })
  events = events_in(tree, to_come)
  var outlook = Outlook.new(tree, events)
  outlook.floor(tree, Progress { latest }, status)
}

test "a shortage will be skipped, and a surplus will be extra" {
  part: Part = :parallel([:step("a"), :sequence([:step("a"), :step("b")])])
  expect floor_of(part, [], ["b", "a", "b", "b"]) == 201
  expect floor_of(part, [4], ["a", "a"]) == 100
}

test "in an open trace, a shortage may only remain" {
  part: Part = :parallel([:step("a"), :sequence([:step("a"), :step("b")])])
  expect floor_as(:open, part, [], ["b", "a", "b", "b"]) == Score { cost: 200, remaining: 1 }
}

test "an option isn't needed, and a repeat has room for any number" {
  part: Part = :sequence([:repeat(:step("a"), :step("b")), :choice([:step("c"), :step("d")])])
  expect floor_of(part, [], ["a", "b", "a", "b", "a"]) == 0
  expect floor_of(part, [3], []) == 1
  expect floor_of(part, [5], ["a"]) == 100
}
