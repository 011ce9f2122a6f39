import ../model/costs { Costs }

// Writes a matched step with its event's position, as in "a0", and a skipped one as "-a".
fn laid_out(part: Part, picks: [Pick], costs: Costs = Costs {}) -> Text {
  run = run_of(part, Tree.new(part, costs), trees.root, picks)
  run
    .map(each => if each.event is some(at) { "{each.step.name}{at}" } else { "-{each.step.name}" })
    .join(" ")
}

test "a choice follows its picks, or else takes its cheapest option" {
  part: Part = :sequence([:step("a"), :choice([:step("b"), :step("c")])])
  costs = Costs { skip_by_name: Map.of_pairs([("b", 2)]) }
  expect laid_out(part, [], costs) == "-a -c"
  expect laid_out(part, [:matched(3, 0)], costs) == "-a b0"
}

test "parallel branches are merged in the trace's order" {
  part: Part = :parallel([:sequence([:step("a"), :step("b"), :step("c")]), :step("d")])
  expect laid_out(part, [:matched(2, 0), :matched(4, 2), :matched(5, 1)]) == "a0 -b d1 c2"
}

test "each round of a repeat is completed" {
  part: Part = :repeat(:step("a"), :step("b"))
  expect laid_out(part, [:matched(1, 0), :again(0), :matched(1, 1)]) == "a0 -b a1"
  expect laid_out(part, [:matched(2, 0)]) == "-a b0 -a"
}
