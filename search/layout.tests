import ../model/costs { Costs }

// Writes a matched step with its event's position, as in "a0", and a skipped one as "-a".
fn laid_out(part: Part, picks: [Pick], costs: Costs = Costs {}) -> Text {
  written(run_of(part, Tree.new(part, costs), trees.root, picks, :finished))
}

// Writes a bar before the steps that are still to come.
fn laid_out_open(part: Part, picks: [Pick]) -> Text {
  run = run_of(part, Tree.new(part, Costs {}), trees.root, picks, :open)
  passed = count_passed(run, :open)
  "{written(run[..passed])} | {written(run[passed..])}"
}

fn written(run: [Planned]) -> Text {
  run
    .map(each => if each.event is some(at) { "{each.step.name}{at}" } else { "-{each.step.name}" })
    .join(" ")
}

test "a choice follows its picks, or else takes its cheapest option" {
  part: Part = :sequence([:step("a"), :choice([:step("b"), :step("c")])])
  costs = Costs { skip_by_name: Map.of_pairs([("b", 2)]) }
  expect laid_out(part, [], costs) == "-a -c"
  expect laid_out(part, [:matched(3, 0)], costs) == "-a b0"
}

test "parallel branches are merged in the trace's order" {
  part: Part = :parallel([:sequence([:step("a"), :step("b"), :step("c")]), :step("d")])
  expect laid_out(part, [:matched(2, 0), :matched(4, 2), :matched(5, 1)]) == "a0 -b d1 c2"
}

test "each round of a repeat is completed" {
  part: Part = :repeat(:step("a"), :step("b"))
  expect laid_out(part, [:matched(1, 0), :again(0), :matched(1, 1)]) == "a0 -b a1"
  expect laid_out(part, [:matched(2, 0)]) == "-a b0 -a"
}

test "an open run only skips the steps that a match has to wait for" {
  // Steps a to e are nodes 3, 4, 5, 6 and 7.
  both: Part = :parallel([:sequence([:step("a"), :step("b"), :step("c")]), :step("d")])
  part: Part = :sequence([both, :step("e")])
  expect laid_out_open(part, []) == " | -a -b -c -d -e"
  expect laid_out_open(part, [:matched(6, 0)]) == "d0 | -a -b -c -e"
  expect laid_out_open(part, [:matched(4, 0), :matched(6, 1)]) == "-a b0 d1 | -c -e"
  expect laid_out_open(part, [:matched(4, 0), :matched(6, 1), :matched(7, 2)])
    == "-a b0 -c d1 e2 | "
}

test "only the last round of an open repeat is left unfinished" {
  part: Part = :repeat(:parallel([:step("a"), :step("b")]), :parallel([:step("c"), :step("d")]))
  expect laid_out_open(part, [:matched(3, 0)]) == "b0 | -a"
  expect laid_out_open(part, [:matched(3, 0), :matched(6, 1)]) == "-a b0 d1 | -c -a -b"
  expect laid_out_open(part, [:matched(3, 0), :again(0), :matched(3, 1)]) == "-a b0 -c -d b1 | -a"
}
