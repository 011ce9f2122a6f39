test "a part prints on one line" {
  part: Part = :parallel([optional(steps(["a", "b"])), one_or_more(:step("c"))])
  expect "{part}" == "parallel(choice(sequence(a, b), nothing), repeat(c, nothing))"
}

test "a choice among nothing is refused, with its place" {
  part: Part = :sequence([:step("a"), zero_or_more(:parallel([:choice([])]))])
  expect Procedure.new(part) fails EmptyChoice { path: [1, 1, 0] }
}

test "a cost is at least 1" {
  expect Cost.of(0) is none and Cost.of(-1) is none and Cost.of(1) == 1
}
