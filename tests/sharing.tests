// Traces that follow a procedure whose parallel branches share names.
import howfar { Part, Procedure }
import random
import ./helpers { chain }
import ./samples { any_run }

test "twenty branches that share three of their four names can be followed" {
  set_time_limit(120s)
  part: Part = :parallel(List.filled_by(20, i => chain("open check sign{i} close")))
  var rng = random.new(0)
  expect Procedure.new(part).align(any_run(edit rng, part)).follows()
}

test "so can any number, if each has a step of its own that shows which it is" {
  set_time_limit(120s)
  for count in 20..=60 {
    var rng = random.new(count)
    part = samples.look_alike_branches(edit rng, count)
    expect Procedure.new(part).align(any_run(edit rng, part)).follows()
  }
}
