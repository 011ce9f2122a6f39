// Traces that follow a procedure whose parallel branches share names.
import howfar { Costs, Part, Procedure }
import random
import ../model/tree { Tree }
import ../search/search
import ./helpers { chain, events, events_in }
import ./samples { any_run }

test "the first pass finds which branches were begun from the events that come later" {
  procedure = Procedure.new(:parallel(helpers.opening_branches()))
  trace = events(helpers.misleading_run)
  expect procedure.align(trace, 0).follows()
}

test "twenty branches that share three of their four names can be followed" {
  set_time_limit(120s)
  part: Part = :parallel(List.filled_by(20, i => chain("open check sign{i} close")))
  var rng = random.new(0)
  expect Procedure.new(part).align(any_run(edit rng, part)).follows()
}

test "one drawn run of similar branches is followed at each width from 20 to 60" {
  set_time_limit(120s)
  for count in 20..=60 {
    var rng = random.new(count)
    part = samples.any_similar_branches(edit rng, count)
    expect Procedure.new(part).align(any_run(edit rng, part)).follows()
  }
}

test "an open trace's ties are settled by counting, if it keeps to a cheapest run" {
  branches =
    List.filled_by(20, i => Part.sequence([chain("open"), :choice([chain("a{i}"), chain("b{i}")])]))
  tree = Tree.new(:parallel(branches), Costs {})
  outcome = search.cheapest(tree, events_in(tree, events("open ".repeat(10))), :open, 0)
  expect outcome.best?.score == outcome.floor and outcome.floor.remaining == 30
}
