// Alignments of open traces that were worked out by hand.
import howfar { Alignment, Costs, Part, Procedure, Undecided, nothing, one_or_more, optional }
import ./helpers { brief, chain, events, order_handling }

// Writes the moves, the remaining steps and the cost.
fn written(alignment: Alignment) -> Text {
  "{brief(alignment)} | {alignment.remaining.map(step => step.name).join(" ")} = {alignment.cost}"
}

fn aligned(part: Part, line: Str, costs: Costs = Costs {}) -> Text {
  alignment = Procedure.new(part, costs).align(events(line), status: :open)
  expect alignment.search == :cheapest
  written(alignment)
}

fn skipping(name: Text, cost: howfar.Cost) -> Costs {
  Costs { skip_by_name: Map.of_pairs([(name, cost)]) }
}

test "steps that are still to come are free" {
  orders = order_handling()
  expect aligned(orders, "receive invoice") == "receive invoice | payment pack ship = 0"
  expect aligned(orders, "receive pack") == "receive pack | invoice payment ship = 0"
  expect aligned(orders, "") == " | receive invoice payment pack ship = 0"
  expect aligned(orders, "receive invoice payment pack ship")
    == "receive invoice payment pack ship |  = 0"
  expect aligned(nothing(), "a") == "+a |  = 1"

  finished = Procedure.new(orders).align(events("receive invoice"))
  expect written(finished) == "receive -pack invoice -payment -ship |  = 3"
}

test "of two equally cheap explanations, the one that leaves less to do wins" {
  orders = order_handling()
  expect aligned(orders, "receive payment") == "receive -invoice payment | pack ship = 1"
  expect aligned(orders, "receive payment", skipping("invoice", 5))
    == "receive +payment | invoice payment pack ship = 1"
}

test "a choice takes the option that's cheaper to complete" {
  part: Part = :choice([chain("a b c"), chain("a d")])
  (costs, expected, option) = each((Costs {}, "a | d = 0", 1), (skipping("d", 3), "a | b c = 0", 0))
  procedure = Procedure.new(part, costs)
  alignment = procedure.align(events("a"), status: :open)
  expect written(alignment) == expected
  expect alignment.moves is [:matched(step)] and procedure.path_to(step) == [option, 0]
  expect procedure.path_to(alignment.remaining[0]) == [option, 1]
}

test "no amount of remaining work outweighs a cost" {
  part: Part = :choice([chain("a b b b"), nothing()])
  expect aligned(part, "a", skipping("b", 0xffff_ffff)) == "a | b b b = 0"
}

test "a trace can stop inside a loop" {
  part: Part = :sequence([:repeat(:step("draft"), :step("reject")), :step("publish")])
  expect aligned(part, "draft reject") == "draft reject | draft publish = 0"
  expect aligned(part, "draft publish publish") == "draft publish +publish |  = 1"
}

test "forty branches can all be part done" {
  branches = List.filled_by(40, i => chain("a{i} b{i} c{i} d{i} e{i}"))
  procedure = Procedure.new(:sequence([:parallel(branches), :step("close")]))
  missing = List.filled_by(10, i => "b{4 * i}")
  trace = events("a b c")
    .flat_map(name => List.filled_by(40, i => "{name}{i}"))
    .filter(name => not missing.has(name))
  alignment = procedure.align(trace, status: :open)
  expect alignment.search == :cheapest and alignment.cost == 10 and alignment.remaining.size == 81
  expect events(brief(alignment)).filter(move => not trace.has(move))
    == missing.map(name => "-{name}")
}

test "450 rounds can be followed by part of one" {
  set_time_limit(120s)
  branches = List.filled_by(10, i => chain("a{i} b{i}"))
  procedure =
    Procedure.new(one_or_more(:sequence([:step("start"), :parallel(branches), :step("end")])))
  round = events("start")
    + events("a b").flat_map(name => List.filled_by(10, i => "{name}{i}"))
    + events("end")
  alignment = procedure.align(List.filled_by(9_905, at => round[at % round.size]), status: :open)
  expect alignment.is_on_track() and alignment.remaining.size == 17
}

test "it prints what remains, and whether it's on track" {
  procedure = Procedure.new(order_handling())
  expect "{procedure.align(events("receive payment"), status: :open)}" == """
    #  trace    procedure
    1  receive  receive
       -        invoice    skipped
    2  payment  payment
    The trace is open. Remaining steps: pack, ship
    Cost 1, which is the lowest possible.
    """

  done = procedure.align(events("receive invoice payment pack ship"), status: :open)
  expect "{done}".lines().last_items(2)
    == ["The trace is open, and no steps remain.", "Cost 0: the trace is on track."]
  expect "{Procedure.new(:step("a\nb")).align([], status: :open)}".contains("steps: a\u{fffd}b\n")
}

test "a trace that may be on track is never given a cost" {
  procedure = Procedure.new(helpers.branches_with_a_decoy())
  trace = events(helpers.misleading_start)
  expect procedure.align(trace, 0, :open) fails Undecided { budget: 0 }
  expect procedure.align(trace, status: :open).is_on_track()
}

test "steps to come are free even if no search finishes" {
  set_time_limit(120s)
  var part: Part = :step("a")
  for _ in 0..100 { part = :repeat(part, :step("b")) }
  hasty = Procedure.new(:sequence([part, :step("c")])).align(events("a b x b a b a"), 0, :open)
  expect written(hasty) == "+a +b +x +b +a +b +a | a c = 7" and hasty.search == :out_of_budget(1)
}

test "a tie that's beyond the first pass is settled if there's a budget for it" {
  procedure = Procedure.new(:choice(List.filled_by(40, i => chain("a b{i} c")) + [chain("a d")]))
  expect written(procedure.align(events("a"), status: :open)) == "a | d = 0"

  hasty = procedure.align(events("a"), 0, :open)
  expect hasty.is_on_track() and hasty.search == :cheapest
}

test "so is one between branches that share a name" {
  branches =
    List.filled_by(20, i => chain("open check{i} close{i}")) + [chain("open x"), chain("open y")]
  expect aligned(:parallel(branches.map(optional)), "open open") == "open open | x y = 0"
}

test "having no budget to weigh what remains doesn't make a trace undecided" {
  set_time_limit(120s)
  idle = List.filled(4_000, nothing())
  part: Part = :parallel(List.filled_by(16, i => chain("a b{i}")) + idle)
  expect Procedure.new(part).align(events("a"), 0, :open).is_on_track()
}
