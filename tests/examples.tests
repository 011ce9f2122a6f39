// Alignments that were worked out by hand.
import howfar { Costs, Part, Procedure, nothing, one_or_more, optional, zero_or_more }
import ./helpers { brief, chain, events }

fn aligned(part: Part, line: Str, costs: Costs = Costs {}) -> Text {
  alignment = Procedure.new(part, costs).align(events(line))
  expect alignment.search == :cheapest
  "{brief(alignment)} = {alignment.cost}"
}

test "a sequence" {
  expect aligned(chain("a b c"), "a b c") == "a b c = 0"
  expect aligned(chain("a b c"), "a x c") == "a -b +x c = 2"
  expect aligned(chain("a b c"), "") == "-a -b -c = 3"
  expect aligned(nothing(), "a") == "+a = 1"
  expect aligned(nothing(), "") == " = 0"
}

test "a choice isn't settled by the first event" {
  part: Part = :choice([chain("a b"), chain("c d e")])
  expect aligned(part, "a d e") == "-c +a d e = 2"
  expect aligned(optional(part), "") == " = 0"
}

test "parallel branches interleave, but each keeps its order" {
  part: Part = :parallel([chain("a b"), chain("c d")])
  expect aligned(part, "c a d b") == "c a d b = 0"
  expect aligned(part, "a d b c", Costs { skip_by_name: Map.of_pairs([("d", 2)]) })
    == "-c a d b +c = 2"
}

test "one event can't serve two parallel branches" {
  expect aligned(:parallel([chain("a s"), chain("b s")]), "a s b") == "a s b -s = 1"
}

test "a repeat starts and ends with its first part" {
  part: Part = :repeat(:step("try"), :step("fix"))
  expect aligned(part, "try fix try") == "try fix try = 0"
  expect aligned(part, "try fix", Costs { extra: 2 }) == "try fix -try = 1"
  expect aligned(part, "try try", Costs { extra: 2 }) == "try -fix try = 1"
  expect aligned(one_or_more(:step("a")), "") == "-a = 1"
  expect aligned(zero_or_more(zero_or_more(optional(:step("a")))), "a a") == "a a = 0"
}

test "the rounds of a repeat don't overlap" {
  part = one_or_more(:parallel([:step("a"), :step("b")]))
  expect aligned(part, "a b b a") == "a b b a = 0"
  expect Procedure.new(part).align(events("a a b b")).cost == 2
}

test "the costs decide which explanation wins" {
  expect aligned(chain("a b"), "b a", Costs { skip_by_name: Map.of_pairs([("a", 5)]) })
    == "+b a -b = 2"
  expect aligned(chain("a b"), "b a", Costs { extra_by_name: Map.of_pairs([("b", 5)]) })
    == "-a b +a = 2"
  dearest = Costs { skip: 0xffff_ffff, extra: 0xffff_ffff }
  expect aligned(chain("a"), "x y", dearest) == "-a +x +y = 12884901885"
}

test "a move says which of two steps with one name it means" {
  procedure = Procedure.new(chain("a b a"))
  alignment = procedure.align(events("b a"))
  expect alignment.moves[0] == :skipped(howfar.Step { name: "a", number: 1 })
  expect alignment.moves[2] == :matched(howfar.Step { name: "a", number: 3 })
  expect alignment.moves[2] is :matched(step) and procedure.path_to(step) == [2]
}

test "forty branches with a fault in each are settled within the default budget" {
  part: Part = :parallel(List.filled_by(40, i => chain("a{i} b{i} c{i} d{i} e{i}")))
  trace = events("a c b d e").flat_map(name => List.filled_by(40, i => "{name}{i}"))
  alignment = Procedure.new(part).align(trace)
  expect alignment.search == :cheapest and alignment.cost == 80
}

test "branches that share a name are settled quickly if steps are only missing" {
  part: Part = :parallel(List.filled_by(30, i => chain("a{i} notify b{i}")))
  trace = List
    .filled_by(30, i => i)
    .flat_map(i => events(if i % 2 == 0 { "a{i} notify b{i}" } else { "a{i} b{i}" }))
  alignment = Procedure.new(part).align(trace, 10_000_000)
  expect alignment.search == :cheapest and alignment.cost == 15
}

test "branches that are alike aren't tried in every role" {
  procedure = Procedure.new(:parallel(List.filled(30, chain("read sign"))))
  trace = events("read ".repeat(15) + "sign ".repeat(16) + "read ".repeat(15) + "sign ".repeat(14))
  alignment = procedure.align(trace, 10_000_000)
  expect alignment.search == :cheapest and alignment.cost == 2
}
