// Checks that laying out an answer, which no budget covers, is quick when the search is.
import howfar { Part, Procedure, Status, one_or_more, optional }
import ../tests/timing { timed_within }

// Each of these takes under a second, and over ten if idle parts are laid out or copied past.
const limit = 5s

fn check(title: Str, part: Part, trace: [Text], expected: Int) {
  procedure = Procedure.new(part)
  check_as(:finished, title, procedure, trace, expected)
  check_as(:open, "{title}, open", procedure, trace, 0)
}

fn check_as(status: Status, title: Str, procedure: Procedure, trace: [Text], expected: Int) {
  (cost, took) = timed_within(limit, title, () => procedure.align(trace, 0, status).cost)
  if cost != expected { panic("{title} should cost {expected}") }
  Console.print("{title}: {took}")
}

type Kind = sequence | choice | parallel

fn Kind.of(self, take parts: List<Part>) -> Part {
  match self {
    :sequence => :sequence(parts)
    :choice => :choice(parts)
    :parallel => :parallel(parts)
  }
}

fn check_wide(kind: Kind) {
  a: Part = :step("a")
  needed = List.filled_by(50_000, i => Part.step("c{i}"))
  idle = needed[..5_000].map(optional)
  long = List<Text>.filled(100_000, "a")
  check("{kind}, busy at its start", kind.of([one_or_more(a)] + idle), long, 0)
  check("{kind}, busy at its end", kind.of(idle + [one_or_more(a)]), long, 0)
  check("{kind}, idle in each round", :repeat(a, kind.of(idle)), long, 0)
  check("{kind}, skipped", kind.of(needed), [], if kind is :choice { 1 } else { needed.size })

  // For a parallel part, the search itself has to look at each branch in each round.
  if kind is not :parallel {
    check("{kind}, mostly idle in each round", one_or_more(kind.of(idle + [a])), long, 0)
  }
}

fn main() {
  for kind in Kind.all { check_wide(kind) }
}
