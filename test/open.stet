// Aligns large open traces in the built package, and prints how long each took.
import howfar { Alignment, Costs, Part, Procedure, one_or_more }
import random
import ../tests/measuring { branches, numbered_steps, nested, notifying_branches, recording_of }
import ../tests/plain { Score }
import ../tests/samples { any_run }
import ../tests/stretches
import ../tests/timing { timed_within }

fn align_within(limit: Duration, title: Str, part: Part, trace: [Text]) -> Alignment {
  procedure = Procedure.new(part)
  (alignment, took) = timed_within(limit, title, () => procedure.align(trace, status: :open))
  Console.print("{title}, {trace.size} events: cost {alignment.cost}, {alignment.search}, {took}")
  alignment
}

fn check(limit: Duration, title: Str, part: Part, trace: [Text], expected: Score) {
  alignment = align_within(limit, title, part, trace)
  if alignment.search != :cheapest or (alignment.cost, alignment.remaining.size) != expected {
    panic("{title} should cost {expected.0}, with {expected.1} steps remaining")
  }
}

// Each of forty branches is three steps in, and ten of them lack their second.
fn check_wide() {
  var rng = random.new(1)
  missing = List.filled_by(10, i => "branch{4 * i}.1")
  trace = any_run(edit rng, branches(40, 3)).filter(name => not missing.has(name))
  check(1s, "40 branches", :sequence([branches(40, 5), :step("close")]), trace, (10, 81))
}

// After some faultless rounds, four of the next one's ten branches have begun.
fn check_long(limit: Duration, rounds: Size) {
  round: Part = :sequence([:step("start"), branches(10, 2), :step("end")])
  begun: List<Text> = ["start", "branch7.0", "branch2.0", "branch9.0", "branch4.0"]
  trace = recording_of(1, round, 22 * rounds, 0).trace + begun
  check(limit, "{rounds} rounds", one_or_more(round), trace, (0, 17))
}

fn most_of_a_trace(part: Part, size: Size, faults: Int) -> List<Text> {
  trace = recording_of(1, part, size, faults).trace
  trace[..trace.size * 3 / 4]
}

fn compare(title: Str, part: Part, faults: Int) {
  trace = most_of_a_trace(part, 200, faults)
  lowest = stretches.lowest_open_score(part, Costs {}, trace)
    else plain.lowest_score(part, Costs {}, trace, :open)
  check(20s, title, part, trace, lowest)
}

fn follow(title: Str, part: Part) {
  if not align_within(20s, title, part, most_of_a_trace(part, 1, 0)).is_on_track() {
    panic("{title} should be on track")
  }
}

fn main() {
  check_wide()
  check_long(3s, 450)
  check_long(30s, 4_500)
  for faults in [0, 3, 40] {
    compare("a repeated sequence", one_or_more(numbered_steps("step", 40)), faults)
    compare("200 branches", branches(200, 1), faults)
    compare("10 repeated branches", one_or_more(branches(10, 4)), faults)
    compare("nested repeats", one_or_more(nested(3, "part")), faults)
    compare("4 repeated notifying branches", one_or_more(notifying_branches(4)), faults)
  }

  follow("100 notifying branches", notifying_branches(100))
  follow("2,000 branches", branches(2_000, 1))

  // These can use up the budget on their ties.
  for count in 20..=60 by 5 {
    var rng = random.new(count)
    follow("{count} similar branches", samples.any_similar_branches(edit rng, count))
  }
}
