// Plain sequences whose names repeat.
import howfar { Alignment, Deviation, Procedure, steps }
import ./helpers { brief, chain, events, expanded }
import ./shapes { course, log_with_two_gaps }

// Writes the skipped and extra steps, and the cost.
fn faults_of(alignment: Alignment) -> Text {
  expect alignment.search == :cheapest
  faults = events(brief(alignment)).filter(move => move[0] is '-' | '+')
  "{faults.join(" ")} = {alignment.cost}"
}

test "a long course recognizes its own run, and a single fault" {
  set_time_limit(120s)
  run = course(each(1_250, 5_000))
  procedure = Procedure.new(steps(run))
  expect procedure.align(run).follows()
  expect faults_of(procedure.align(run + ["phone"])) == "+phone = 1"
  expect faults_of(procedure.align(run[..101] + run[102..])) == "-record = 1"

  under_way = procedure.align(run[..run.size - 2], status: :open)
  expect under_way.is_on_track()
  expect under_way.remaining.map(step => step.name).join(" ") == "dose record"
}

test "a report on a course counts just the events that are missing" {
  set_time_limit(120s)
  report = Procedure.new(steps(course(100))).report(log_with_two_gaps(course(100), 1_000))
  expect report.costs.count(cost => cost == :exactly(2)) == 1_000
  expect report.deviations == [
    Deviation { kind: :skipped, name: "dose", traces: 750, times: 1_000, cost: 1_000 },
    Deviation { kind: :skipped, name: "record", traces: 750, times: 1_000, cost: 1_000 },
  ]
}

test "a cost below 512 needs no budget, and a higher one still gets the bands' alignment" {
  set_time_limit(120s)
  run = course(700)
  procedure = Procedure.new(steps(run))
  doubled = procedure.align(List<Text>.filled(511, "record") + run, 0)
  expect doubled.cost == 511 and doubled.search == :cheapest

  given_up = procedure.align(run[..800], 0)
  expect given_up.cost == 600 and given_up.search == :out_of_budget(512)
}

test "a trace that's too long for any band still gets its exact cost" {
  procedure = Procedure.new(chain("a b"))
  extras = "+a ".repeat(599) + "= 599"
  expect faults_of(procedure.align(expanded("a*600 b"))) == extras

  under_way = procedure.align(expanded("a*600"), status: :open)
  expect faults_of(under_way) == extras
  expect under_way.remaining.map(step => step.name) == ["b"]
}
