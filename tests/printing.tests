// How names are printed when they have characters that can't be seen.
import howfar { Procedure, steps }
import ./helpers { chain, events, open }

test "an event with an invisible mark doesn't print like the step that it isn't" {
  procedure = Procedure.new(chain("request approve order pay close"))
  trace = events("request approve\u{200e} order pay close")
  alignment = procedure.align(trace)
  expect alignment.cost == 2 and alignment.moves.has(:extra("approve\u{200e}"))
  expect "{alignment}".lines()[..4] == [
    "#  trace     procedure",
    "1  request   request",
    "   -         approve    skipped",
    "2  approve\u{fffd}  -          extra",
  ]

  report = procedure.report([trace])
  expect report.deviations.map(row => row.name) == ["approve", "approve\u{200e}"]
  expect "{report}".lines()[2..5] == [
    "deviation        traces  times  cost",
    "skipped approve       1      1     1",
    "extra approve\u{fffd}        1      1     1",
  ]
}

test "a step that's still to do shows its byte order mark, and keeps a joiner" {
  (name, shown) =
    each(("\u{feff}approve", "\u{fffd}approve"), ("\u{200d}approve", "\u{200d}approve"))
  procedure = Procedure.new(steps(["request", name]))
  expect "{procedure.align(["request"], status: :open)}".contains("Remaining steps: {shown}\n")

  report = "{procedure.report_mixed([open("request")])}"
  expect report.contains("still to do  traces\n{shown}  ")
  expect report.ends_with("Nobody used:\n  {shown} at [1]")
}
