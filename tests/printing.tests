// How failures are printed, and names with characters that are wide or can't be seen.
import howfar { Part, Procedure, Trace, steps }
import ./helpers { chain, events, open }
import ./purchases { purchase }

test "an event with an invisible mark doesn't print like the step that it isn't" {
  procedure = Procedure.new(purchase())
  trace = events("request approve\u{200e} order pay close")
  alignment = procedure.align(trace)
  expect alignment.cost == 2 and alignment.moves.has(:extra("approve\u{200e}"))
  expect "{alignment}".lines()[..4] == [
    "#  trace     procedure",
    "1  request   request",
    "   -         approve    skipped",
    "2  approve\u{fffd}  -          extra",
  ]

  report = procedure.report([trace])
  expect report.deviations.map(row => row.name) == ["approve", "approve\u{200e}"]
  expect "{report}".lines()[2..5] == [
    "deviation        traces  times  cost",
    "skipped approve       1      1     1",
    "extra approve\u{fffd}        1      1     1",
  ]
}

test "a step that's still to do shows its byte order mark, and keeps a joiner" {
  (name, shown) =
    each(("\u{feff}approve", "\u{fffd}approve"), ("\u{200d}approve", "\u{200d}approve"))
  procedure = Procedure.new(steps(["request", name]))
  expect "{procedure.align(["request"], status: :open)}".contains("Remaining steps: {shown}\n")

  report = "{procedure.report_mixed([open("request")])}"
  expect report.contains("still to do  traces\n{shown}  ")
  expect report.ends_with("Nobody used:\n  {shown} at [1]")
}

// Prints an alignment and a report with a name in each place that can have one. Every name has this
// text at its start, in its middle and at its end.
fn printed_with(mark: Str) -> Text {
  procedure = Procedure.new(steps(marked("late a b missing c d remaining", mark)))
  trace = Trace { events: marked("a b late c unknown d", mark), status: :open }
  "{procedure.align(trace.events, status: :open)}\n{procedure.report_mixed([trace])}"
}

fn marked(line: Str, mark: Str) -> List<Text> {
  events(line).map(name => "{mark}{name}{mark}x{mark}")
}

test "an invisible or a control character prints just as U+FFFD does, wherever a name is" {
  invisible = "\u{ad}\u{61c}\u{200b}\u{200e}\u{200f}\u{2060}\u{feff}"
  mark = each((invisible + "\t\n\u{1b}\u{7f}\u{85}\u{2028}\u{202e}\u{2066}").char_list())
  expect printed_with("{mark}") == printed_with("\u{fffd}")
}

test "other characters are printed as they are" {
  mark = each(
    "\u{200c}\u{200d}\u{a0}\u{ac}\u{ae}\u{301}\u{61b}\u{200a}\u{2061}\u{fe0f}\u{fffd}".char_list()
  )
  expect printed_with("{mark}").count("{mark}") == printed_with("%").count("%")
}

test "characters that are two columns wide line up" {
  expect "{Procedure.new(chain("受付 ship")).align(events("受付 発送済み"))}" == """
    #  trace     procedure
    1  受付      受付
       -         ship       skipped
    2  発送済み  -          extra
    Cost 2, which is the lowest possible.
    """
}

test "an empty choice is refused with a sentence" {
  part: Part = :sequence([:step("a"), :choice([])])
  printed = ("{Procedure.new(part).part}") catch refusal { "{refusal}" }
  expect printed == "the choice at [1] has nothing to choose from"
}

test "an undecided trace fails with a sentence" {
  procedure = Procedure.new(helpers.branches_with_a_decoy())
  printed = ("{procedure.align(events(helpers.misleading_run), 0)}") catch failure { "{failure}" }
  expect printed == "a budget of 0 wasn't enough to tell whether the trace follows the procedure"
}
