// The three kinds of look-alike branches whose faultless traces are always recognized.
import howfar { Procedure }
import ./helpers { brief, expanded }
import ./shapes { LookAlike }

test "a dozen look-alike branches can be followed" {
  set_time_limit(120s)
  (shape, count, line) = each(
    (LookAlike.intake, 12, "open*6 check*6 sign:6..11 open*6 check*6 sign:0..5 close*12"),
    (LookAlike.rework, 14, "open*14 check*14 fix*7 sign:0..6 check*7 sign:7..13 close*14"),
    (LookAlike.jobs, 16, "begin:0..15 check*16 fix*8 end:0..7 check*8 end:8..15"),
  )
  expect Procedure.new(shape.with_branches(count)).align(expanded(line)).follows()
}

test "so can sixty, and an unknown event is then the only fault" {
  set_time_limit(120s)
  procedure = Procedure.new(LookAlike.rework.with_branches(60))
  run = expanded("open*60 check*60 fix*30 sign:0..29 check*30 sign:30..59 close*60")
  expect procedure.align(run).follows()

  phoned = procedure.align(run + ["phone"])
  expect phoned.cost == 1 and phoned.search == :cheapest
  expect brief(phoned) == "{run.join(" ")} +phone"
}

test "sixty jobs can be on track, with half of them sent back" {
  set_time_limit(120s)
  trace = expanded("begin:0..59 check*60 fix*30 end:0..29")
  alignment = Procedure.new(LookAlike.jobs.with_branches(60)).align(trace, status: :open)
  expect alignment.is_on_track()
  expect alignment.remaining.map(step => step.name).join(" ")
    == expanded("end:30..59").map(end => "check {end}").join(" ")
}

test "a job that was fixed and never checked again is a fault" {
  trace = expanded("begin:0..3 check*4 fix*2 end:0..1 check end:2..3")
  alignment = Procedure.new(LookAlike.jobs.with_branches(4)).align(trace)
  expect alignment.cost == 1 and alignment.search == :cheapest and not alignment.follows()
}
