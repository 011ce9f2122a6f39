# howfar

How far is a run from its procedure? Describe the procedure, say what a skipped or an extra step
costs, and pass in a trace of events. This Stet package finds the closest legal run and lays the two
side by side. Across many traces, it reports the most common deviations and the parts that nobody used.
A trace can be finished, or open because its case is still under way.

Add it with `stet add DIR local/howfar`, where DIR is this folder.

```stet
import local/howfar { Costs, Part, Procedure, optional, steps }

fn main() {
  orders: Part = :sequence([
    :step("receive"),
    :parallel([steps(["invoice", "payment"]), :step("pack")]),
    optional(:step("gift_wrap")),
    :step("ship"),
  ])

  procedure = Procedure.new(orders, Costs { skip_by_name: Map.of_pairs([("payment", 10)]) })
  unpaid: List<Text> = ["receive", "pack", "invoice", "remind", "ship"]
  paid: List<Text> = ["receive", "invoice", "payment", "pack", "ship"]
  Console.print("{procedure.align(unpaid)}\n")
  Console.print("{procedure.report([unpaid, paid])}")
}
```
```text
#  trace    procedure
1  receive  receive
2  pack     pack
3  invoice  invoice
   -        payment    skipped
4  remind   -          extra
5  ship     ship
Cost 11, which is the lowest possible.

Traces that follow the procedure: 1 of 2

deviation        traces  times  cost
skipped payment       1      1    10
extra remind          1      1     1

Nobody used:
  choice(gift_wrap, nothing) at [2]
```
demo/main.stet is a longer example, which `stet run demo/main.stet` runs.

## Procedures and costs

| Part | What it allows |
|-|-|
| `:step(name)` | One event of that name. Several steps can share a name. |
| `:sequence(parts)`, `steps(names)` | Each in turn. `nothing()` is an empty sequence. |
| `:choice(parts)`, `optional(part)` | Exactly one of them. With none, `Procedure.new` fails with `EmptyChoice`. |
| `:parallel(parts)` | All of them, interleaved in any way. |
| `:repeat(body, redo)` | A loop: the body, and then any number of times the redo and the body. |
| `one_or_more(part)`, `zero_or_more(part)` | The usual loops. |

`Costs` has `skip` and `extra`, which are 1 by default, and `skip_by_name` and `extra_by_name` to
override them. A cost is from 1 to 2^32 - 1, and `Cost.of(n)` checks one that comes from outside.

## Results

`procedure.align(trace)` returns an `Alignment`:
- `moves` are each `:matched(step)`, `:skipped(step)` or `:extra(name)`. `procedure.path_to(step)` says
  where a step is, as a list of positions that count from 0. The step has to be from that procedure.
- `cost` is their total, and `follows()` says whether a finished trace's is zero.
- `search` is `:cheapest`, or `:out_of_budget(floor)` if a cheaper alignment may exist. None costs less
  than `floor`.

`procedure.report(traces)` returns a `Report`:
- `costs` has `:exactly(cost)`, `:at_most(cost)` or `:undecided` for each trace.
- `deviations` are those in the most traces first, each with its `name`, `traces`, `times` and `cost`.
  Its `kind` is `:skipped`, `:extra` or `:misplaced`.
- `unused` has the largest parts in which no step matched an event, each with its `path`.

The last two leave out undecided traces, and an `:at_most` trace can overstate them.

Names are compared byte for byte, and returned unchanged. Where an alignment or a report prints one, each
control character is shown as U+FFFD (�), and so are the invisible U+00AD, U+061C, U+200B, U+200E, U+200F,
U+2060 and U+FEFF. Other names that differ can still print alike, such as by a trailing space, by the
joiners U+200C and U+200D, or by a letter from another alphabet.

## Steps done at the wrong time

An alignment shows a step that came too early or too late as one skipped step and one extra event. A
report puts those two together as one **misplaced** time, which costs their two prices added up. Where
the procedure is request, approve, order, pay and close, two late approvals and a missing one give:

```text
deviation          traces  times  cost
misplaced approve       2      2     4
skipped approve         1      1     1
```

- This goes by name alone, within one trace. It doesn't matter which of the two comes first, or how far
  apart they are, so an approval that's missing in one round of a loop pairs with a spare one in another.
- What finds no partner stays skipped or extra. A trace with two skipped approvals and one extra counts
  once as misplaced and once as skipped.
- It goes by the alignment that `align` returns. If two neighbors are swapped, only one is misplaced, and
  an optional step that comes late is only extra. A misplaced event matches no step, so it doesn't make a
  part used.
- Open traces, and those that ran out of budget, count in the same way. A remaining step isn't a skipped
  one, so an early event whose step is still to come is only extra.

## Cases that are still under way

A trace is finished unless you say that it's `:open`. An open one is aligned with a beginning of a legal
run, so it isn't charged for the steps that are still to come. With the procedure above, and `Trace`
imported too:

```stet
under_way: List<Text> = ["receive", "payment"]
Console.print("{procedure.align(under_way, status: :open)}\n")
log = [Trace { events: paid }, Trace { events: under_way, status: :open }]
Console.print("{procedure.report_mixed(log)}")
```
```text
#  trace    procedure
1  receive  receive
   -        invoice    skipped
2  payment  payment
The trace is open. Remaining steps: pack, ship
Cost 1, which is the lowest possible.

Finished traces that follow the procedure: 1 of 1
Open traces that are on track: 0 of 1

deviation        traces  times  cost
skipped invoice       1      1     1

still to do  traces
pack              1
ship              1

Nobody used:
  choice(gift_wrap, nothing) at [2]
```

An open `Alignment` has `status: :open`, and:
- `remaining` lists the steps that would complete its run, in order. `path_to` says where each is.
- `is_on_track()` says whether it costs zero. `follows()` is always false.
- Of equally cheap alignments, it's one whose remaining steps would cost least to skip.

`procedure.report_mixed(traces)` takes both kinds in any order. Its `Report` also has:
- `open`, the positions in `costs` of the open traces.
- `to_do`, each `name` that remains, with the number of open `traces` that it remains in. The highest
  comes first, ties go by name, and undecided traces are left out.

A remaining step is never a deviation, and doesn't make a part used.

## The budget

Each of these calls takes a `budget` for each trace. It counts work, so answers don't depend on the machine. The
default of 100,000,000 is up to about a second. If it runs out, you get the best alignment so far. If
the search can't yet tell whether the trace follows the procedure, or is on track, `align` fails with
`Undecided` instead, so that a faultless trace is never blamed. Try again with a larger budget.

Once an open trace's cost is known, the rest of the budget goes to finding the least that could remain.
If it runs out then, the result still says `:cheapest`, but may leave more to do than it has to. Where
dozens of optional or repeated branches share a name, that can take the whole budget even for a trace
that's on track, so give a large log of those a smaller one.

One narrow pass comes first. On top of the budget, it gets 25,000 for each event and once more for the
end, and may spend that anywhere in the trace. A plain sequence gets up to 1,200 more for each event, for
a search of its own. Laying out the answer isn't counted. That glances at each child of each part that
the run goes through, so 100,000 rounds of a part that's 5,000 wide take under a second.

Keep a procedure's nesting shallow, by listing parts side by side. Parallel parts that are nested 10,000
deep take 4 s outside the budget, and at around 100,000 levels the stack runs out, which is a panic.

The work that's needed is polynomial unless branches of one parallel part share a step name. Then it
can be exponential, and it helps if each branch also has a name that no other has. These times are from
the scripts in test/, with the default budget:

| Procedure | Events | Faults | Result |
|-|-:|-:|-|
| 40 parallel branches of 5 steps | 214 | 40 | cheapest, in 1 ms |
| Loops and parallel parts, nested 4 deep | 754 | 40 | cheapest, in 0.1 s |
| A loop around 10 branches | 10,068 | 500 | cheapest, in 0.2 s |
| 100 branches that share a name | 500 | 0 | cheapest, in 0.05 s |
| A loop around 4 branches that share a name | 206 | 40 | cheapest, in 0.2 s |
| A loop around 8 branches that share a name | 210 | 40 | cost 46 with a floor of 41, in 0.7 s |
| 60 branches of Rework, below | 1,000 | 0 | cheapest, in 0.2 s |
| A plain sequence of 10,000 steps over 2 names | 10,000 | 5 | cheapest, in under 10 ms |
| Open, in 40 parallel branches of 5 steps | 110 | 10 | cheapest, in 1 ms |
| Open, in a loop around 10 branches | 9,905 | 0 | cheapest, in 0.1 s |

### When the budget is enough

**A plain sequence** has no choice, loop or parallel part, though it may hold other sequences. However
long it is, and however often its names repeat, a trace gets its exact cost if that's below 512. That
holds at any budget, finished or open. At the default costs, five faults cost at most 10. A report on
such traces takes about as long as if each step had its own name.

**Three shapes of look-alike branches.** Each is one parallel part, whose branch `i` is a sequence. With
up to 60 branches and 1,000 events, at the default costs and budget, every legal run costs 0, and every
beginning of one is on track.

| Shape | Each branch |
|-|-|
| Intake | `parallel(open, check), sign{i}, close` |
| Rework | `open, repeat(check, fix), sign{i}, close` |
| Jobs | `begin{i}, repeat(check, fix), end{i}` |

### What can still be undecided

No other kind of procedure has that promise. At the default budget, even a faultless trace can be
undecided with:
- Other parallel branches that share names, even if each has a name of its own. Sixteen of
  `open, zero_or_more(sequence(check, fix)), sign{i}` are enough.
- A name that a thousand or so steps share, in anything but a plain sequence. `dose record` written out
  1,250 times and then one optional step is enough, and so is a choice of thousands of long sequences.
- A very long trace through parallel branches whose options begin alike, such as 1,000 rounds of ten
  `choice(sequence(a{i}, b{i}), sequence(a{i}, c{i}))`.
- A very long trace through parts that are nested hundreds deep.

A trace with a fault can be undecided in those, and in the three shapes too, such as 60 jobs that lack
one check. The search has to rule out every way to share the events among the branches.

## What's proved

`Procedure.new` refuses just the procedures that have an empty choice, and gives the path to one.

For any procedure, costs, finished trace and budget, if `align` returns an alignment:
- Its observed side is exactly the trace.
- Its model side is a complete legal run, as model/legal.stet defines one. Where steps share a name,
  each move has the one that this run takes.
- Its cost is the sum of your prices for its skipped and extra steps.
- If it says `:cheapest`, no alignment of the trace with any legal run costs less.
- If it says `:out_of_budget(floor)`, none costs less than `floor`, which is above zero and below its cost.
- It costs zero, and `follows()` is true, exactly when the trace follows the procedure.

For an open trace, if `align` returns an alignment:
- As above, its observed side is exactly the trace, and its cost is the sum of your prices.
- Its model side followed by its remaining steps is a complete legal run.
- If it says `:cheapest`, no alignment with a beginning of a legal run costs less. Nor does any alignment
  of the finished case, whatever further events it has.
- If it says `:out_of_budget(floor)`, none of those costs less than `floor`, which is above zero and
  below its cost.
- It costs zero, and `is_on_track()` is true, exactly when some further events, or none, would make the
  trace follow the procedure.

`align` only says `:out_of_budget`, or fails with `Undecided`, after a search that had at least half of
your budget says that it ran out. It isn't proved that any budget is enough, even for a faultless trace.

`path_to` returns a path to the part that has the step's number.

A report agrees with what `align` returns for each of its traces:
- Each trace has its own cost, marked as exact, as an upper limit or as undecided.
- Each deviation is listed once, with the right `traces`, `times` and `cost`, and no other is. Those in
  the most traces come first.
- A name's misplaced row counts just the traces whose alignment has that name both skipped and extra.
- No skipped step or extra event is lost or counted twice. A name's skipped and misplaced `times` add up
  to its skipped steps, and its extra and misplaced `times` to its extra events.
- Each unused part is at its path and has no matched step, and each step that was never matched is in
  one of them.
- `open` lists just the open traces. Each name that remains is listed once in `to_do`, with the right
  number of traces, and no other is. Those in the most traces come first.

Deviations, unused parts and work to do all leave out undecided traces, and count just one alignment of
each other trace. An equally cheap one may blame other steps. So these say what the alignments show, and
it isn't proved that a late step is called misplaced, or that nobody did an unused part.

The claims are in howfar.stet. To see why the floors are true, start at search/proofs/plan.stet.

## What's checked on every call

The proofs are about calls that return. The searches' floors are proved, but the matches that they
propose aren't. It's checked on every call that those are in order, have the right names and cost what
the search said, and that a branch's search starts from the cost of skipping it. A bug there would be
a panic, and not a wrong answer.

## What's only tested

- That the calls return without a panic, that a budget is enough to settle a trace, and how close an
  alignment and its floor are if it isn't. The tests compare them with two slow, plain versions, on:
  - every procedure of three leaves over two names
  - random ones of up to 20 steps, or up to 120 if parallel branches share no name
  - random ones with seven branches, under budgets from 0 up
  - the large cases in test/, of up to 100,000 events. Where neither plain version can cope, the
    floor is only compared with the run that the trace was made from.
- That an open alignment leaves the least to do, and that this tie never makes a trace undecided. Open
  traces are compared with the same plain versions, on the same kinds of procedure, and test/open.stet
  has the large cases.
- That an open alignment shows no step as skipped that's merely still to come, when the budget has run
  out. Otherwise that follows from its being the cheapest.
- All that's under "When the budget is enough". test/look_alikes.stet draws runs of the three shapes,
  test/sequences.stet draws sequences of up to 10,000 steps, and test/rounds.stet times reports.
- That the budget bounds the search's time, and that laying out is quick. test/budget.stet and
  test/layout.stet try deep and wide procedures against a limit on processor time.
- That `steps`, `optional`, `one_or_more` and `zero_or_more` build the parts that their names say.
- That the unused parts are the largest ones, have steps and don't overlap, and the order of
  deviations, or of names still to do, that are in equally many traces.
- All that's printed, including a report's counts of the traces that follow the procedure or are on track.
