# howfar

This Stet package tells you how far a recorded run is from its intended procedure. You describe the
procedure, say what a skipped or an extra step costs, and pass in a *trace*, which is a list of event
names. It finds the closest legal run and lays the two side by side, as an *alignment*. Across many
traces, it reports the most common deviations and the parts of the procedure that nobody used.

## A first program

Add the package with `stet add DIR local/howfar`, where DIR is this folder. This program aligns one order,
and then reports on three. The third is *open*, which means that its case is still under way.

```stet
import local/howfar { Costs, Part, Procedure, Trace, optional, steps }

fn main() {
  orders: Part = :sequence([
    :step("receive"),
    :parallel([steps(["invoice", "payment"]), :step("pack")]),
    optional(:step("gift_wrap")),
    :step("ship"),
  ])

  procedure = Procedure.new(orders, Costs { skip_by_name: Map.of_pairs([("payment", 10)]) })
  unpaid = Trace { events: ["receive", "pack", "invoice", "remind", "ship"] }
  Console.print("{procedure.align(unpaid.events)}\n")

  paid = Trace { events: ["receive", "invoice", "payment", "pack", "ship"] }
  under_way = Trace { events: ["receive", "invoice", "pack"], status: :open }
  Console.print("{procedure.report_mixed([unpaid, paid, under_way])}")
}
```
```text
#  trace    procedure
1  receive  receive
2  pack     pack
3  invoice  invoice
   -        payment    skipped
4  remind   -          extra
5  ship     ship
Cost 11, which is the lowest possible.

Finished traces that follow the procedure: 1 of 2
Open traces that are on track: 1 of 1

deviation        traces  times  cost
skipped payment       1      1    10
extra remind          1      1     1

still to do  traces
payment           1
ship              1

Nobody used:
  choice(gift_wrap, nothing) at [2]
```
`stet run demo/main.stet` runs a longer example.

## Describing a procedure

| Part | What it allows |
|-|-|
| `:step(name)` | One event of that name. Several steps can share a name. |
| `:sequence(parts)`, `steps(names)` | Each in turn. `nothing()` is an empty sequence. |
| `:choice(parts)`, `optional(part)` | Exactly one of them. With none, `Procedure.new` fails with `EmptyChoice`. |
| `:parallel(parts)` | All of them, interleaved in any way. |
| `:repeat(body, redo)` | The body, and then any number of times the redo and the body. |
| `one_or_more(part)`, `zero_or_more(part)` | The usual loops. |

`Costs` has `skip` and `extra`, which are 1 by default, and `skip_by_name` and `extra_by_name` to
override them. A cost is from 1 to 2^32 - 1, and `Cost.of(n)` checks one that comes from outside.

Names are compared byte for byte, and returned unchanged. In print, control characters are shown as
U+FFFD (�), and so are the invisible U+00AD, U+061C, U+200B, U+200E, U+200F, U+2060 and U+FEFF. Names can
still print alike if they differ by, say, a trailing space, the joiner U+200C or U+200D, or a letter from
another alphabet.

## Aligning a trace

`procedure.align(trace)` returns an `Alignment`.
- Its `moves` are each `:matched(step)`, `:skipped(step)` or `:extra(name)`. For a step of that procedure,
  `procedure.path_to(step)` says where it is, as a list of positions that count from 0.
- Its `cost` is their total, and `follows()` says whether the trace is finished and costs zero.
- Its `search` is `:cheapest`, or `:out_of_budget(floor)` if a cheaper alignment may exist. None costs
  less than `floor`.

`procedure.align(trace, status: :open)` aligns the trace with a beginning of a legal run. The steps that
would complete that run cost nothing, and `remaining` lists them in order. `is_on_track()` says whether an
open trace costs zero. Of equally cheap alignments, you get one whose remaining steps cost least to skip.

## Getting a report

`procedure.report(traces)` takes finished traces as lists of names, and `procedure.report_mixed(traces)`
takes `Trace`s of both kinds in any order. Each returns a `Report`.
- `costs` has `:exactly(cost)`, `:at_most(cost)` or `:undecided` for each trace, and `open` has the
  positions of the open ones.
- `deviations` has rows with a `kind`, `name`, `traces`, `times` and `cost`. The kind is `:skipped`,
  `:extra` or `:misplaced`, and the rows in the most traces come first.
- `unused` has the largest parts in which no step matched an event, each with its `path`.
- `to_do` has each `name` that remains, with the number of open `traces` that it remains in. The highest
  comes first, and ties go by name.

The last three leave out undecided traces, and an `:at_most` trace can overstate them. They count just
the alignment that `align` returns, though an equally cheap one may blame, use or leave other steps.

A step that comes too early or too late is aligned as a skipped step and an extra event. A report pairs
those as one **misplaced** time, which costs both prices.
- Pairs go by name alone within one trace, in either order and however far apart, even across the rounds
  of a loop. What finds no partner stays skipped or extra.
- If two neighbors are swapped, only one is misplaced. A late optional step is only extra, and so is an
  early event whose step still remains, since a remaining step is never a deviation.
- Neither a misplaced event nor a remaining step makes a part used.

## The budget and other limits

Each call takes a `budget` for each trace. It counts work, so a call gives the same answer every time and
on any machine. The default of 100,000,000 takes up to about a second, though 10,000 events with 500 faults
in a loop around ten branches need only 0.2 s. If the budget runs out, you get the best alignment so far.
But if the trace could still be faultless, `align` fails with `Undecided`, and you can try a larger budget.

- The work is polynomial unless branches of one parallel part share a name. Then it can be exponential,
  and it helps if each branch also has a name of its own.
- Once an open trace's cost is known, the rest of the budget goes to finding the least that could remain.
  If it runs out then, the result still says `:cheapest`, but may leave more to do than it has to. Where
  parallel branches share a name, this can take the whole budget even for a trace that's on track. Two
  such branches are enough in a part that's 30 wide, and so are 12 branches of Rework, below. Give a
  large log of those a smaller budget.
- On top of the budget, a first pass gets 25,000 for each event and for the end, to spend anywhere in the
  trace. A plain sequence gets up to 1,200 more for each event. Laying out the answer isn't counted, but
  100,000 rounds of a part that's 5,000 wide take under a second.
- Keep the nesting shallow. Parallel parts that are nested 10,000 deep take 4 s outside the budget, and
  at around 100,000 levels the stack runs out, which is a panic.

### When the budget is enough

A **plain sequence** has no choice, loop or parallel part, though it may hold other sequences. At any
length and budget, and however its names repeat, a finished or open trace gets its exact cost if that's
below 512. A report on such traces takes about as long as if each step had its own name.

Three shapes of **look-alike branches** are recognized too. Each is one parallel part. With up to 60
branches and 1,000 events, at the default costs and budget, every legal run costs 0, and every beginning
of one is on track.

| Shape | Branch `i` is a sequence of |
|-|-|
| Intake | `parallel(open, check), sign{i}, close` |
| Rework | `open, repeat(check, fix), sign{i}, close` |
| Jobs | `begin{i}, repeat(check, fix), end{i}` |

### What can still be undecided

No other procedure has that promise. At the default budget, even a faultless trace can be undecided if:
- Other parallel branches share names, even where each has a name of its own. Sixteen of
  `open, zero_or_more(sequence(check, fix)), sign{i}` are enough.
- A thousand or so steps share a name, in anything but a plain sequence. `dose record` written out 1,250
  times and then one optional step is enough, and so is a choice of thousands of long sequences.
- A very long trace goes around a loop whose options begin alike. With 200 options of `a b{i}`, 20,000
  events are enough. So are 1,000 rounds of ten parallel branches that are each
  `choice(sequence(a{i}, b{i}), sequence(a{i}, c{i}))`.
- A very long trace goes through parts that are nested hundreds deep.

A faulty trace can be undecided there and in the three shapes too, as when 60 jobs lack one check.

## What's proved

For any procedure, costs, trace and budget, an alignment that `align` returns keeps these rules.
1. Its observed side is exactly the trace.
2. Its model side, followed by an open trace's remaining steps, is a complete legal run. Where steps
   share a name, it names the one that this run takes.
3. Its cost is the sum of your prices for its skipped and extra steps.
4. If it says `:cheapest`, no alignment costs less. Otherwise none costs less than its floor, which is
   above zero and below its cost. For an open trace, that covers every beginning of a legal run, and the
   finished case too, whatever further events it has.
5. It costs zero exactly when a finished trace follows the procedure, or when some further events, or
   none, would make an open one follow it. `follows()` and `is_on_track()` say just that.

`align` only says `:out_of_budget`, or fails with `Undecided`, after a search that had at least half of
your budget says that it ran out. `Procedure.new` refuses just the procedures that have an empty choice,
and gives the path to one. `path_to` leads to the part that has the step's number.

A report agrees with what `align` returns for its traces.
- Each trace has its own cost, rightly marked, and `open` lists just the open ones.
- Each deviation and each name to do is listed once with the right numbers, and no other is. Those in the
  most traces come first.
- No skipped step or extra event is lost or counted twice, and a misplaced row counts just the traces
  whose alignment has its name both skipped and extra.
- Each unused part is at its path and has no matched step, and each step that's never matched is in one.

It isn't proved that a late step is called misplaced, or that nobody did an unused part.

The proofs are about calls that return. The matches that a search proposes aren't proved, but **checked
on every call** for their order, names and cost, as is the cost that a branch's search starts from. A bug
there would be a panic, and not a wrong answer.

## What's only tested

- The calls return without a panic, a budget is enough to settle a trace, and an alignment and its floor
  are close if it isn't. No budget is proved to be enough, even for a faultless trace.
- The promises under "When the budget is enough" hold, the budget bounds the time, and laying out is quick.
- An open alignment leaves the least to do, and that tie never makes a trace undecided. Even if the budget
  ran out, it shows no step as skipped that's merely still to come.
- `steps`, `optional`, `one_or_more` and `zero_or_more` build the parts that their names say.
- Unused parts are the largest ones, have steps and don't overlap, and tied rows are in the right order.
- All that's printed is right, including the counts of traces that follow the procedure or are on track.

The tests compare finished and open traces with two slow, plain versions. They try every procedure of
three leaves over two names, random ones of up to 20 steps (120 if branches share no name), and budgets
from 0 up. The largest cases have 100,000 events. Where neither plain version can cope, the floor is only
compared with the run that the trace was made from.

## Where the code is

- howfar.stet has the public calls and their claims. alignment.stet and report.stet have what they
  return, and tally.stet adds up a report.
- model/ has procedures, costs and traces. The claims' terms are in model/legal.stet and definitions/.
- search/ has the searches, and `cheapest` in search/search.stet says which run, and in what order.
- Each proofs/ has the proofs for the folder that it's in. To see why the floors are true, start at
  search/proofs/plan.stet.
- tests/ has the tests that `stet test` runs, with their helpers and the plain versions. A module's own
  tests are beside it.
- test/ has scripts that time large cases in the built package. `stet test --scripts` runs those too.
