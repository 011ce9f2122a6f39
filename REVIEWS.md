# Reviews

## 2027-01-08, at 64c8acd

One bug, which is a refusal that README.md rules out. No wrong cost, floor or report was found.

### Tried
All through a separate program that imports the package.
- 22,000 random alignments against an independent search: open and finished, with shared names, equal
  branches, empty parts, prices up to 2^32 - 1 and budgets from 0 up. Every cost and floor was sound, and
  with the default budget each had the lowest cost and left the least to do.
- 2,200 printed reports against an independent count: headlines, misplaced rows, tied rows, repeated and
  undecided traces, work still to do and unused parts. All agreed.
- Empty logs, traces and names, and names with line breaks, escapes or wide characters.
- 20,000 steps in turn or in parallel, a printed alignment of 300,000 events, and a report on 200,000
  distinct traces. Each took under 5 s.
- Faultless traces of 15 kinds of look-alike branch, 8 to 60 wide. Five kinds showed the bug.

### Bug: a faultless trace of a dozen look-alike branches is undecided
README.md says "that the default budget recognizes a faultless trace of up to 60 look-alike branches, if
each has a name of its own". Each input below is a `:parallel` of such branches, with `i` counting from 0
and the default costs and budget. Each trace is a legal run, so the right answer is cost 0. `open×6` is
six in a row, and `sign6..11` is each of those in turn.

| Branches | Each is a sequence of | Trace |
|-:|-|-|
| 12 | `parallel(open, check), sign{i}, close` | `open×6 check×6 sign6..11 open×6 check×6 sign0..5 close×12` |
| 14 | `open, repeat(check, fix), sign{i}, close` | `open×14 check×14 fix×7 sign0..6 check×7 sign7..13 close×14` |
| 16 | `begin{i}, repeat(check, fix), end{i}` | `begin0..15 check×16 fix×8 end0..7 check×8 end8..15` |

`align` fails with `Undecided` on all three, which have 48 to 70 events. A report on the second says
"0 of 1" follow and one is undecided, and lists the whole procedure under "Nobody used".
- Random legal runs do it too. At 40 and at 60 branches, all five of each kind were undecided.
- So do open traces. Of 40 random legal runs of the third kind at 20 branches, none was undecided when
  finished, but 24 were when open and two thirds done.
- A larger budget soon stops helping. Ten times the default settles the second input. Widened to 20
  branches and 10 fixes, it's still undecided at 100 times the default, after a minute and 1.1 GB.

### For the owner to decide
These keep to README.md and NOTES.md, but could hurt a user. Purchase is request, approve, order, pay
and close, and Late is `request order pay approve close`.
1. **A late approval isn't always "misplaced approve".** The rows go by one cheapest alignment.
   - If skipping approve costs 10, Late gives misplaced order and misplaced pay, and no row for approve.
   - If the step is `choice(auto, approve)`, Late gives skipped auto and extra approve. That reads as an
     approval never given, though misplaced approve costs the same.
   - If approve is optional, Late gives only extra approve.
   - Open `request order approve` gives extra order, and lists order as still to do, though it was placed.
2. **A step that was done can be under "Nobody used".** A report on Late lists approve there, just below
   its misplaced row.
3. **A trace can be in a name's skipped and misplaced rows at once,** which the ticket rules out. Rounds
   of Purchase, with Late and then `request order pay close` in one trace, gives both. This is the open
   question in NOTES.md. Following the ticket would hide the missing approval.
4. **A very large procedure can get an alignment that matches nothing, even with no parallel part.** Take
   a choice of 3,000 sequences, each of 200 steps drawn from 20 names. One of those sequences is
   undecided. With one unknown event added, it costs 401 where 1 is possible, and all of those moves would
   go into a report. It does say that the budget ran out. With 300 sequences both answers are exact.
5. **A misspelled price is ignored without a word.** With a skip price of 10 for "aprove", a missing
   approval costs 1.
6. **Very deep nesting panics,** as README.md warns. Sequences 30,000 deep were fine, and 200,000 weren't.

## 2027-01-08, second review, at 08125c9

One more bug, which is a slow report. No wrong answer or panic was found. The code hasn't changed since
the review above, so its bug still stands.

### Tried
All through separate programs that import the package.
- 6,000 random traces, open and finished, each at 25 budgets from 0 to 3 million. A larger budget never
  gave a dearer answer or lost one, and no floor was above a cost found at another budget. No skipped
  step came after an extra in its gap, or after an open trace's last match.
- Parallel parts 6 to 40 wide, where just two branches share a name, or all the branches are equal.
- Loops around 16 kinds of part, with 200 to 20,000 events and up to a fault for every ten. One loop also
  had up to 40,000 events, lopsided prices and a gap in the log.
- A fixed number of rounds, written out as a sequence of 200 to 10,000 steps. This showed the bug.
- The same two neighbors swapped in 3,000 traces with other faults. The same one was always blamed.
- A trace of a million events (7 s, 244 MB), and a report on 5,000 traces of a 30,000-step procedure (9 s).
- README.md's two examples, 200 tasks that share a procedure, and `stet release` of a caller. All worked.

### Bug: a report on a fixed number of rounds takes minutes
The procedure is `steps` of `dose record`, written out once for each day, which is the way to ask for an
exact number of rounds. It has no choice, loop or parallel part. Trace `t` is that run without its events
at `t % 100` and `101 + t / 100`, all counted from 0. Costs and budget are the defaults.

| Days | Traces | Events in each | `report` took | With the names `dose0 record0 dose1 …` |
|-:|-:|-:|-:|-:|
| 100 | 5,000 | 198 | 81 s | 3 s |
| 365 | 2,000 | 728 | 201 s | 5 s |

The total costs are right, at 2 for each trace, but this should take seconds. The first row has SPEC.md's
length of trace and the ticket's size of log, and a bit-parallel edit distance in Python finds each log's
total in under a second. A faultless trace is as slow as these.

A smaller budget doesn't help. With 365 days, each trace still takes about 0.1 s at a tenth of the default.
It takes nearly as long at a budget of 0, and is then undecided.

### For the owner to decide
These keep to README.md and NOTES.md, but could hurt a user. Each has the default budget.
1. **A plain sequence can fail to recognize its only run.** With 1,250 days of `dose record`,
   `Procedure.new(steps(trace)).align(trace)` fails with `Undecided`. With one `phone` added at the end, it
   costs 5,001 where 1 is possible, and says that the budget ran out. Twice the budget recognizes the run.
   This is item 4 above, at 2,500 steps instead of 600,000.
2. **A long trace can outrun the budget though no two branches share a name.** Ten times the budget
   settles both of these.
   - Take rounds of 10 parallel branches, each `choice(sequence(a{i}, b{i}), sequence(a{i}, c{i}))`. The
     faultless `a0..9 c0..9` is recognized 500 times over, and undecided 1,000 times over.
   - Take 1,000 rounds of start, 10 parallel branches of 4 steps, and end, with the first branch's second
     step missing in the first round. If a skip costs 10, it's shown as 41 extra events and no skipped
     step, with a floor of 6. So the step that's missing is never named.
3. **Names that differ can print alike.** For Purchase, an `approve` event with an invisible U+200E after
   it gives the rows "skipped approve" and "extra approve", and no misplaced row. The table leaves the
   mark out, so nothing in the printed report or alignment says why.
4. **Open traces can be slow when just two branches share a name.** README.md only warns of dozens that do.
   Take 30 branches of `zero_or_more(check{i} fix{i}), check{i}, choice(sign{i}, reject{i})`, of which two
   also begin and end with `notify`. Six random legal runs took 0.02 to 0.04 s each, and their open first
   halves took 0.4 to 0.7 s.
