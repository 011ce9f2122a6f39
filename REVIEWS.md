# Reviews

## 2027-01-08, at 64c8acd

One bug, which is a refusal that README.md rules out. No wrong cost, floor or report was found.

### Tried
All through a separate program that imports the package.
- 22,000 random alignments against an independent search: open and finished, with shared names, equal
  branches, empty parts, prices up to 2^32 - 1 and budgets from 0 up. Every cost and floor was sound, and
  with the default budget each had the lowest cost and left the least to do.
- 2,200 printed reports against an independent count: headlines, misplaced rows, tied rows, repeated and
  undecided traces, work still to do and unused parts. All agreed.
- Empty logs, traces and names, and names with line breaks, escapes or wide characters.
- 20,000 steps in turn or in parallel, a printed alignment of 300,000 events, and a report on 200,000
  distinct traces. Each took under 5 s.
- Faultless traces of 15 kinds of look-alike branch, 8 to 60 wide. Five kinds showed the bug.

### Bug: a faultless trace of a dozen look-alike branches is undecided
README.md says "that the default budget recognizes a faultless trace of up to 60 look-alike branches, if
each has a name of its own". Each input below is a `:parallel` of such branches, with `i` counting from 0
and the default costs and budget. Each trace is a legal run, so the right answer is cost 0. `open×6` is
six in a row, and `sign6..11` is each of those in turn.

| Branches | Each is a sequence of | Trace |
|-:|-|-|
| 12 | `parallel(open, check), sign{i}, close` | `open×6 check×6 sign6..11 open×6 check×6 sign0..5 close×12` |
| 14 | `open, repeat(check, fix), sign{i}, close` | `open×14 check×14 fix×7 sign0..6 check×7 sign7..13 close×14` |
| 16 | `begin{i}, repeat(check, fix), end{i}` | `begin0..15 check×16 fix×8 end0..7 check×8 end8..15` |

`align` fails with `Undecided` on all three, which have 48 to 70 events. A report on the second says
"0 of 1" follow and one is undecided, and lists the whole procedure under "Nobody used".
- Random legal runs do it too. At 40 and at 60 branches, all five of each kind were undecided.
- So do open traces. Of 40 random legal runs of the third kind at 20 branches, none was undecided when
  finished, but 24 were when open and two thirds done.
- A larger budget soon stops helping. Ten times the default settles the second input. Widened to 20
  branches and 10 fixes, it's still undecided at 100 times the default, after a minute and 1.1 GB.

### For the owner to decide
These keep to README.md and NOTES.md, but could hurt a user. Purchase is request, approve, order, pay
and close, and Late is `request order pay approve close`.
1. **A late approval isn't always "misplaced approve".** The rows go by one cheapest alignment.
   - If skipping approve costs 10, Late gives misplaced order and misplaced pay, and no row for approve.
   - If the step is `choice(auto, approve)`, Late gives skipped auto and extra approve. That reads as an
     approval never given, though misplaced approve costs the same.
   - If approve is optional, Late gives only extra approve.
   - Open `request order approve` gives extra order, and lists order as still to do, though it was placed.
2. **A step that was done can be under "Nobody used".** A report on Late lists approve there, just below
   its misplaced row.
3. **A trace can be in a name's skipped and misplaced rows at once,** which the ticket rules out. Rounds
   of Purchase, with Late and then `request order pay close` in one trace, gives both. This is the open
   question in NOTES.md. Following the ticket would hide the missing approval.
4. **A very large procedure can get an alignment that matches nothing, even with no parallel part.** Take
   a choice of 3,000 sequences, each of 200 steps drawn from 20 names. One of those sequences is
   undecided. With one unknown event added, it costs 401 where 1 is possible, and all of those moves would
   go into a report. It does say that the budget ran out. With 300 sequences both answers are exact.
5. **A misspelled price is ignored without a word.** With a skip price of 10 for "aprove", a missing
   approval costs 1.
6. **Very deep nesting panics,** as README.md warns. Sequences 30,000 deep were fine, and 200,000 weren't.
