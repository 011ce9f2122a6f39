# Notes

## Open questions
None.

## Rules that must always hold
1. The observed side of my alignment is my trace: nothing is dropped, added or moved.
2. The model side, followed by the remaining steps, is a run that my procedure allows, from its start
   to its end, and each names the very step that this run takes. Nothing remains of a finished trace.
3. The cost is the sum of my prices for the skipped and extra steps that I'm shown. A step that's
   merely still to come in an open trace is never one of them, even if the budget ran out.
4. No legal run is cheaper, unless I'm told that the search ran out of budget. Then none is
   cheaper than the floor that I'm given. For an open trace that goes for every beginning of a legal
   run, so however the case goes on, it never costs less.
5. My finished trace costs zero if it follows the procedure, and only then. My open trace costs zero
   exactly when some further events, or none, would make it follow the procedure.
6. A report counts each skipped step and extra event in its alignments once. My trace counts as
   misplaced for a name exactly when its alignment has that name both skipped and extra, and each
   misplaced time stands for one of each. A part is unused exactly when the alignments match no event
   to it. Remaining steps only count as still to do, once for each name and trace.
7. The search does no more work than my budget and a fixed allowance for each event, whatever the
   procedure's shape, apart from reading the procedure and the trace once for each pass.
8. The default budget recognizes my faultless trace, finished or open, if the procedure is a plain
   sequence of up to 10,000 steps, or is README.md's Intake, Rework or Jobs with up to 60 branches and
   1,000 events.

## Other rules
- An event whose name no step has is an extra.
- A cost for a name that the procedure doesn't have is accepted, so procedures can share their costs.
- If the budget runs out before any search has finished, the best alignment so far matches nothing.
- Skipped steps are shown as early as they can be, and before any extra events in the same gap.
- Remaining steps of parallel branches are listed a branch at a time, in the order they're written.
- Deviations are grouped by kind and name, wherever in the procedure they happen. Ties in the number
  of traces go by the number of times, then by name, and then skipped, extra and misplaced.
- A report counts equal traces separately.
- A part with no steps, such as the empty side of `optional`, is never reported as unused.
