# Notes

## Open questions
- **What if the budget runs out before the search knows whether a trace follows the procedure?**
  SPEC.md lets a budget spoil the lowest cost, but not "costs zero exactly when it follows". No known
  method settles that quickly for every procedure. So `align` then fails with `Undecided`, and never
  gives a cost to a trace that may be faultless. The other reading is to search on past the budget.
  It can happen to a short trace at the default budget if branches share a name. Take 30 optional
  branches that go `open`, `close0`, and `open`, `close1` and so on, and 14 opens and then 13 closes.
- **Does a budget of 0 mean no search at all?** No. A first pass gets a small allowance for each event,
  so ordinary traces always get a useful alignment. If a procedure is too deep or wide for that
  allowance, a budget of 0 usually gives `Undecided`. No caller can lower the allowance, and it adds up:
  100,000 events over 3,000 branches that share a name can take 8 s and 1 GB. The other reading is
  to charge that pass to the budget, so that long traces would need a larger one.
- **Should a very deep procedure be refused?** SPEC.md gives no limit, so none is. At around 100,000
  levels a call panics. The other way is a limit, with a new failure from `Procedure.new`.
- **May a skipped or an extra step be free?** No, since a trace could then cost zero without following
  the procedure. Make the step optional, or leave the event out of the trace.
- **Is a part used if an alignment only skips it?** No. Somebody has to have done one of its steps.

## Rules that must always hold
1. The observed side of my alignment is my trace: nothing is dropped, added or moved.
2. The model side is a run that my procedure allows, from its start to its end, and each move
   names the very step that this run takes.
3. The cost is the sum of my prices for the skipped and extra steps that I'm shown.
4. No legal run is cheaper, unless I'm told that the search ran out of budget. Then none is
   cheaper than the floor that I'm given.
5. My trace costs zero if it follows the procedure, and only then.
6. A report counts each deviation in its alignments once, and calls a part unused exactly when they
   match no event to it.
7. The search does no more work than my budget and a fixed allowance for each event, whatever the
   procedure's shape, apart from reading the procedure and the trace once for each pass.

## Other rules
- Names are compared byte for byte. An event whose name no step has is an extra.
- A cost for a name that the procedure doesn't have is accepted, so procedures can share their costs.
- Of several equally cheap alignments, one is returned, and the same call always returns the same
  one. A report counts only that one, so a part can be unused though it would have fitted as well.
- If the budget runs out before any search has finished, the best alignment so far matches nothing.
- Skipped steps are shown as early as they can be, and before any extra events in the same gap.
- Deviations are grouped by kind and name, wherever in the procedure they happen. Ties in the number
  of traces go by the number of times, then by name, and then skipped before extra.
- A report counts equal traces separately, and includes the alignments that ran out of budget.
- A part with no steps, such as the empty side of `optional`, is never reported as unused.
