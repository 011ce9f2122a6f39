// Decides which searches to run, until an alignment is known to have the lowest score or the
// budget is gone.
import ../model/costs { Costs }
import ../model/traces { Status }
import ../model/tree as trees { Tree }
import ./band
import ./basics {
  Budget, Event, OutOfBudget, Outcome, Score, Solution, are_in_order, cost_of_unknown, events_of,
  score_of,
}
import ./beam
import ./branches
import ./proofs/counting
import ./proofs/plan { stays_a_floor }

const first_width = 16

// What the first pass may spend on each event, outside the budget. That's enough for hundreds of
// parallel branches, and takes about a quarter of a millisecond.
const free_work_per_event = 25_000

// Searches on a trace's known events, and then adds what the others cost as extras.
pub fn outcome_of(
  tree: Tree,
  costs: Costs,
  trace: [Text],
  status: Status,
  budget: Size,
) -> Outcome {
  claim stays_a_floor(
    tree,
    events_of(tree, trace),
    status,
    result.floor.cost - cost_of_unknown(tree, costs, trace),
  )

  claim result.best?.score == result.floor or widen failed _

  (events, unknown_cost) = basics.known_events(tree, costs, trace)
  var outcome = cheapest(tree, events, status, budget)
  if edit outcome.best is some(best) { best.score.cost += unknown_cost }
  outcome.floor.cost += unknown_cost
  outcome
}

// Runs these in turn, until one settles the outcome. Settled or not, it always has an alignment.
// 1. Bands, if the procedure is a plain sequence.
// 2. The first pass, which is one narrow beam. Like the bands, it's free of the budget.
// 3. A search that aligns parallel branches separately.
// 4. Ever wider beams.
pub fn cheapest(tree: Tree, events: [Event], status: Status, budget: Size) -> Outcome {
  proved require are_in_order(events)
  claim stays_a_floor(tree, events, status, result.floor.cost)

  // It only stops short once the beams have used up their share, which is at least half the budget.
  claim result.best?.score == result.floor or widen failed _
  claim before widen(_, _, _, _, _, share) { share.left >= budget / 2 }

  banded = band.search(tree, events, status)
  if banded.is_settled() { return banded }

  // The wider beams go on from the first pass. If even that was too much work, they start again
  // from the narrowest, which is the likeliest to reach the trace's end within the budget.
  var (outcome, narrowest) = (first_pass(tree, events, status), first_width) catch OutOfBudget(_) {
    (unmatched(tree, events, status), 1)
  }

  outcome.learn(banded)
  var work = Budget { left: budget }
  if not outcome.is_settled() {
    split_branches(edit outcome, tree, events, status, edit work)
  }

  if status is :open { count_what_remains(edit outcome, tree, events) }

  // If the budget runs out, the outcome so far still stands.
  widen(edit outcome, tree, events, status, narrowest, edit work) catch OutOfBudget(_) {}
  outcome
}

// This has an allowance of its own, so that there's a good alignment to show at any budget.
fn first_pass(tree: Tree, events: [Event], status: Status) -> Outcome fails OutOfBudget {
  proved require are_in_order(events)
  claim if succeeds { stays_a_floor(tree, events, status, result.floor.cost) }

  var allowance = Budget { left: free_work_per_event * (events.size + 1) }
  beam.search(tree, events, status, beam.Options { width: first_width }, edit allowance)
}

// The outcome that takes no search: none of the cheapest run is done, and every event is extra.
fn unmatched(tree: Tree, events: [Event], status: Status) -> Outcome {
  claim stays_a_floor(tree, events, status, result.floor.cost) by {
    counting.zero_stays_a_floor(tree, events, status)
  }

  extras = events.sum(event => tree.name(event.name).extra_cost)
  score = score_of(extras, tree.skip_costs[trees.root], status)
  Outcome { best: Solution { picks: [], score }, floor: Score { cost: 0 } }
}

// This gets only half of the budget, since a beam can be the quicker way through a very long trace.
fn split_branches(
  edit outcome: Outcome,
  tree: Tree,
  events: [Event],
  status: Status,
  edit budget: Budget,
) {
  proved require are_in_order(events)
  claim if stays_a_floor(tree, events, status, old outcome.floor.cost) {
    stays_a_floor(tree, events, status, outcome.floor.cost)
  }

  claim budget.left >= old budget.left / 2

  share = budget.left / 2
  var allowance = Budget { left: share }
  outcome.learn(branches.search(tree, events, status, edit allowance)) catch OutOfBudget(_) {}
  budget.left -= share - allowance.left
}

// No run costs less to skip than the cheapest one, so what the events and the skipped steps can't
// cover has to remain. That often spares the beams from trying every tie among similar branches.
fn count_what_remains(edit outcome: Outcome, tree: Tree, events: [Event]) {
  covered = events.sum(event => Int(tree.name(event.name).skip_cost)) + outcome.floor.cost
  outcome.floor.remaining = max(outcome.floor.remaining, tree.skip_costs[trees.root] - covered)
}

// Tries ever wider beams. One that's wide enough loses nothing, and so settles the outcome.
//
// Looking ahead saves a great deal on some procedures, and only takes time on others, such as one
// that's all inside a repeat. So the beams take turns, and those that don't look ahead are wider.
fn widen(
  edit outcome: Outcome,
  tree: Tree,
  events: [Event],
  status: Status,
  narrowest: Size,
  edit budget: Budget,
) fails OutOfBudget {
  proved require are_in_order(events)
  claim if stays_a_floor(tree, events, status, old outcome.floor.cost) {
    stays_a_floor(tree, events, status, outcome.floor.cost)
  }

  var width = narrowest, looks_ahead = false
  while not outcome.is_settled() {
    options = beam.Options {
      width: if looks_ahead { width } else { 4 * width },
      ceiling: score_to_beat(outcome),
      looks_ahead,
    }

    outcome.learn(beam.search(tree, events, status, options, edit budget))
    if looks_ahead { width *= 4 }
    looks_ahead = not looks_ahead
  }
}

// Ties wait until the cost is settled, so that they never use up the budget that it needs.
fn score_to_beat(outcome: Outcome) -> Score {
  best = outcome.best?.score else panic("there's an alignment before the beams widen")
  if outcome.floor.cost < best.cost { Score { cost: best.cost } } else { best }
}
