// Decides which searches to run, until an alignment is known to have the lowest score or the
// budget is gone.
import ../model/traces { Status }
import ../model/tree as trees { Tree }
import ./band
import ./basics { Budget, Event, OutOfBudget, Outcome, Score, Solution, are_in_order, score_of }
import ./beam
import ./branches
import ./proofs/counting
import ./proofs/plan { stays_a_floor }

// The best alignment that was found, and a score that no alignment is below.
pub data Answer { best: Solution, floor: Score } where floor.cost >= 0

const first_width = 16

// What the first pass may spend on each event, outside the budget. That's enough for hundreds of
// parallel branches, and takes about a quarter of a millisecond.
const free_work_per_event = 25_000

pub fn cheapest(tree: Tree, events: [Event], status: Status, budget: Size) -> Answer {
  proved require are_in_order(events)
  claim stays_a_floor(tree, events, status, result.floor.cost)

  // It only stops short once the beams have used up their share, which is at least half the budget.
  claim result.floor == result.best.score or Answer.widen failed _
  claim before Answer.widen(_, _, _, _, _, share) { share.left >= budget / 2 }

  banded = band.search(tree, events, status)
  first = if banded.is_settled() { none } else { first_answer(tree, events, status) }
  width = if first is none { 1 } else { first_width }
  var answer = first else unmatched(tree, events, status), work = Budget { left: budget }
  answer.learn(banded)
  if not answer.is_settled() { answer.split_branches(tree, events, status, edit work) }
  if status is :open { answer.count_what_remains(tree, events) }

  // If the budget runs out, the answer still stands.
  answer.widen(tree, events, status, width, edit work) catch OutOfBudget(_) {}
  answer
}

// One narrow pass is free of the budget, so that there's a good alignment to show. It returns none
// if the procedure makes even that pass expensive.
fn first_answer(tree: Tree, events: [Event], status: Status) -> Answer? {
  proved require are_in_order(events)
  claim if result is some(answer) { stays_a_floor(tree, events, status, answer.floor.cost) }

  var allowance = Budget { left: free_work_per_event * (events.size + 1) }
  outcome = beam.search(
    tree,
    events,
    status,
    beam.Options { width: first_width },
    edit allowance,
  ) catch _ {
    return none
  }

  Answer { best: outcome.best else panic("any progress can be finished"), floor: outcome.floor }
}

// The answer that takes no search: none of the cheapest run is done, and every event is extra.
fn unmatched(tree: Tree, events: [Event], status: Status) -> Answer {
  claim stays_a_floor(tree, events, status, result.floor.cost) by {
    counting.zero_stays_a_floor(tree, events, status)
  }

  extras = events.sum(event => tree.name(event.name).extra_cost)
  score = score_of(extras, tree.skip_costs[trees.root], status)
  Answer { best: Solution { picks: [], score }, floor: Score { cost: 0 } }
}

fn Answer.is_settled(self) -> Bool { @floor == @best.score }

// This gets only half of the budget, since a beam can be the quicker way through a very long trace.
fn Answer.split_branches(
  edit self,
  tree: Tree,
  events: [Event],
  status: Status,
  edit budget: Budget,
) {
  proved require are_in_order(events)
  claim if stays_a_floor(tree, events, status, old @floor.cost) {
    stays_a_floor(tree, events, status, @floor.cost)
  }

  claim budget.left >= old budget.left / 2

  share = budget.left / 2
  var allowance = Budget { left: share }
  outcome = branches.search(tree, events, status, edit allowance) catch _ {
    Outcome { best: none, floor: Score { cost: 0 } }
  }

  budget.left -= share - allowance.left
  @learn(outcome)
}

// No run costs less to skip than the cheapest one, so what the events and the skipped steps can't
// cover has to remain. That often spares the beams from trying every tie among look-alike branches.
fn Answer.count_what_remains(edit self, tree: Tree, events: [Event]) {
  covered = events.sum(event => Int(tree.name(event.name).skip_cost)) + @floor.cost
  @floor.remaining = max(@floor.remaining, tree.skip_costs[trees.root] - covered)
}

// Tries ever wider beams. One that's wide enough loses nothing, and so settles the answer.
//
// Looking ahead saves a great deal on some procedures, and only takes time on others, such as one
// that's all inside a repeat. So the beams take turns, and those that don't look ahead are wider.
fn Answer.widen(
  edit self,
  tree: Tree,
  events: [Event],
  status: Status,
  narrowest: Size,
  edit budget: Budget,
) fails OutOfBudget {
  proved require are_in_order(events)
  claim if stays_a_floor(tree, events, status, old @floor.cost) {
    stays_a_floor(tree, events, status, @floor.cost)
  }

  var width = narrowest, looks_ahead = false
  while not @is_settled() {
    options = beam.Options {
      width: if looks_ahead { width } else { 4 * width },
      ceiling: @score_to_beat(),
      looks_ahead,
    }

    @learn(beam.search(tree, events, status, options, edit budget))
    if looks_ahead { width *= 4 }
    looks_ahead = not looks_ahead
  }
}

// Ties wait until the cost is settled, so that they never use up the budget that it needs.
fn Answer.score_to_beat(self) -> Score {
  if @floor.cost < @best.score.cost { Score { cost: @best.score.cost } } else { @best.score }
}

fn Answer.learn(edit self, take outcome: Outcome) {
  @floor = max(@floor, outcome.floor)
  if outcome.best is some(found) and found.score < @best.score { @best = found }
}
