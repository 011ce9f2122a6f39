// A search for a plain sequence, which takes no longer however often its names repeat.
//
// It goes through the trace one event at a time, and keeps the cheapest way to have passed each
// number of steps. With few faults, that number stays near the number of events so far. So it only
// keeps a *band* of them, within some radius of that, and notes what it would cost to leave it.
part proofs/band

import ../model/costs { Cost }
import ../model/traces { Status }
import ../model/tree { NameId, NodeId, Price, Tree }
import ./basics { Event, Outcome, Score, Solution, are_in_order, score_of }
import ./layout { Pick }
import ./proofs/counting
import ./proofs/distances { are_turns, distance }
import ./proofs/plan { stays_a_floor }

// One step of a plain sequence.
pub data Turn { step: NodeId, name: NameId, skip_cost: Cost }

// How the cheapest way to a place in the band ends.
type Hop = extra | skipped | matched

type Band {
  first: Size,       // The fewest steps that have been passed.
  costs: List<Int>,  // For that number of steps, for one more, and so on.
  floor: Int,        // No way that has left the band costs less.
}

// Leaving a band costs at least its radius, so any cost below this is exact, as README.md promises.
const widest_radius = 512
const radii: List<Size> = [8, 64, widest_radius]

// Tries ever wider bands, which is a fixed amount of work for each event at most. It finds nothing
// unless the procedure is a plain sequence.
pub fn search(tree: Tree, events: [Event], status: Status) -> Outcome {
  proved require are_in_order(events)
  claim stays_a_floor(tree, events, status, result.floor.cost)

  proof counting.zero_stays_a_floor(tree, events, status)
  var outcome = Outcome { best: none, floor: Score { cost: 0 } }
  turns = turns_of(tree) else return outcome

  // A band takes memory for each event, so a far longer trace is left to the other searches.
  if events.size > turns.size + widest_radius { return outcome }

  for radius in radii {
    invariant stays_a_floor(tree, events, status, outcome.floor.cost)

    outcome = search_within(tree, turns, events, status, radius)
    if outcome.is_settled() { break }
  }

  outcome
}

// Returns the steps in order, if the procedure has no choice, repeat or parallel part.
pub fn turns_of(tree: Tree) -> List<Turn>? {
  claim if result is some(found) { are_turns(tree, found, tree.nodes.size) }

  var turns = List<Turn>()
  for step, node in tree.nodes {
    match node.kind {
      :step(name) => turns.push(Turn { step, name, skip_cost: tree.name(name).skip_cost })
      :sequence => {}
      :choice | :parallel | :repeat => return none
    }
  }

  turns
}

pub fn search_within(
  tree: Tree,
  turns: [Turn],
  events: [Event],
  status: Status,
  radius: Size,
) -> Outcome {
  require radius > 0
  proved require are_in_order(events) and are_turns(tree, turns, tree.nodes.size)
  claim stays_a_floor(tree, events, status, result.floor.cost)

  var band = Band.new(turns, min(2 * radius, turns.size)), history = List<Row>()
  for done, event in events {
    invariant band.is_closed(turns) and band.is_true(tree.prices(), turns, events, done)

    slides = done >= radius and band.last() < turns.size
    hops = band.take_event(turns, event.name, tree.name(event.name).extra_cost, slides)
    history.push(Row { position: event.position, first: band.first, hops })
  }

  (score, passed) = band.best_ending(turns, status)
  floor = min(score, Score { cost: band.floor })
  proof distances.distance_stays_a_floor(tree, turns, events, status, floor.cost)
  Outcome { best: traced_back(turns, history, passed, score, status), floor }
}

// Returns the band before any event, from no steps up to `last` of them.
fn Band.new(turns: [Turn], last: Size) -> Band {
  claim result.is_closed(turns)
  claim every passed in 0..=turns.size {
    result.is_at_most(passed, cost_of_skipping(turns[..passed]))
  }

  var costs: List<Int> = [0]
  for at, turn in turns[..last] {
    invariant costs.size == at + 1
      and every passed, cost in costs { cost == cost_of_skipping(turns[..passed]) }

    costs.push(costs[at] + turn.skip_cost)
  }

  Band { first: 0, costs, floor: if last < turns.size { costs[last] } else { Int.max_value() } }
}

// Returns the most steps that have been passed.
fn Band.last(self) -> Int { @first + @costs.size - 1 }

// Returns how each place in the band is reached by one more event. If the band slides, each place
// then stands for one more step than it did.
fn Band.take_event(
  edit self,
  turns: [Turn],
  name: NameId,
  extra_cost: Int,
  slides: Bool,
) -> List<Hop> {
  proved require @is_closed(turns) and if slides { @first + @costs.size <= turns.size }
  claim @comes_after(old self, turns, name, extra_cost)

  shift = if slides { 1 } else { 0 }
  var costs = List.filled(@costs.size, 0), hops = List.filled(@costs.size, Hop.extra)
  for at in 0..@costs.size {
    invariant every done in 0..at {
      @leads_to(turns, name, extra_cost, @first + shift, costs, done)
    }

    before = at + shift

    // A match loses ties, so that the earliest events and steps are the ones that are matched.
    var cost = if before < @costs.size { @costs[before] + extra_cost } else { Int.max_value() }
    if before > 0 {
      turn = turns[@first + before - 1]
      if at > 0 and costs[at - 1] + turn.skip_cost < cost {
        (cost, hops[at]) = (costs[at - 1] + turn.skip_cost, :skipped)
      }

      if turn.name == name and @costs[before - 1] < cost {
        (cost, hops[at]) = (@costs[before - 1], :matched)
      }
    }

    costs[at] = cost
  }

  if slides { @floor = min(@floor, @costs[0]) }
  @first += shift
  @costs = costs
  if @last() < turns.size { @floor = min(@floor, @costs[@costs.size - 1]) }
  hops
}

// Returns the lowest score once there are no more events, and the number of steps that it passed.
fn Band.best_ending(self, turns: [Turn], status: Status) -> (Score, Int) {
  claim every at, cost in @costs {
    if status is :open or (at == @costs.size - 1 and @first + at == turns.size) {
      result.0.cost <= cost
    }
  }

  var undone = turns[@last()..].sum(turn => Int(turn.skip_cost))
  var best = (score_of(@costs[@costs.size - 1], undone, status), @last())
  for passed in reverse @first..@last() {
    undone += turns[passed].skip_cost
    score = score_of(@costs[passed - @first], undone, status)
    if score < best.0 { best = (score, passed) }
  }

  best
}

// How each place in the band was reached, once the event at a position in the trace was taken.
data Row { position: Size, first: Size, hops: List<Hop> }

// Follows the hops back from an ending.
fn traced_back(
  turns: [Turn],
  history: [Row],
  ending: Int,
  score: Score,
  status: Status,
) -> Solution {
  var picks = List<Pick>(), passed = ending, passed_at_last_match = 0
  for row in reverse history {
    while row.hops[passed - row.first] is :skipped { passed -= 1 }
    if row.hops[passed - row.first] is :matched {
      if picks.is_empty() { passed_at_last_match = passed }
      passed -= 1
      picks.push(:matched(turns[passed].step, row.position))
    }
  }

  picks.reverse()
  if status is :finished { return Solution { picks, score } }

  // A band slides on even if nothing matches, which can force a run to skip steps after its last
  // match. In an open trace those are merely still to come, so they remain and cost nothing.
  overshoot = turns[passed_at_last_match..ending].sum(turn => Int(turn.skip_cost))
  Solution {
    picks,
    score: Score { cost: score.cost - overshoot, remaining: score.remaining + overshoot },
  }
}
