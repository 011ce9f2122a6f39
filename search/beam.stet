// A search that works for any procedure. It goes through the trace one event at a time, and keeps
// the cheapest way to each progress that a run could have made by then.
//
// There can be exponentially many of those, so it keeps only the `width` most promising. That can
// lose the best alignment, but it's known that none of those that were lost beats the `floor`.
part proofs/beam

import ../model/traces { Status }
import ../model/tree as trees { NodeId, Tree }
import ./basics {
  Budget, Event, OutOfBudget, Outcome, Score, Solution, Trail, Trails, are_in_order, score_of,
}
import ./layout { Pick }
import ./outlook { Outlook }
import ./progress { Advance, Progress }
import ./proofs/advancing { Way, is_tried }
import ./proofs/counting
import ./proofs/finishing { finishes }
import ./proofs/plan { Plan, draws_on, is_future, price, stays_a_floor }
import ./urgency { Urgencies }

pub data Options {
  width: Size,
  ceiling: Score = Score { cost: Int.max_value() },  // Only a lower score is wanted.
  looks_ahead: Bool = false,  // This judges candidates better, but walks the procedure for each.
}

data Candidate {
  cost: Int,
  floor: Score,      // With the rest of the trace, it will score at least this much.
  urgency: Int = 0,  // The total for its matches. Where floors are equal, the highest is kept.
  trail: Trail = none,

  // The latest match is only added to the trail if the candidate is kept, since most aren't.
  matched: NodeId? = none,
  again: NodeId? = none,
}

type Layer = Map<Progress, Candidate>

type Beam {
  status: Status,
  options: Options,
  floor: Score,
  outlook: Outlook,
  trails: Trails<Pick> = Trails.new(),
}
  claim @floor.cost <= @options.ceiling.cost

// The charge for making a progress and looking it up, apart from what depends on its size.
const work_per_candidate = 16

// The charge for finding out whether a step can come next, apart from what depends on its depth.
const work_per_step = 3

pub fn search(
  tree: Tree,
  events: [Event],
  status: Status,
  options: Options,
  edit budget: Budget,
) -> Outcome fails OutOfBudget {
  proved require are_in_order(events)
  claim if succeeds { stays_a_floor(tree, events, status, result.floor.cost) }

  var beam = Beam { status, options, floor: options.ceiling, outlook: Outlook.new(tree, events) }
  var layer = [(Progress {}, Candidate { cost: 0, floor: Score { cost: 0 } })].list()
  var urgencies = Urgencies.new(events)
  for done, event in events {
    invariant beam.outlook.events == events[done..]
    invariant every limit: Int {
      if can_beat(tree, status, Progress {}, 0, events, limit) {
        beam.floor.cost < limit or any_can_beat(tree, status, layer, events[done..], limit)
      }
    }

    layer = beam.next_layer(tree, event, layer, edit urgencies, edit budget)
    urgencies.pass_event()
  }

  outcome = beam.finish(tree, layer, edit budget) catch problem {
    if status is :finished { fail problem }
    beam.finish_in_haste(proof_only(tree), layer)
  }

  proof nothing_beats_a_floor(tree, status, events, outcome.floor.cost)
  outcome
}

// Returns the candidates that are kept after one more event.
fn Beam.next_layer(
  edit self,
  tree: Tree,
  event: Event,
  take layer: List<(Progress, Candidate)>,
  edit urgencies: Urgencies,
  edit budget: Budget,
) -> List<(Progress, Candidate)> fails OutOfBudget {
  spec events = old @outlook.events
  proved require events.first() == event and are_in_order(events)
  claim if succeeds {
    @outlook.events == events[1..] and @floor.cost <= old @floor.cost
  }

  claim if succeeds {
    every limit: Int {
      if any_can_beat(tree, @status, old layer, events, limit) {
        @floor.cost < limit or any_can_beat(tree, @status, result, events[1..], limit)
      }
    }
  }

  var next = Layer()
  for done, (progress, candidate) in take layer {
    invariant every limit: Int {
      if any_can_beat(tree, @status, (old layer)[..done], @outlook.events, limit) {
        @keeps_up(tree, next, @outlook.events[1..], limit)
      }
    }

    @expand(tree, event, progress, candidate, edit next, edit urgencies, edit budget)
  }

  var kept = next.into_list()

  @outlook.pass(event)
  if kept.size > @options.width { @narrow(tree, edit kept, edit budget) }
  @record_matches(edit kept, event)
  kept
}

// Adds each way to explain the next event: as a step of its name, or as an extra.
fn Beam.expand(
  self,
  tree: Tree,
  event: Event,
  take progress: Progress,
  from: Candidate,
  edit next: Layer,
  edit urgencies: Urgencies,
  edit budget: Budget,
) fails OutOfBudget {
  spec events = @outlook.events
  proved require events.first() == event and are_in_order(events) and has_not_looked_ahead(next)
  claim if succeeds { has_not_looked_ahead(next) }
  claim if succeeds {
    every limit: Int {
      if can_beat(tree, @status, old progress, from.cost, events, limit)
          or @keeps_up(tree, old next, events[1..], limit) {
        @keeps_up(tree, next, events[1..], limit)
      }
    }
  }

  name = tree.name(event.name)
  work = work_per_candidate + progress.latest.size
  budget.spend(work + work_per_step * name.steps.size)
  for done, step in name.steps {
    invariant improves(old next, next) and has_not_looked_ahead(next)
    invariant every way: Way {
      if progress.is_valid(tree)
          and name.steps[..done].has(way.step)
          and is_tried(tree, progress.latest, way) {
        @has_tried(tree, next, progress, from.cost, way)
      }
    }

    advances = progress.advances_to(tree, step, edit budget)
    if advances.is_empty() { continue }

    budget.spend(work * advances.size)
    @offer_matches(edit next, from, step, urgencies.of(tree, step, edit budget), advances)
  }

  cost = from.cost + name.extra_cost
  @offer(edit next, progress, Candidate {
    cost,
    floor: Score { cost },
    urgency: from.urgency,
    trail: from.trail,
  })

  proof candidate_is_followed(self, tree, next, old progress, from.cost, event, events)
}

fn Beam.offer_matches(
  self,
  edit layer: Layer,
  from: Candidate,
  step: NodeId,
  urgency: Int,
  take advances: List<Advance>,
) {
  proved require has_not_looked_ahead(layer)
  claim improves(old layer, layer) and has_not_looked_ahead(layer)
  claim every advance in old advances {
    @has_seen(layer, advance.progress, from.cost + advance.cost)
  }

  for advance in take advances {
    cost = from.cost + advance.cost
    @offer(edit layer, take advance.progress, Candidate {
      cost,
      floor: Score { cost },
      urgency: from.urgency + urgency,
      trail: from.trail,
      matched: step,
      again: advance.again,
    })
  }
}

fn Beam.offer(self, edit layer: Layer, take progress: Progress, candidate: Candidate) {
  proved require candidate.floor.cost == candidate.cost
  claim improves(old layer, layer) and @has_seen(layer, old progress, candidate.cost)
  claim if has_not_looked_ahead(old layer) { has_not_looked_ahead(layer) }

  if candidate.floor >= @options.ceiling { return }
  if layer.get(progress) is some(known) and known.cost <= candidate.cost { return }
  layer.put(progress, candidate)
}

// Keeps the most promising candidates, and lowers the floor to cover the others.
fn Beam.narrow(edit self, tree: Tree, edit layer: List<(Progress, Candidate)>, edit budget: Budget)
    fails OutOfBudget {
  spec events = old @outlook.events
  proved require layer.all(entry => entry.1.floor.cost == entry.1.cost)
  claim if succeeds { @outlook.events == events and @floor.cost <= old @floor.cost }
  claim if succeeds {
    every limit: Int {
      if any_can_beat(tree, @status, old layer, events, limit) {
        @floor.cost < limit or any_can_beat(tree, @status, layer, events, limit)
      }
    }
  }

  if @options.looks_ahead {
    look_ahead(edit @outlook, tree, @status, edit layer, edit budget)
  }

  prove every limit: Int {
    every entry in layer {
      if can_beat(tree, @status, entry.0, entry.1.cost, @outlook.events, limit) {
        entry.1.floor.cost < limit
      }
    }
  } by {
    cost_is_below_limit(tree, @status, entry.0, entry.1.cost, @outlook.events, limit)
  }

  @drop_least_promising(edit layer)
}

fn look_ahead(
  edit outlook: Outlook,
  tree: Tree,
  status: Status,
  edit layer: List<(Progress, Candidate)>,
  edit budget: Budget,
) fails OutOfBudget {
  claim if succeeds {
    outlook.events == old outlook.events and have_same_costs(old layer, layer)
  }

  claim if succeeds { have_true_floors(tree, status, layer, outlook.events) }

  for at in 0..layer.size {
    invariant have_true_floors(tree, status, layer[..at], outlook.events)

    budget.spend(tree.nodes.size)
    ahead = outlook.floor(tree, layer[at].0, status)
    layer[at].1.floor = Score { ..ahead, cost: layer[at].1.cost + ahead.cost }
  }
}

fn Beam.drop_least_promising(edit self, edit layer: List<(Progress, Candidate)>) {
  claim @floor.cost <= old @floor.cost and @outlook.events == old @outlook.events
  claim every entry in old layer { layer.has(entry) or @floor.cost <= entry.1.floor.cost }

  if @options.looks_ahead {
    layer.retain(((_, candidate)) => candidate.floor < @options.ceiling)
  }

  // The sorts are stable, so each one breaks the next one's ties.
  layer.sort_by_int(((_, candidate)) => -candidate.urgency)
  if @status is :open {
    layer.sort_by_int(((_, candidate)) => candidate.floor.remaining)
  }

  layer.sort_by_int(((_, candidate)) => candidate.floor.cost)
  if layer.get(@options.width) is some((_, best_lost)) { @floor = min(@floor, best_lost.floor) }
  layer.truncate(@options.width)
}

fn Beam.record_matches(edit self, edit layer: List<(Progress, Candidate)>, event: Event) {
  claim have_same_costs(old layer, layer)
    and @floor == old @floor
    and @outlook.events == old @outlook.events

  for edit entry in layer { @record_match(edit entry.1, event) }
}

fn Beam.record_match(edit self, edit candidate: Candidate, event: Event) {
  step = candidate.matched else return
  if candidate.again is some(repeat) {
    candidate.trail = @trails.extend(candidate.trail, :again(repeat))
  }

  candidate.trail = @trails.extend(candidate.trail, :matched(step, event.position))
}

fn Beam.finish(self, tree: Tree, layer: [(Progress, Candidate)], edit budget: Budget) -> Outcome
    fails OutOfBudget {
  claim if succeeds {
    result.floor.cost <= @floor.cost
      and not any_can_beat(tree, @status, layer, [], result.floor.cost)
  }

  var lowest = @options.ceiling, winner: Candidate? = none
  for (progress, candidate) in layer {
    budget.spend(work_per_candidate + progress.latest.size)
    undone = progress.cost_to_finish(tree, trees.root, edit budget)
    score = score_of(candidate.cost, undone, @status)
    prove every limit: Int {
      if can_beat(tree, @status, progress, candidate.cost, [], limit) { score.cost < limit }
    } by {
      finishing_beats_limit(tree, @status, progress, candidate.cost, limit)
    }

    if score < lowest { (lowest, winner) = (score, candidate) }
  }

  best = winner.map(candidate => Solution { picks: @trails.items(candidate.trail), score: lowest })
  Outcome { best, floor: min(@floor, lowest) }
}

// Stands in for what remains if that isn't known. It ranks after any real amount and is above any
// floor, so such an alignment never settles a tie, and loses to any other of the same cost.
const unknown_remaining = Int.max_value()

// An open trace's cost is known once its events have been taken, even with no budget left to see
// which candidate has the least to do.
fn Beam.finish_in_haste(self, tree: ProofOnly<Tree>, layer: [(Progress, Candidate)]) -> Outcome {
  claim result.floor.cost <= @floor.cost
    and not any_can_beat(tree, @status, layer, [], result.floor.cost)

  prove every limit: Int {
    every entry in layer {
      if can_beat(tree, @status, entry.0, entry.1.cost, [], limit) { entry.1.cost < limit }
    }
  } by {
    cost_is_below_limit(tree, @status, entry.0, entry.1.cost, [], limit)
  }

  (_, cheapest) = layer.min_by(entry => entry.1.cost)
    else return Outcome { best: none, floor: @floor }
  at_worst = Score { cost: cheapest.cost, remaining: unknown_remaining }
  Outcome {
    best: Solution { picks: @trails.items(cheapest.trail), score: at_worst },
    floor: min(@floor, Score { cost: cheapest.cost }),
  }
}
