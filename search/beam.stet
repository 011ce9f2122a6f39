// A search that works for any procedure. It goes through the trace one event at a time, and keeps
// the cheapest way to each progress that a run could have made by then.
//
// There can be exponentially many of those, so it keeps only the `width` most promising. That can
// lose the best alignment, but it's known that none of those that were lost beats the `floor`.
import ../model/tree as trees { NodeId, Tree }
import ./basics { Budget, Event, OutOfBudget, Outcome, Solution, Trail, Trails }
import ./layout { Pick }
import ./outlook { Outlook }
import ./progress { Progress }

pub data Options {
  width: Size,
  ceiling: Int = Int.max_value(),  // Only an alignment that costs less than this is wanted.
  looks_ahead: Bool = false,  // This judges candidates better, but walks the procedure for each.
}

data Candidate {
  cost: Int,
  cost_ahead: Int = 0,  // The rest of the trace will add at least this much.
  trail: Trail = none,

  // The latest match is only added to the trail if the candidate is kept, since most aren't.
  matched: NodeId? = none,
  again: NodeId? = none,
}

fn Candidate.floor(self) -> Int { @cost + @cost_ahead }

type Layer = Map<Progress, Candidate>

type Beam { options: Options, floor: Int, outlook: Outlook, trails: Trails<Pick> = Trails.new() }

// The charge for making a progress and looking it up, apart from what depends on its size.
const work_per_candidate = 16

// The charge for finding out whether a step can come next, apart from what depends on its depth.
const work_per_step = 3

pub fn search(tree: Tree, events: [Event], options: Options, edit budget: Budget) -> Outcome
    fails OutOfBudget {
  var beam = Beam { options, floor: options.ceiling, outlook: Outlook.new(tree, events) }
  var layer = [(Progress {}, Candidate { cost: 0 })].list()
  for event in events {
    var next = Layer()
    for (progress, candidate) in take layer {
      beam.expand(tree, event, progress, candidate, edit next, edit budget)
    }

    layer = next.into_list()
    beam.outlook.pass(event)
    if layer.size > options.width { beam.narrow(tree, edit layer, edit budget) }
    for edit entry in layer { beam.record_match(edit entry.1, event) }
  }

  beam.finish(tree, layer, edit budget)
}

// Adds each way to explain the next event: as a step of its name, or as an extra.
fn Beam.expand(
  self,
  tree: Tree,
  event: Event,
  take progress: Progress,
  from: Candidate,
  edit next: Layer,
  edit budget: Budget,
) fails OutOfBudget {
  name = tree.name(event.name)
  work = work_per_candidate + progress.latest.size
  budget.spend(work + work_per_step * name.steps.size)
  for step in name.steps {
    advances = progress.advances_to(tree, step, edit budget)
    budget.spend(work * advances.size)
    for advance in take advances {
      cost = from.cost + advance.cost
      @offer(edit next, take advance.progress, Candidate {
        cost,
        trail: from.trail,
        matched: step,
        again: advance.again,
      })
    }
  }

  @offer(edit next, progress, Candidate { cost: from.cost + name.extra_cost, trail: from.trail })
}

fn Beam.offer(self, edit layer: Layer, take progress: Progress, candidate: Candidate) {
  if candidate.cost >= @options.ceiling { return }
  if layer.get(progress) is some(known) and known.cost <= candidate.cost { return }
  layer.put(progress, candidate)
}

// Keeps the most promising candidates, and lowers the floor to cover the others.
fn Beam.narrow(edit self, tree: Tree, edit layer: List<(Progress, Candidate)>, edit budget: Budget)
    fails OutOfBudget {
  if @options.looks_ahead {
    for edit entry in layer {
      budget.spend(tree.nodes.size)
      entry.1.cost_ahead = @outlook.floor(tree, entry.0)
    }

    layer.retain(((_, candidate)) => candidate.floor() < @options.ceiling)
  }

  layer.sort_by_int(((_, candidate)) => candidate.floor())
  if layer.get(@options.width) is some((_, best_lost)) { @floor = min(@floor, best_lost.floor()) }
  layer.truncate(@options.width)
}

fn Beam.record_match(edit self, edit candidate: Candidate, event: Event) {
  step = candidate.matched else return
  if candidate.again is some(repeat) {
    candidate.trail = @trails.extend(candidate.trail, :again(repeat))
  }

  candidate.trail = @trails.extend(candidate.trail, :matched(step, event.position))
}

fn Beam.finish(self, tree: Tree, layer: [(Progress, Candidate)], edit budget: Budget) -> Outcome
    fails OutOfBudget {
  var lowest = @options.ceiling, winner: Candidate? = none
  for (progress, candidate) in layer {
    budget.spend(work_per_candidate + progress.latest.size)
    cost = candidate.cost + progress.cost_to_finish(tree, trees.root, edit budget)
    if cost < lowest { (lowest, winner) = (cost, candidate) }
  }

  best = winner.map(candidate => Solution { picks: @trails.items(candidate.trail), cost: lowest })
  Outcome { best, floor: min(@floor, lowest) }
}
