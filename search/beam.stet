// A search that works for any procedure. It goes through the trace one event at a time, and keeps
// the cheapest way to each progress that a run could have made by then.
//
// There can be exponentially many of those, so it keeps only the `width` most promising. That can
// lose the best alignment, but it's known that none of those that were lost beats the `floor`.
import ../model/tree as trees { NodeId, Tree }
import ./basics { Budget, Event, OutOfBudget, Outcome, Solution, Trail, Trails }
import ./layout { Pick }
import ./progress { Progress }

// The latest match is only added to the trail if the candidate is kept, since most aren't.
data Candidate { cost: Int, trail: Trail = none, matched: NodeId? = none, again: NodeId? = none }

type Layer = Map<Progress, Candidate>

type Beam { width: Size, ceiling: Int, floor: Int, trails: Trails<Pick> }

// The charge for making a progress and looking it up, apart from what depends on its size.
const work_per_candidate = 16

// Looks for an alignment that costs less than `ceiling`.
pub fn search(
  tree: Tree,
  events: [Event],
  width: Size,
  ceiling: Int,
  edit budget: Budget,
) -> Outcome fails OutOfBudget {
  var beam = Beam { width, ceiling, floor: ceiling, trails: Trails.new() }
  var layer = [(Progress {}, Candidate { cost: 0 })].list()
  for event in events {
    var next = Layer()
    for (progress, candidate) in take layer {
      beam.expand(tree, event, progress, candidate, edit next, edit budget)
    }

    layer = next.into_list()
    if layer.size > width { beam.narrow(edit layer) }
    for edit entry in layer { beam.record_match(edit entry.1, event) }
  }

  beam.finish(tree, layer, edit budget)
}

// Adds each way to explain the next event: as a step of its name, or as an extra.
fn Beam.expand(
  self,
  tree: Tree,
  event: Event,
  take progress: Progress,
  from: Candidate,
  edit next: Layer,
  edit budget: Budget,
) fails OutOfBudget {
  name = tree.name(event.name)
  work = work_per_candidate + progress.latest.size
  for step in name.steps {
    advances = progress.advances_to(tree, step)
    budget.spend(work * (1 + advances.size))
    for advance in take advances {
      cost = from.cost + advance.cost
      @offer(edit next, take advance.progress, Candidate {
        cost,
        trail: from.trail,
        matched: step,
        again: advance.again,
      })
    }
  }

  @offer(edit next, progress, Candidate { cost: from.cost + name.extra_cost, trail: from.trail })
}

fn Beam.offer(self, edit layer: Layer, take progress: Progress, candidate: Candidate) {
  if candidate.cost >= @ceiling { return }
  if layer.get(progress) is some(known) and known.cost <= candidate.cost { return }
  layer.put(progress, candidate)
}

fn Beam.narrow(edit self, edit layer: List<(Progress, Candidate)>) {
  layer.sort_by_int(((_, candidate)) => candidate.cost)
  @floor = min(@floor, layer[@width].1.cost)
  layer.truncate(@width)
}

fn Beam.record_match(edit self, edit candidate: Candidate, event: Event) {
  step = candidate.matched else return
  if candidate.again is some(repeat) {
    candidate.trail = @trails.extend(candidate.trail, :again(repeat))
  }

  candidate.trail = @trails.extend(candidate.trail, :matched(step, event.position))
}

fn Beam.finish(self, tree: Tree, layer: [(Progress, Candidate)], edit budget: Budget) -> Outcome
    fails OutOfBudget {
  var lowest = @ceiling, winner: Candidate? = none
  for (progress, candidate) in layer {
    budget.spend(work_per_candidate + progress.latest.size)
    cost = candidate.cost + progress.cost_to_finish(tree, trees.root)
    if cost < lowest { (lowest, winner) = (cost, candidate) }
  }

  best = winner.map(candidate => Solution { picks: @trails.items(candidate.trail), cost: lowest })
  Outcome { best, floor: min(@floor, lowest) }
}
