// The first narrow beam settles most small cases before another search gets a turn. So these tests
// run each search by itself against the plain version.
import random
import ../model/costs { Costs }
import ../model/traces { Status }
import ../model/tree as trees { Tree }
import ../search/band
import ../search/basics { Budget, Event, Outcome, Score }
import ../search/beam
import ../search/branches
import ../search/layout
import ../search/moves { side_by_side, total_cost }
import ./helpers { events_in }
import ./plain
import ./samples { Sample, sample }
import ./shapes { LookAlike }

data Case {
  drawn: Sample,
  tree: Tree,
  trace: List<Text>,
  status: Status,
  events: List<Event>,
  lowest: Score,
}

fn case_of(seed: Int, names: Int, status: Status) -> Case {
  Case.new(sample(seed, 2 + seed % 8, names).recorded_as(status, seed), status)
}

fn Case.new(take drawn: Sample, status: Status) -> Case {
  tree = Tree.new(drawn.part, drawn.costs)
  trace = drawn.trace.filter(name => tree.names.has(name))
  (cost, remaining) = plain.lowest_score(drawn.part, drawn.costs, trace, status)
  Case {
    drawn,
    tree,
    trace,
    status,
    events: events_in(tree, trace),
    lowest: Score { cost, remaining },
  }
}

fn Case.check(self, outcome: Outcome) {
  expect outcome.floor <= @lowest
  best = outcome.best else return
  run = layout.run_of(@drawn.part, @tree, trees.root, best.picks, @status)
  passed = layout.count_passed(run, @status)
  expect best.score == Score {
    cost: total_cost(side_by_side(@trace, run[..passed]), @drawn.costs),
    remaining: run[passed..].sum(planned => Int(@drawn.costs.of_skipping(planned.step.name))),
  }
}

fn Case.search_by_beam(self, options: beam.Options, work: Size = Size.largest()) -> Outcome {
  var budget = Budget { left: work }
  beam.search(@tree, @events, @status, options, edit budget)
}

test "splitting branches is exact if no name is contested, and otherwise gives a true floor" {
  set_time_limit(120s)
  names = each(3, 12, 1000)
  status = each(Status.all)
  for seed in 0..300 {
    case = case_of(seed, names, status)
    var budget = Budget { left: Int.max_value() }
    outcome = branches.search(case.tree, case.events, status, edit budget)
    case.check(outcome)
    if not case.events.any(event => case.tree.name(event.name).is_contested) {
      expect outcome.floor == case.lowest and outcome.best?.score == case.lowest
    }
  }
}

test "a band of any radius gives a true floor, and one that's wider than the cost is exact" {
  set_time_limit(120s)
  names = each(1, 2, 5, 1000)
  status = each(Status.all)
  for seed in 0..300 {
    case =
      Case.new(samples.sequence_sample(seed, seed % 20, names).recorded_as(status, seed), status)
    turns = band.turns_of(case.tree) else panic("it's a plain sequence")
    for radius in 1..=4 {
      case.check(band.search_within(case.tree, turns, case.events, status, radius))
    }

    wide = band.search_within(case.tree, turns, case.events, status, case.lowest.cost + 1)
    case.check(wide)
    expect wide.floor == case.lowest and wide.is_settled()
  }
}

test "a beam of any width gives a true floor, and a wide one is exact" {
  set_time_limit(120s)
  names = each(3, 12, 1000)
  looks_ahead = each(false, true)
  status = each(Status.all)
  for seed in 0..300 {
    case = case_of(seed, names, status)
    for width in 1..=4 {
      for cost in [case.lowest.cost + 1, Int.max_value()] {
        case.check(case.search_by_beam(beam.Options {
          width,
          ceiling: Score { cost },
          looks_ahead,
        }))
      }
    }

    wide = case.search_by_beam(beam.Options { width: 1_000_000, looks_ahead })
    case.check(wide)
    expect wide.floor == case.lowest and wide.best?.score == case.lowest
  }
}

test "a beam with just the budget for an open trace's events still finds its cost" {
  set_time_limit(120s)
  for seed in 0..40 by 8 {
    case = case_of(seed, 3, :open)
    for work in 0..Size.largest() {
      hasty = case.search_by_beam(beam.Options { width: 1_000 }, work) catch _ { continue }
      expect hasty.floor == Score { cost: case.lowest.cost }
      expect hasty.best?.score == Score { ..case.lowest, remaining: Int.max_value() }
      break
    }
  }
}

// So these don't rest on a wider beam's luck.
test "a beam's first guess is never wrong in a run of the promised look-alike branches" (
  seed: u32,
) {
  set_time_limit(120s)
  var rng = random.new(seed), budget = Budget { left: Int.max_value() }
  count = 2 + seed % 11
  for shape in LookAlike.all {
    tree = Tree.new(shape.with_branches(count), Costs {})
    run = events_in(tree, shape.any_run(edit rng, count, 8 * count))
    for status in Status.all {
      end = if status is :open { rng.below(run.size) } else { run.size }
      outcome = beam.search(tree, run[..end], status, beam.Options { width: 1 }, edit budget)
      expect outcome.best?.score.cost == 0
    }
  }
}
