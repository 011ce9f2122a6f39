// The first narrow beam settles most small cases before another search gets a turn. So these tests
// run each search by itself against the plain version.
import ../alignment
import ../model/tree as trees { Tree }
import ../search/basics { Budget, Event, Outcome, Score }
import ../search/beam
import ../search/branches
import ../search/layout
import ./plain
import ./samples { Sample, sample }

data Case { drawn: Sample, tree: Tree, trace: List<Text>, events: List<Event>, lowest: Int }

fn case_of(seed: Int, names: Int) -> Case {
  drawn = sample(seed, 2 + seed % 8, names)
  tree = Tree.new(drawn.part, drawn.costs)
  trace = drawn.trace.filter(name => tree.names.has(name))
  var events = List<Event>()
  for position, text in trace {
    events.push(Event { position, name: tree.names.position(text) else panic("it's a step") })
  }

  Case { drawn, tree, trace, events, lowest: plain.lowest_cost(drawn.part, drawn.costs, trace) }
}

fn Case.check(self, outcome: Outcome) {
  expect outcome.floor.cost <= @lowest
  best = outcome.best else return
  run = layout.run_of(@drawn.part, @tree, trees.root, best.picks, :finished)
  expect alignment.total_cost(alignment.side_by_side(@trace, run), @drawn.costs) == best.score.cost
}

test "splitting branches is exact if no name is contested, and otherwise gives a true floor" {
  set_time_limit(120s)
  names = each(3, 12, 1000)
  for seed in 0..300 {
    case = case_of(seed, names)
    var budget = Budget { left: Int.max_value() }
    outcome = branches.search(case.tree, case.events, edit budget)
    case.check(outcome)
    if not case.events.any(event => case.tree.name(event.name).is_contested) {
      expect outcome.floor.cost == case.lowest and outcome.best?.score.cost == case.lowest
    }
  }
}

test "a beam of any width gives a true floor, and a wide one is exact" {
  set_time_limit(120s)
  names = each(3, 12, 1000)
  looks_ahead = each(false, true)
  for seed in 0..300 {
    case = case_of(seed, names)
    var budget = Budget { left: Int.max_value() }
    for width in 1..=4 {
      for ceiling in [case.lowest + 1, Int.max_value()] {
        case.check(
          beam.search(
            case.tree,
            case.events,
            beam.Options { width, ceiling: Score { cost: ceiling }, looks_ahead },
            edit budget,
          )
        )
      }
    }

    wide = beam.search(
      case.tree,
      case.events,
      beam.Options { width: 1_000_000, looks_ahead },
      edit budget,
    )
    case.check(wide)
    expect wide.floor.cost == case.lowest and wide.best?.score.cost == case.lowest
  }
}
