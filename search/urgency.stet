// Guesses which of the parallel branches that share a name an event belongs to.
//
// A beam can't tell by cost, since a wrong guess is only paid for much later. But a branch gives
// itself away by its *own* events, whose names aren't contested. The sooner it has one, the more
// urgently it needs the steps before that. This only breaks ties, so no floor rests on it.
import ../model/tree { NameId, NodeId, Tree }
import ./basics { Budget, Event, OutOfBudget }

pub type Urgencies {
  to_come: [Event],
  known: Map<NodeId, Int>,  // Each branch's latest urgency, so that no event is looked at twice.
}

pub fn Urgencies.new(events: [Event]) -> Urgencies { Urgencies { to_come: events, known: Map() } }

pub fn Urgencies.pass_event(edit self) { @to_come = @to_come[1..] }

// Returns how many events are left when the step's branch next has one of its own. It's 0 if that
// never happens, or if no other branch competes for the step's name.
pub fn Urgencies.of(edit self, tree: Tree, step: NodeId, edit budget: Budget) -> Int
    fails OutOfBudget {
  if not (tree.nodes[step].kind is :step(name) and tree.name(name).is_contested) { return 0 }

  branch = tree.nodes[step].lane
  edit left = @known.get_or_insert(branch, @to_come.size)
  left = min(left, @to_come.size)
  while left > 0 and not is_own(tree, branch, @to_come[@to_come.size - left].name) {
    budget.spend(1)
    left -= 1
  }

  left
}

fn is_own(tree: Tree, branch: NodeId, id: NameId) -> Bool {
  name = tree.name(id)
  not name.is_contested
    and name.steps.get(name.steps.partition_point(step => step < branch)) is some(step)
    and step < tree.nodes[branch].end
}
