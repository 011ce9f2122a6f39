// Guesses which of the parallel branches that share a name an event belongs to.
//
// A beam can't tell by cost, since a wrong guess is only paid for much later. But a branch gives
// itself away by its *own* events, whose names aren't contested. The sooner it has one, the more
// urgently it needs the steps before that. This only breaks ties, so no floor rests on it.
import ../model/tree as trees { NameId, NodeId, Tree }
import ./basics { Budget, Event, OutOfBudget }

pub type Urgencies {
  to_come: [Event],

  // How far each branch has looked for an event of its own, so that it can go on from there. It's
  // the number of events from that point to the end, which stays true as earlier ones are passed.
  left_to_scan: Map<NodeId, Int>,
}

pub fn Urgencies.new(events: [Event]) -> Urgencies {
  Urgencies { to_come: events, left_to_scan: Map() }
}

pub fn Urgencies.pass_event(edit self) { @to_come = @to_come[1..] }

// Returns how many events are left when the step's branch next has one of its own. It's 0 if that
// never happens, or if no other branch competes for the step's name. It's negated for a step that
// sets the branch back, which should go to the one that can wait the longest.
pub fn Urgencies.of(edit self, tree: Tree, step: NodeId, edit budget: Budget) -> Int
    fails OutOfBudget {
  :step(name) = tree.nodes[step].kind else panic("only a step is matched")
  if not tree.name(name).is_contested { return 0 }

  branch = tree.nodes[step].lane
  edit left = @left_to_scan.get_or_insert(branch, @to_come.size)
  left = min(left, @to_come.size)
  while left > 0 {
    if own_step(tree, branch, @to_come[@to_come.size - left].name, edit budget) is some(goal) {
      return match heading_of(tree, step, name, goal) {
        :toward => left
        :away => -left
        :unclear => 0
      }
    }

    budget.spend(1)
    left -= 1
  }

  0
}

// Returns a step of this name if it's a branch's own. An outer branch's steps count too, apart from
// those that run in parallel with this one, since they never wait for it.
fn own_step(tree: Tree, branch: NodeId, name: NameId, edit budget: Budget) -> NodeId?
    fails OutOfBudget {
  if tree.name(name).is_contested { return none }

  var lane = branch
  loop {
    if steps_inside(tree, lane, name).first() is some(step) { return step }

    parallel = try tree.nodes[lane].parent
    lane = tree.nodes[parallel].lane
    if lane == trees.root or not steps_inside(tree, parallel, name).is_empty() { return none }
    budget.spend(1)
  }
}

fn steps_inside(tree: Tree, id: NodeId, name: NameId) -> [NodeId] {
  steps = tree.name(name).steps
  end = tree.nodes[id].end
  steps[steps.partition_point(step => step < id)..steps.partition_point(step => step < end)]
}

// Which way a step takes its branch, given the next step of its own that it has to reach.
type Heading = toward | away | unclear

// A step leads away if it begins a repeat's redo, so that the body has to be done again, and the
// branch has no other use for its name. The beam has already paid to go this far up from the step.
fn heading_of(tree: Tree, step: NodeId, name: NameId, goal: NodeId) -> Heading {
  branch = tree.nodes[step].lane
  var child = step
  while tree.nodes[child].parent is some(parent) and not parent <= goal < tree.nodes[parent].end {
    node = tree.nodes[parent]
    if node.kind is :repeat and node.children is [body, redo] and child == redo {
      // Any of a redo's parallel branches could be the one that begins it.
      if node.lane != branch { return :unclear }

      sets_back = tree.lead_costs[step] == tree.lead_costs[redo] and tree.skip_costs[body] > 0
      return if sets_back and steps_inside(tree, branch, name).size == 1 { :away } else { :toward }
    }

    child = parent
  }

  :toward
}
