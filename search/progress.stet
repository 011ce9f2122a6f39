// How far a run has got, and how it can go on.
//
// Steps are only skipped when they stand in the way of a match, or at the very end. Putting a skip
// off never changes its cost, and it spares the search from trying skips in every order.
import ../model/tree as trees { NodeId, Tree }
import ./basics { Budget, OutOfBudget }
import ./proofs/advancing { Way, can_open, enters, is_offered, is_tried, latest_after }
import ./proofs/finishing { cost_left }

// The latest matched step in each parallel branch that has begun, sorted. Outside a parallel part
// that's a single step, and at the start it's none. A part has begun if it holds one of these.
pub data Progress { latest: List<NodeId> = [] }

pub spec fn Progress.is_valid(self, tree: Tree) -> Bool {
  every j, step in @latest {
    step < tree.nodes.size and every i in 0..j { @latest[i] < step }
  }
}

// A way to reach a step: what it skips, and the repeat that it goes around, if any.
pub data Advance { progress: Progress, cost: Int, again: NodeId? = none }

pub spec fn Advance.goes_by(self, tree: Tree, from: Progress, way: Way) -> Bool {
  @cost == way.cost
    and @progress.is_valid(tree)
    and @progress.latest == latest_after(tree, from.latest, way.scope, way.step)
}

// The charge for each part that's looked at, on the way up from a step or down to what's left.
const work_per_part = 1

// Returns the latest steps that are inside a part.
pub fn Progress.inside(self, tree: Tree, id: NodeId) -> [NodeId] {
  claim if @is_valid(tree) {
    result.first() == @latest.first_where(step => tree.holds(id, step))
  }

  (first, end) = @span_of(tree, id)
  @latest[first..end]
}

fn Progress.span_of(self, tree: Tree, id: NodeId) -> (Int, Int) {
  claim id < tree.nodes.size and 0 <= result.0 <= @latest.size and 0 <= result.1 <= @latest.size
  claim if @is_valid(tree) {
    every at, step in @latest {
      (at < result.0) == (step < id) and (at < result.1) == (step < tree.nodes[id].end)
    }
  }

  end = tree.nodes[id].end
  (@latest.partition_point(step => step < id), @latest.partition_point(step => step < end))
}

// Returns the child that's under way in a sequence, a choice or a repeat, if that has begun.
pub fn Progress.current_child(self, tree: Tree, id: NodeId) -> NodeId? {
  tree.child_toward(id, try @inside(tree, id).first())
}

// Returns the cost of skipping what's left of a part.
// allow(may-not-terminate): each call is for a child of the part before.
pub fn Progress.cost_to_finish(self, tree: Tree, id: NodeId, edit budget: Budget) -> Int
    fails OutOfBudget {
  claim if succeeds and @is_valid(tree) { result == cost_left(tree, @latest, id) }

  budget.spend(work_per_part)
  node = tree.nodes[id]
  first = @inside(tree, id).first() else return tree.skip_costs[id]
  if node.kind is :step(_) { return 0 }

  current = tree.child_toward(id, first)
  proof trees.child_has_its_lead(tree, id, node.position_toward(first))
  proof trees.siblings_are_apart(tree, id, 0, node.position_toward(first))
  match node.kind {
    :step(_) | :choice => @cost_to_finish(tree, current, edit budget)
    :sequence =>
      @cost_to_finish(tree, current, edit budget) + lead_past(tree, id) - lead_past(tree, current)
    :parallel => node.children.sum(branch => @cost_to_finish(tree, branch, edit budget))
    :repeat => {
      body = node.children[0]
      @cost_to_finish(tree, current, edit budget)
        + if current == body { 0 } else { tree.skip_costs[body] }
    }
  }
}

// The cost of skipping a part and all that has to come before it.
fn lead_past(tree: Tree, id: NodeId) -> Int { tree.lead_costs[id] + tree.skip_costs[id] }

// Returns each way in which a step can be the next one that's matched, unless a twin can stand in.
pub fn Progress.advances_to(self, tree: Tree, step: NodeId, edit budget: Budget) -> List<Advance>
    fails OutOfBudget {
  claim if succeeds and @is_valid(tree) {
    every way: Way {
      if way.step == step and is_tried(tree, @latest, way) {
        result.any(advance => advance.goes_by(tree, self, way))
      }
    }
  }

  // Each advance starts `child` afresh, and there the first of any twins may as well go first.
  var advances = List<Advance>(), child = step, is_first_twin = true
  while tree.nodes[child].parent is some(parent) {
    invariant if step < tree.nodes.size { tree.holds(child, step) } else { child == step }
    invariant is_first_twin or not can_open(tree, child, step)
    invariant every way: Way {
      if @is_valid(tree) and way.step == step and is_offered(tree, @latest, child, way) {
        advances.any(advance => advance.goes_by(tree, self, way))
      }
    }

    proof advancing.child_is_found(tree, child, step)
    prove every way: Way {
      if way.step == step and is_tried(tree, @latest, way) {
        not finishing.is_level_with_twin(tree, @latest, child)
      }
    } by {
      advancing.tried_way_is_clear(tree, @latest, child, way)
    }

    budget.spend(work_per_part)
    if @is_level_with_twin(tree, child, edit budget) { return [] }
    if is_first_twin and @advance_into(tree, parent, child, step, edit budget) is some(advance) {
      advances.push(advance)
    }

    if tree.nodes[child].twin is not none { is_first_twin = false }
    child = parent
  }

  if @latest.is_empty() {
    advances.push(Advance { progress: Progress { latest: [step] }, cost: tree.lead_costs[step] })
  }

  advances
}

fn Progress.advance_into(
  self,
  tree: Tree,
  parent: NodeId,
  child: NodeId,
  step: NodeId,
  edit budget: Budget,
) -> Advance? fails OutOfBudget {
  proved require advancing.child_with(tree, parent, step) == child
  claim if succeeds and @is_valid(tree) {
    every way: Way {
      if way.step == step and enters(tree, @latest, parent, child, way) {
        result is some(advance) and advance.goes_by(tree, self, way)
      }
    }
  }

  spec current = finishing.current_position(tree, @latest, parent)
  proof if current >= 0 {
    trees.siblings_are_apart(tree, parent, current, tree.position_toward(parent, step))
  }

  proof trees.child_holds_its_own(tree, parent, tree.position_toward(parent, step), child)
  proof trees.child_has_its_place(tree, parent, tree.position_toward(parent, step))
  if @inside(tree, child).is_empty() { return @move_across(tree, parent, child, step, edit budget) }
  if tree.nodes[parent].kind is :repeat {
    @go_around(tree, parent, child, step, edit budget)
  } else {
    none
  }
}

// If two branches are alike and have got equally far, it makes no difference which goes on. Letting
// only the first do so spares the search from trying each of them in each role.
fn Progress.is_level_with_twin(self, tree: Tree, branch: NodeId, edit budget: Budget) -> Bool
    fails OutOfBudget {
  claim if succeeds and result and @is_valid(tree) {
    finishing.is_level_with_twin(tree, @latest, branch)
  }

  twin = tree.nodes[branch].twin else return false
  own = @inside(tree, branch)
  other = @inside(tree, twin)
  if own.size != other.size { return false }
  budget.spend(own.size)
  every at, step in own { step - branch == other[at] - twin }
}

// Reaches a step in a child of a repeat that's under way, by finishing that child, skipping the
// other one and starting it afresh.
fn Progress.go_around(
  self,
  tree: Tree,
  repeat: NodeId,
  child: NodeId,
  step: NodeId,
  edit budget: Budget,
) -> Advance fails OutOfBudget {
  other = tree.nodes[repeat].children[1 - tree.position_toward(repeat, child)]
  lead = tree.lead_costs[step] - tree.lead_costs[child]
  cost = @cost_to_finish(tree, child, edit budget) + tree.skip_costs[other] + lead
  Advance { progress: @replacing(tree, repeat, step), cost, again: repeat }
}

// Reaches a step in a child that hasn't begun, from a sibling that has, if the parent allows that.
fn Progress.move_across(
  self,
  tree: Tree,
  parent: NodeId,
  child: NodeId,
  step: NodeId,
  edit budget: Budget,
) -> Advance? fails OutOfBudget {
  current = try @current_child(tree, parent)
  lead = tree.lead_costs[step] - tree.lead_costs[child]
  match tree.nodes[parent].kind {
    :step(_) | :choice => none
    :parallel => Advance { progress: @replacing(tree, child, step), cost: lead }
    :sequence => {
      if child < current { return none }
      between = tree.lead_costs[child] - lead_past(tree, current)
      cost = @cost_to_finish(tree, current, edit budget) + between + lead
      Advance { progress: @replacing(tree, parent, step), cost }
    }
    :repeat => Advance {
      progress: @replacing(tree, parent, step),
      cost: @cost_to_finish(tree, current, edit budget) + lead,
      again: if child < current { parent } else { none },
    }
  }
}

// Returns the progress in which `step` is the only latest step inside a part.
fn Progress.replacing(self, tree: Tree, id: NodeId, step: NodeId) -> Progress {
  claim if @is_valid(tree) and tree.holds(id, step) {
    result.is_valid(tree) and result.latest == latest_after(tree, @latest, id, step)
  }

  (first, end) = @span_of(tree, id)
  proof trees.node_has_its_shape(tree, id)
  prove if @is_valid(tree) {
    @latest.filter(other => other < id) == @latest[..first]
      and @latest.filter(other => other >= id and not tree.holds(id, other)) == @latest[end..]
  }

  var latest = List<NodeId>()
  latest.reserve(@latest.size + 1)
  latest.extend(@latest[..first])
  latest.push(step)
  latest.extend(@latest[end..])
  Progress { latest }
}
