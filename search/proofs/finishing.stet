// What it means for a plan to finish a run that has made some progress.
import ../../model/tree as trees { NodeId, Tree }
import ../basics { Event }
import ./plan { Plan, at_start, cost_after, is_idle, is_plan, matches_of, net, precedes }

pub spec fn has_begun(tree: Tree, latest: [NodeId], id: NodeId) -> Bool {
  any step in latest { tree.holds(id, step) }
}

// Whether a child holds all of the latest steps that are in its parent.
pub spec fn is_current(tree: Tree, latest: [NodeId], id: NodeId, at: Int) -> Bool {
  child = tree.nodes.get(id)?.children.get(at) else return false
  every step in latest { tree.holds(id, step) == tree.holds(child, step) }
}

// Whether a plan carries out what's left of a part.
pub spec fn finishes(tree: Tree, latest: [NodeId], id: NodeId, plan: Plan) -> Bool {
  node = tree.nodes.get(id) else return false
  if not has_begun(tree, latest, id) { return is_plan(tree, id, at_start, plan) }
  match plan {
    :done => node.kind is :step(_)
    :skipped(_) | :matched(_) => false
    :then(at, now, later) => is_current(tree, latest, id, at)
      and finishes(tree, latest, node.children[at], now)
      and is_plan(tree, id, at, later)
      and precedes(now, later)
    :together(plans) => node.kind is :parallel
      and plans.size == node.children.size
      and every at, branch in plans { finishes(tree, latest, node.children[at], branch) }
  }
}

pub spec fn finish_each(tree: Tree, latest: [NodeId], id: NodeId, plans: [Plan]) -> Bool {
  node = tree.nodes.get(id) else return false
  node.kind is :parallel
    and plans.size == node.children.size
    and every at, branch in plans { finishes(tree, latest, node.children[at], branch) }
}

// Whether two parts have got equally far, each by its own list of latest steps.
pub spec fn are_level(
  tree: Tree,
  latest: [NodeId],
  id: NodeId,
  others: [NodeId],
  other: NodeId,
) -> Bool {
  every step in latest {
    if tree.holds(id, step) {
      any same in others { same - other == step - id }
    }
  }
    and every same in others {
      if tree.holds(other, same) {
        any step in latest { same - other == step - id }
      }
    }
}

pub spec fn is_level_with_twin(tree: Tree, latest: [NodeId], id: NodeId) -> Bool {
  tree.nodes.get(id)?.twin is some(twin) and are_level(tree, latest, id, latest, twin)
}

proof fn plan_suits_equal_part(tree: Tree, id: NodeId, other: NodeId, last: Int, plan: Plan) {
  require is_plan(tree, id, last, plan),
    id < tree.nodes.size and tree.has_part(other, tree.nodes[id].source)

  claim is_plan(tree, other, last, plan)

  trees.equal_parts_are_alike(tree, id, other)
  children = tree.nodes[id].children
  twins = tree.nodes[other].children
  if plan is :then(at, now, later) {
    plan_suits_equal_part(tree, children[at], twins[at], at_start, now)
    plan_suits_equal_part(tree, id, other, at, later)
  }

  if plan is :together(plans) {
    prove every at, branch in plans { is_plan(tree, twins[at], at_start, branch) } by {
      plan_suits_equal_part(tree, children[at], twins[at], at_start, branch)
    }
  }
}

// A plan finishes any equal part that has got equally far. That includes its own, whatever has
// happened elsewhere.
pub proof fn plan_suits_level_part(
  tree: Tree,
  latest: [NodeId],
  id: NodeId,
  others: [NodeId],
  other: NodeId,
  plan: Plan,
) {
  require finishes(tree, latest, id, plan),
    id < tree.nodes.size and tree.has_part(other, tree.nodes[id].source)
  require are_level(tree, latest, id, others, other)

  claim finishes(tree, others, other, plan)

  trees.equal_parts_are_alike(tree, id, other)
  children = tree.nodes[id].children
  twins = tree.nodes[other].children
  if not has_begun(tree, latest, id) {
    plan_suits_equal_part(tree, id, other, at_start, plan)
    return
  }

  if plan is :then(at, now, later) {
    children_are_level(tree, latest, id, others, other, at)
    plan_suits_level_part(tree, latest, children[at], others, twins[at], now)
  }

  if plan is :together(plans) {
    prove every at, branch in plans { finishes(tree, others, twins[at], branch) } by {
      children_are_level(tree, latest, id, others, other, at)
      plan_suits_level_part(tree, latest, children[at], others, twins[at], branch)
    }
  }
}

proof fn children_are_level(
  tree: Tree,
  latest: [NodeId],
  id: NodeId,
  others: [NodeId],
  other: NodeId,
  at: Int,
) {
  require id < tree.nodes.size and tree.has_part(other, tree.nodes[id].source)
  require are_level(tree, latest, id, others, other)
  require 0 <= at < tree.nodes[id].children.size, at < tree.nodes[other].children.size

  claim are_level(tree, latest, tree.nodes[id].children[at], others, tree.nodes[other].children[at])
  claim if is_current(tree, latest, id, at) { is_current(tree, others, other, at) }

  trees.equal_parts_are_alike(tree, id, other)
  trees.equal_parts_are_alike(tree, tree.nodes[id].children[at], tree.nodes[other].children[at])
  trees.child_has_its_place(tree, id, at)
}

// Level twins can swap their plans. This does so until the one at a position is with the first of
// them, and returns the plans and that position.
pub spec fn given_to_first_twin(
  tree: Tree,
  latest: [NodeId],
  id: NodeId,
  plans: List<Plan>,
  at: Int,
) -> (List<Plan>, Int) {
  opaque

  require finish_each(tree, latest, id, plans), 0 <= at < plans.size
  decreases at

  claim finish_each(tree, latest, id, result.0)
    and result.0.get(result.1) == plans[at]
    and not is_level_with_twin(tree, latest, tree.nodes[id].children[result.1])
  claim net(:together(result.0), tree.prices()) == net(:together(plans), tree.prices())
  claim every event: Event {
    matches_of(:together(result.0), event) == matches_of(:together(plans), event)
  }

  children = tree.nodes[id].children
  if not is_level_with_twin(tree, latest, children[at]) { return (plans, at) }
  proof trees.child_has_its_place(tree, id, at)
  other = children[..at].find_where(child => child == tree.nodes[children[at]].twin) else 0
  proof plan_suits_level_part(tree, latest, children[at], latest, children[other], plans[at])
  proof plan_suits_level_part(tree, latest, children[other], latest, children[at], plans[other])
  given_to_first_twin(
    tree,
    latest,
    id,
    plans.with_item_at(at, plans[other]).with_item_at(other, plans[at]),
    other,
  )
}

// The position of the child that holds the first of a part's latest steps.
pub spec fn current_position(tree: Tree, latest: [NodeId], id: NodeId) -> Int {
  first = latest.first_where(step => tree.holds(id, step)) else return at_start
  tree.nodes[id].position_toward(first)
}

pub proof fn current_is_found(tree: Tree, latest: [NodeId], id: NodeId, at: Int) {
  require has_begun(tree, latest, id), is_current(tree, latest, id, at)

  claim current_position(tree, latest, id) == at

  if latest.first_where(step => tree.holds(id, step)) is some(first) {
    trees.child_holds_its_own(tree, id, at, first)
  }
}

// What Progress.cost_to_finish works out.
pub spec fn cost_left(tree: Tree, latest: [NodeId], id: NodeId) -> Int {
  decreases (max(tree.nodes.size - id, 0), 1, 0)

  if not has_begun(tree, latest, id) { return tree.skip_cost(id) }
  node = tree.nodes[id]
  if node.kind is :step(_) { return 0 }
  if node.kind is :parallel {
    return cost_left_in_branches(tree, latest, id, node.children.size)
  }

  at = current_position(tree, latest, id)
  current = node.children.get(at) else return 0
  proof trees.child_has_its_place(tree, id, at)
  cost_left(tree, latest, current) + cost_after(tree, tree.skip_costs, id, at)
}

spec fn cost_left_in_branches(tree: Tree, latest: [NodeId], id: NodeId, count: Int) -> Int {
  decreases (max(tree.nodes.size - id, 0), 0, max(count, 0))

  branch = tree.nodes.get(id)?.children.get(count - 1) else return 0
  proof trees.child_has_its_place(tree, id, count - 1)
  cost_left_in_branches(tree, latest, id, count - 1) + cost_left(tree, latest, branch)
}

pub proof fn branches_add_up(tree: Tree, latest: [NodeId], id: NodeId, count: Int) {
  require id < tree.nodes.size, 0 <= count <= tree.nodes[id].children.size

  claim cost_left_in_branches(tree, latest, id, count)
    == tree.nodes[id].children[..count].sum(branch => cost_left(tree, latest, branch))
}

pub proof fn idle_plan_skips_what_is_left(tree: Tree, latest: [NodeId], id: NodeId, rest: Plan) {
  require finishes(tree, latest, id, rest), is_idle(rest, tree.prices())

  claim cost_left(tree, latest, id) <= net(rest, tree.prices())

  children = tree.nodes[id].children
  if not has_begun(tree, latest, id) {
    plan.idle_plan_skips_all(tree, tree.prices(), tree.skip_costs, id, at_start, rest)
    return
  }

  if rest is :then(at, now, later) {
    current_is_found(tree, latest, id, at)
    idle_plan_skips_what_is_left(tree, latest, children[at], now)
    plan.idle_plan_skips_all(tree, tree.prices(), tree.skip_costs, id, at, later)
  }

  if rest is :together(plans) {
    branches_add_up(tree, latest, id, children.size)
    prove every at, branch in plans {
      cost_left(tree, latest, children[at]) <= net(branch, tree.prices())
    } by {
      idle_plan_skips_what_is_left(tree, latest, children[at], branch)
    }
  }
}
