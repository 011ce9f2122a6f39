// Shows that whichever step a plan matches next, Progress.advances_to has a way to it, or to its
// twin, which costs no more than the plan skips on the way.
import ../../model/tree as trees { NodeId, Tree }
import ../basics { Event }
import ./finishing { cost_left, finish_each, finishes, has_begun, is_current, is_level_with_twin }
import ./plan { Plan, at_start, is_plan, matches_of, net, takes }

// An advance after which `step` is the only latest step inside the part `scope`.
pub spec data Way { step: NodeId, scope: NodeId, cost: Int }

pub spec fn latest_after(tree: Tree, latest: [NodeId], scope: NodeId, step: NodeId) -> [NodeId] {
  opaque

  claim every other: NodeId {
    result.has(other) == (other == step or (latest.has(other) and not tree.holds(scope, other)))
  }

  latest.filter(other => other < scope)
    + [step]
    + latest.filter(other => other >= scope and not tree.holds(scope, other))
}

// The child of a part that is or holds a step.
pub spec fn child_with(tree: Tree, id: NodeId, step: NodeId) -> NodeId? {
  claim if result is some(child) {
    id < child < tree.nodes.size and tree.holds(child, step) and tree.holds(id, step)
  }

  node = try tree.nodes.get(id)
  child = try node.children.get(node.position_toward(step))
  proof trees.child_has_its_place(tree, id, node.position_toward(step))
  if tree.holds(child, step) { child } else { none }
}

// Whether a step is in a part, and in the first of any twins there.
pub spec fn can_open(tree: Tree, id: NodeId, step: NodeId) -> Bool {
  decreases max(tree.nodes.size - id, 0)
  claim if result { tree.holds(id, step) }

  child = child_with(tree, id, step) else return id == step and tree.holds(id, step)
  tree.nodes[child].twin is none and can_open(tree, child, step)
}

// The cost of skipping to a step, once the child at `last` has been done, if it can still be
// reached.
pub spec fn cost_to_reach(tree: Tree, id: NodeId, last: Int, step: NodeId) -> Reach {
  node = tree.nodes.get(id) else return :out_of_reach
  from = node.children.get(last) else return :costing(tree.lead_cost(step) - tree.lead_cost(id))
  child = child_with(tree, id, step) else return :out_of_reach
  lead = tree.lead_cost(step) - tree.lead_cost(child)
  match node.kind {
    :sequence if child > from =>
      :costing(tree.lead_cost(step) - tree.lead_cost(from) - tree.skip_cost(from))
    :repeat if child != from => :costing(lead)
    :repeat => :costing(lead + tree.skip_cost(node.children.get(1 - last) else id))
    else => :out_of_reach
  }
}

pub spec type Reach = out_of_reach | costing(Int)

// Whether a way starts a child afresh, in a part that has begun.
pub spec fn enters(tree: Tree, latest: [NodeId], id: NodeId, child: NodeId, way: Way) -> Bool {
  if not has_begun(tree, latest, id) { return false }
  if tree.nodes[id].kind is :parallel {
    return not has_begun(tree, latest, child)
      and way.scope == child
      and way.cost == tree.lead_cost(way.step) - tree.lead_cost(child)
  }

  at = finishing.current_position(tree, latest, id)
  is_current(tree, latest, id, at)
    and way.scope == id
    and cost_to_reach(tree, id, at, way.step) is :costing(cost)
    and way.cost == cost_left(tree, latest, tree.nodes[id].children[at]) + cost
}

// Whether the search has to try a way that's inside a part.
pub spec fn is_offered(tree: Tree, latest: [NodeId], id: NodeId, way: Way) -> Bool {
  decreases max(tree.nodes.size - id, 0)

  child = child_with(tree, id, way.step) else return false
  if is_level_with_twin(tree, latest, child) { return false }
  (can_open(tree, child, way.step) and enters(tree, latest, id, child, way))
    or is_offered(tree, latest, child, way)
}

// Whether a plan matches an event once, and none before it.
pub spec fn is_next(whole: Plan, event: Event) -> Bool {
  matches_of(whole, event) == 1 and every other: Event {
    if takes(whole, other) { event.position <= other.position }
  }
}

// Whether `rest` is what's left of a plan after it has skipped at least `cost` and matched an
// event.
pub spec fn is_rest(tree: Tree, whole: Plan, event: Event, cost: Int, rest: Plan) -> Bool {
  prices = tree.prices()
  cost + net(rest, prices) <= net(whole, prices) + plan.extra_price(prices, event.name)
    and every other: Event {
      matches_of(rest, other) == matches_of(whole, other) - if other == event { 1 } else { 0 }
    }
}

pub spec fn can_match(tree: Tree, step: NodeId, event: Event) -> Bool {
  tree.nodes.get(step)?.kind == :step(event.name)
}

spec fn takes_nothing(whole: Plan) -> Bool {
  every event: Event { not takes(whole, event) }
}

proof fn next_is_in_one_turn(at: Int, now: Plan, later: Plan, event: Event) {
  require is_next(:then(at, now, later), event), plan.precedes(now, later)

  claim if takes(now, event) {
    is_next(now, event)
  } else {
    is_next(later, event) and takes_nothing(now)
  }
}

spec fn branch_with(plans: List<Plan>, event: Event) -> Int {
  opaque

  require is_next(:together(plans), event)
  claim 0 <= result < plans.size and is_next(plans[result], event)

  at = plans.find_where(branch => takes(branch, event)) else 0
  proof plan.branch_takes_no_more(plans, at)
  at
}

// The first step that a plan matches in a part, and a plan for what's then left of that part.
pub spec fn opening(
  tree: Tree,
  id: NodeId,
  last: Int,
  whole: Plan,
  event: Event,
) -> (NodeId, Plan) {
  opaque

  require is_plan(tree, id, last, whole), is_next(whole, event)
  claim opens(tree, id, last, whole, event, result.0, result.1)

  proof trees.node_has_its_shape(tree, id)

  children = tree.nodes[id].children
  match whole {
    :then(at, now, later) => {
      proof next_is_in_one_turn(at, now, later, event)
      if not takes(now, event) {
        (step, rest) = opening(tree, id, at, later, event)
        proof opens_later(tree, id, last, at, now, later, event, step, rest)
        return (step, rest)
      }

      (step, rest) = opening(tree, children[at], at_start, now, event)
      proof opens_now(tree, id, last, at, now, later, event, step, rest)
      (step, :then(at, rest, later))
    }
    :together(plans) => {
      own = branch_with(plans, event)
      (swapped, at) = finishing.given_to_first_twin(tree, [], id, plans, own)
      (step, rest) = opening(tree, children[at], at_start, plans[own], event)
      proof opens_branch(tree, id, swapped, at, event, step, rest)
      (step, :together(swapped.with_item_at(at, rest)))
    }
    else => (id, :done)
  }
}

pub spec fn opens(
  tree: Tree,
  id: NodeId,
  last: Int,
  whole: Plan,
  event: Event,
  step: NodeId,
  rest: Plan,
) -> Bool {
  can_match(tree, step, event)
    and can_open(tree, id, step)
    and finishes(tree, [step], id, rest)
    and cost_to_reach(tree, id, last, step) is :costing(cost)
    and is_rest(tree, whole, event, cost, rest)
}

proof fn opens_now(
  tree: Tree,
  id: NodeId,
  last: Int,
  at: Int,
  now: Plan,
  later: Plan,
  event: Event,
  step: NodeId,
  rest: Plan,
) {
  require is_plan(tree, id, last, :then(at, now, later))
  require opens(tree, tree.nodes[id].children[at], at_start, now, event, step, rest)

  claim opens(tree, id, last, :then(at, now, later), event, step, :then(at, rest, later))

  trees.child_has_its_place(tree, id, at)
  trees.child_holds_its_own(tree, id, at, step)
  trees.child_has_its_lead(tree, id, at)
  if last != at_start { trees.siblings_are_apart(tree, id, last, at) }
}

proof fn opens_later(
  tree: Tree,
  id: NodeId,
  last: Int,
  at: Int,
  now: Plan,
  later: Plan,
  event: Event,
  step: NodeId,
  rest: Plan,
) {
  require is_plan(tree, id, last, :then(at, now, later))
  require takes_nothing(now)
  require opens(tree, id, at, later, event, step, rest)

  claim opens(tree, id, last, :then(at, now, later), event, step, rest)

  plan.idle_plan_skips_all(
    tree,
    tree.prices(),
    tree.skip_costs,
    tree.nodes[id].children[at],
    at_start,
    now,
  )
  reach_goes_back(tree, id, last, at, step)
}

proof fn reach_goes_back(tree: Tree, id: NodeId, last: Int, at: Int, step: NodeId) {
  require id < tree.nodes.size

  spec node = tree.nodes[id]

  require at_start <= last < node.children.size, plan.may_follow(node, last, at)

  claim if cost_to_reach(tree, id, at, step) is :costing(shorter) {
    cost_to_reach(tree, id, last, step) is :costing(longer)
      and longer <= shorter + tree.skip_cost(node.children[at])
  }

  if child_with(tree, id, step) is none { return }
  own = node.position_toward(step)
  prove every inner in 0..tree.nodes.size { tree.skip_cost(inner) >= 0 }

  trees.node_has_its_shape(tree, id)
  trees.child_has_its_lead(tree, id, own)
  if last != at_start { trees.siblings_are_apart(tree, id, last, at) }
}

proof fn opens_branch(
  tree: Tree,
  id: NodeId,
  plans: List<Plan>,
  at: Int,
  event: Event,
  step: NodeId,
  rest: Plan,
) {
  require finish_each(tree, [], id, plans), 0 <= at < plans.size

  spec branch = tree.nodes[id].children[at]

  require not is_level_with_twin(tree, [], branch),
    opens(tree, branch, at_start, plans[at], event, step, rest)

  claim opens(
    tree,
    id,
    at_start,
    :together(plans),
    event,
    step,
    :together(plans.with_item_at(at, rest)),
  )

  trees.child_holds_its_own(tree, id, at, step)
  trees.child_has_its_lead(tree, id, at)
  other_branches_stay(tree, [], [step], id, plans, at, rest)
}

proof fn other_branches_stay(
  tree: Tree,
  latest: [NodeId],
  next: [NodeId],
  id: NodeId,
  plans: List<Plan>,
  at: Int,
  rest: Plan,
) {
  require finish_each(tree, latest, id, plans), 0 <= at < plans.size

  spec children = tree.nodes[id].children

  require finishes(tree, next, children[at], rest), has_begun(tree, next, children[at])
  require every step: NodeId {
    tree.holds(children[at], step) or latest.has(step) == next.has(step)
  }

  claim finishes(tree, next, id, :together(plans.with_item_at(at, rest)))

  trees.child_has_its_place(tree, id, at)
  prove every other, branch in plans {
    if other != at { finishes(tree, next, children[other], branch) }
  } by {
    trees.siblings_are_apart(tree, id, at, other)
    finishing.plan_suits_level_part(tree, latest, children[other], next, children[other], branch)
  }
}

proof fn rest_of_branches(
  tree: Tree,
  plans: List<Plan>,
  at: Int,
  event: Event,
  cost: Int,
  rest: Plan,
) {
  require 0 <= at < plans.size, is_rest(tree, plans[at], event, cost, rest)

  claim is_rest(tree, :together(plans), event, cost, :together(plans.with_item_at(at, rest)))
}

// The way in which a plan goes on in a part that has begun, and a plan for what's then left of it.
pub spec fn next_way(
  tree: Tree,
  latest: [NodeId],
  id: NodeId,
  whole: Plan,
  event: Event,
) -> (Way, Plan) {
  opaque

  require has_begun(tree, latest, id), finishes(tree, latest, id, whole), is_next(whole, event)
  claim goes_on(tree, latest, id, whole, event, result.0, result.1)

  children = tree.nodes[id].children
  match whole {
    :then(at, now, later) => {
      proof next_is_in_one_turn(at, now, later, event)
      if not takes(now, event) { return way_across(tree, latest, id, at, now, later, event) }

      (way, rest) = next_way(tree, latest, children[at], now, event)
      proof goes_on_now(tree, latest, id, at, now, later, event, way, rest)
      (way, :then(at, rest, later))
    }
    :together(plans) => {
      own = branch_with(plans, event)
      (swapped, at) = finishing.given_to_first_twin(tree, latest, id, plans, own)
      if not has_begun(tree, latest, children[at]) {
        return way_into_branch(tree, latest, id, swapped, at, event)
      }

      (way, rest) = next_way(tree, latest, children[at], plans[own], event)
      proof goes_on_in_branch(tree, latest, id, swapped, at, event, way, rest)
      (way, :together(swapped.with_item_at(at, rest)))
    }
    else => (Way { step: id, scope: id, cost: 0 }, :done)  // No such plan has a next event.
  }
}

pub spec fn goes_on(
  tree: Tree,
  latest: [NodeId],
  id: NodeId,
  whole: Plan,
  event: Event,
  way: Way,
  rest: Plan,
) -> Bool {
  can_match(tree, way.step, event)
    and is_offered(tree, latest, id, way)
    and tree.holds(id, way.step)
    and tree.holds(way.scope, way.step)
    and id <= way.scope
    and tree.nodes[way.scope].end <= tree.nodes[id].end
    and finishes(tree, latest_after(tree, latest, way.scope, way.step), id, rest)
    and is_rest(tree, whole, event, way.cost, rest)
}

proof fn goes_on_now(
  tree: Tree,
  latest: [NodeId],
  id: NodeId,
  at: Int,
  now: Plan,
  later: Plan,
  event: Event,
  way: Way,
  rest: Plan,
) {
  require has_begun(tree, latest, id), finishes(tree, latest, id, :then(at, now, later))
  require goes_on(tree, latest, tree.nodes[id].children[at], now, event, way, rest)

  claim goes_on(tree, latest, id, :then(at, now, later), event, way, :then(at, rest, later))

  trees.child_has_its_place(tree, id, at)
  trees.child_holds_its_own(tree, id, at, way.step)
}

spec fn way_across(
  tree: Tree,
  latest: [NodeId],
  id: NodeId,
  at: Int,
  now: Plan,
  later: Plan,
  event: Event,
) -> (Way, Plan) {
  opaque

  require has_begun(tree, latest, id), finishes(tree, latest, id, :then(at, now, later))
  require takes_nothing(now), is_next(later, event)
  claim goes_on(tree, latest, id, :then(at, now, later), event, result.0, result.1)

  current = tree.nodes[id].children[at]
  (step, rest) = opening(tree, id, at, later, event)
  between = if cost_to_reach(tree, id, at, step) is :costing(cost) { cost } else { 0 }
  way = Way { step, scope: id, cost: cost_left(tree, latest, current) + between }
  proof finishing.current_is_found(tree, latest, id, at)
  proof finishing.idle_plan_skips_what_is_left(tree, latest, current, now)
  proof trees.child_has_its_place(tree, id, tree.nodes[id].position_toward(step))
  prove is_offered(tree, latest, id, way)
  prove latest_after(tree, latest, id, step).has(step)
  proof finishing.plan_suits_level_part(
    tree,
    [step],
    id,
    latest_after(tree, latest, id, step),
    id,
    rest,
  )
  (way, rest)
}

proof fn goes_on_in_branch(
  tree: Tree,
  latest: [NodeId],
  id: NodeId,
  plans: List<Plan>,
  at: Int,
  event: Event,
  way: Way,
  rest: Plan,
) {
  require finish_each(tree, latest, id, plans), 0 <= at < plans.size

  spec branch = tree.nodes[id].children[at]

  require not is_level_with_twin(tree, latest, branch),
    goes_on(tree, latest, branch, plans[at], event, way, rest)

  claim goes_on(
    tree,
    latest,
    id,
    :together(plans),
    event,
    way,
    :together(plans.with_item_at(at, rest)),
  )

  next = latest_after(tree, latest, way.scope, way.step)
  trees.child_has_its_place(tree, id, at)
  trees.child_holds_its_own(tree, id, at, way.step)
  other_branches_stay(tree, latest, next, id, plans, at, rest)
}

spec fn way_into_branch(
  tree: Tree,
  latest: [NodeId],
  id: NodeId,
  plans: List<Plan>,
  at: Int,
  event: Event,
) -> (Way, Plan) {
  opaque

  require has_begun(tree, latest, id), finish_each(tree, latest, id, plans), 0 <= at < plans.size
  require not is_level_with_twin(tree, latest, tree.nodes[id].children[at]),
    not has_begun(tree, latest, tree.nodes[id].children[at]),
    is_next(plans[at], event)
  claim goes_on(tree, latest, id, :together(plans), event, result.0, result.1)

  branch = tree.nodes[id].children[at]
  (step, rest) = opening(tree, branch, at_start, plans[at], event)
  way = Way { step, scope: branch, cost: tree.lead_cost(step) - tree.lead_cost(branch) }
  next = latest_after(tree, latest, branch, step)
  proof trees.child_has_its_place(tree, id, at)
  proof trees.child_holds_its_own(tree, id, at, step)
  prove next.has(step)
  proof finishing.plan_suits_level_part(tree, [step], branch, next, branch, rest)
  proof other_branches_stay(tree, latest, next, id, plans, at, rest)
  proof rest_of_branches(tree, plans, at, event, way.cost, rest)
  (way, :together(plans.with_item_at(at, rest)))
}

// Whether the search has to try a way.
pub spec fn is_tried(tree: Tree, latest: [NodeId], way: Way) -> Bool {
  if not latest.is_empty() { return is_offered(tree, latest, trees.root, way) }
  can_open(tree, trees.root, way.step)
    and way.scope == trees.root
    and way.cost == tree.lead_cost(way.step)
}

// No way is tried in a branch that's level with its twin.
pub proof fn tried_way_is_clear(tree: Tree, latest: [NodeId], id: NodeId, way: Way) {
  require is_tried(tree, latest, way), tree.holds(id, way.step)
  decreases id

  claim can_open(tree, id, way.step) or is_offered(tree, latest, id, way)
  claim id == trees.root or not is_level_with_twin(tree, latest, id)

  if id == trees.root { return }
  child_is_found(tree, id, way.step)
  if tree.nodes[id].parent is some(parent) { tried_way_is_clear(tree, latest, parent, way) }
}

pub proof fn child_is_found(tree: Tree, id: NodeId, step: NodeId) {
  require tree.holds(id, step)

  claim if tree.nodes[id].parent is some(parent) {
    child_with(tree, parent, step) == id
  } else {
    id == trees.root
  }

  if id == trees.root { return }
  trees.node_has_a_parent(tree, id)
  if tree.nodes[id].parent is some(parent) {
    trees.child_holds_its_own(tree, parent, tree.nodes[parent].position_toward(id), step)
  }
}

// The way in which a plan for the whole procedure goes on, and a plan for what's then left.
pub spec fn tried_way(tree: Tree, latest: [NodeId], whole: Plan, event: Event) -> (Way, Plan) {
  opaque

  require latest.all(step => step < tree.nodes.size),
    finishes(tree, latest, trees.root, whole),
    is_next(whole, event)
  claim is_tried(tree, latest, result.0) and can_match(tree, result.0.step, event)
  claim finishes(
    tree,
    latest_after(tree, latest, result.0.scope, result.0.step),
    trees.root,
    result.1,
  )
  claim is_rest(tree, whole, event, result.0.cost, result.1)

  proof trees.root_holds_all(tree)

  if latest.first() is some(first) {
    prove tree.holds(trees.root, first)
    return next_way(tree, latest, trees.root, whole, event)
  }

  (step, rest) = opening(tree, trees.root, at_start, whole, event)
  prove latest_after(tree, latest, trees.root, step) == [step]
  (Way { step, scope: trees.root, cost: tree.lead_cost(step) }, rest)
}
