// Why the demands that an outlook adds up are true of every plan.
part of outlook

spec fn only_adds(before: [Demand], after: [Demand], prospect: Prospect) -> Bool {
  before.size == after.size and every name, now in after {
    was = before[name]
    now.room >= was.room
      and (now.can_repeat or not was.can_repeat)
      and (prospect is :certain or now.needed == was.needed)
  }
}

// Whether a plan has each step that was added as needed, and room was added for each that it has.
spec fn covers(before: [Demand], after: [Demand], in_repeat: Bool, whole: Plan) -> Bool {
  covers_until(before, after, in_repeat, whole, :done)
}

// The same, for the steps of a plan that come before `rest`.
spec fn covers_until(
  before: [Demand],
  after: [Demand],
  in_repeat: Bool,
  whole: Plan,
  rest: Plan,
) -> Bool {
  before.size == after.size and every name, now in after {
    was = before[name]
    steps = steps_named(whole, name) - steps_named(rest, name)
    now.needed - was.needed <= steps
      and (in_repeat or now.can_repeat or steps <= now.room - was.room)
  }
}

// What's left of a plan for a sequence, without its first few children.
spec fn without_first(whole: Plan, count: Int) -> Plan {
  decreases max(count, 0)

  if count <= 0 { return whole }
  if without_first(whole, count - 1) is :then(_, _, later) { later } else { :done }
}

spec fn meets(whole: Plan, demands: [Demand]) -> Bool {
  every name, demand in demands { demand.allows(steps_named(whole, name)) }
}

spec fn Demand.allows(self, steps: Int) -> Bool {
  @needed <= steps and (@can_repeat or steps <= @room)
}

// Whether a plan costs this much, whichever future it draws on.
pub spec fn costs_at_least(
  whole: Plan,
  events: [Event],
  status: Status,
  prices: [trees.Price],
  cost: Int,
) -> Bool {
  every future: List<Event> {
    if is_future(events, status, future) and draws_on(whole, events + future) {
      cost <= price(whole, events + future, prices)
    }
  }
}

proof fn demand_is_paid_for(
  whole: Plan,
  events: [Event],
  future: [Event],
  prices: [trees.Price],
  name: Size,
  demand: Demand,
) {
  require draws_on(whole, events + future),
    name < prices.size,
    demand.allows(steps_named(whole, name))

  spec paid = price(whole, events + future, prices[..name + 1])
    - price(whole, events + future, prices[..name])
  spec to_come = events_named(events, name)

  claim paid >= 0
  claim if future.is_empty() { paid >= (demand.needed - to_come) * prices[name].skip }
  claim demand.can_repeat or paid >= (to_come - demand.room) * prices[name].extra

  counting.name_adds_to_price(whole, events + future, prices, name)
}

spec fn has_step_named(tree: Tree, id: NodeId, name: Int) -> Bool {
  any inner, node in tree.nodes {
    tree.holds(id, inner) and node.kind is :step(own) and own == name
  }
}

proof fn plan_has_own_names(
  tree: Tree,
  latest: [NodeId],
  id: NodeId,
  last: Int,
  whole: Plan,
  name: Int,
) {
  require is_plan(tree, id, last, whole) or finishes(tree, latest, id, whole)

  claim steps_named(whole, name) == 0 or has_step_named(tree, id, name)

  children = tree.nodes[id].children
  if whole is :then(at, now, later) {
    trees.child_has_its_place(tree, id, at)
    plan_has_own_names(tree, latest, children[at], at_start, now, name)
    plan_has_own_names(tree, latest, id, at, later, name)
  }

  if whole is :together(plans) {
    prove every at, branch in plans {
      steps_named(branch, name) == 0 or has_step_named(tree, id, name)
    } by {
      trees.child_has_its_place(tree, id, at)
      plan_has_own_names(tree, latest, children[at], at_start, branch, name)
    }
  }
}

spec fn can_all_repeat(tree: Tree, id: NodeId, demands: [Demand]) -> Bool {
  every name, demand in demands { demand.can_repeat or not has_step_named(tree, id, name) }
}

// Once a repeat's names are marked, there's room for all of its steps.
proof fn repeat_has_room(
  tree: Tree,
  latest: [NodeId],
  id: NodeId,
  before: [Demand],
  after: [Demand],
  whole: Plan,
) {
  require finishes(tree, latest, id, whole),
    covers(before, after, true, whole),
    only_adds(before, after, :certain)

  claim if can_all_repeat(tree, id, after) { covers(before, after, false, whole) }

  prove every name in 0..after.size {
    steps_named(whole, name) == 0 or has_step_named(tree, id, name)
  } by {
    plan_has_own_names(tree, latest, id, at_start, whole, name)
  }
}
