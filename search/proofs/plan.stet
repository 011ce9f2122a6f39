// A *plan* is an alignment that's arranged by the procedure's parts. It leaves out the extra
// events, and the order of the skipped steps among parallel branches, since neither affects its
// price.
//
// Every alignment has a plan (rivals.stet). Each search is proved to give a floor that no plan's
// price is below.
//
// An open trace's floor is proved for every *future*, which is the events that are yet to come. Its
// remaining steps are just the matches of one such future.
import ../../model/traces { Status }
import ../../model/tree as trees { NameId, NodeId, Price, Tree }
import ../basics { Event, are_in_order }

pub spec type Plan =
  | done
  | skipped(NameId)
  | matched(Event)
  | then(Int, Plan, Plan)  // A child's position, its plan, and a plan for the rest of its parent.
  | together(List<Plan>)   // A plan for each parallel branch.

// The position of the child that was done last, in a part that hasn't begun.
pub const at_start = -1

// Whether a plan carries out what's left of a part, once the child at `last` has been done.
pub spec fn is_plan(tree: Tree, id: NodeId, last: Int, plan: Plan) -> Bool {
  node = tree.nodes.get(id) else return false
  if not at_start <= last < node.children.size { return false }
  match plan {
    :done => may_end(node, last)
    :skipped(name) => last == at_start and node.kind == :step(name)
    :matched(event) => last == at_start and node.kind == :step(event.name)
    :then(at, now, later) => may_follow(node, last, at)
      and is_plan(tree, node.children[at], at_start, now)
      and is_plan(tree, id, at, later)
      and precedes(now, later)
    :together(plans) => last == at_start
      and node.kind is :parallel
      and plans.size == node.children.size
      and every at, branch in plans { is_plan(tree, node.children[at], at_start, branch) }
  }
}

pub spec fn may_follow(node: trees.Node, last: Int, next: Int) -> Bool {
  0 <= next < node.children.size and match node.kind {
    :sequence => next == last + 1
    :choice => last == at_start
    :repeat => next == if last == 0 { 1 } else { 0 }
    :step(_) | :parallel => false
  }
}

pub spec fn may_end(node: trees.Node, last: Int) -> Bool {
  match node.kind {
    :sequence => last == node.children.size - 1
    :choice => last != at_start
    :repeat => last == 0
    :step(_) | :parallel => false
  }
}

// The number of times that a plan matches an event.
pub spec fn matches_of(plan: Plan, event: Event) -> Int {
  claim result >= 0

  match plan {
    :done | :skipped(_) => 0
    :matched(own) => if own == event { 1 } else { 0 }
    :then(_, now, later) => matches_of(now, event) + matches_of(later, event)
    :together(plans) => plans.sum(branch => matches_of(branch, event))
  }
}

pub spec fn takes(plan: Plan, event: Event) -> Bool { matches_of(plan, event) > 0 }

pub spec fn precedes(now: Plan, later: Plan) -> Bool {
  every first: Event {
    every second: Event {
      if takes(now, first) and takes(later, second) { first.position < second.position }
    }
  }
}

pub spec fn skip_price(prices: [Price], name: NameId) -> Int { prices.get(name)?.skip else 0 }

pub spec fn extra_price(prices: [Price], name: NameId) -> Int { prices.get(name)?.extra else 0 }

// The price of a plan's skipped steps, less what its matched events would have cost as extras.
pub spec fn net(plan: Plan, prices: [Price]) -> Int {
  match plan {
    :done => 0
    :skipped(name) => skip_price(prices, name)
    :matched(event) => -extra_price(prices, event.name)
    :then(_, now, later) => net(now, prices) + net(later, prices)
    :together(plans) => plans.sum(branch => net(branch, prices))
  }
}

// The same, if only these events have been paid for in advance, and not those that are yet to come.
pub spec fn net_so_far(plan: Plan, events: [Event], prices: [Price]) -> Int {
  match plan {
    :done => 0
    :skipped(name) => skip_price(prices, name)
    :matched(event) => if events.has(event) { -extra_price(prices, event.name) } else { 0 }
    :then(_, now, later) => net_so_far(now, events, prices) + net_so_far(later, events, prices)
    :together(plans) => plans.sum(branch => net_so_far(branch, events, prices))
  }
}

pub spec fn all_extra(events: [Event], prices: [Price]) -> Int {
  events.sum(event => extra_price(prices, event.name))
}

pub spec fn price(plan: Plan, events: [Event], prices: [Price]) -> Int {
  all_extra(events, prices) + net(plan, prices)
}

// Whether a plan only matches these events, and matches none of them twice.
pub spec fn draws_on(plan: Plan, events: [Event]) -> Bool {
  every event: Event {
    matches_of(plan, event) <= if events.has(event) { 1 } else { 0 }
  }
}

// Whether a plan aligns the events with the whole procedure.
pub spec fn explains(tree: Tree, events: [Event], plan: Plan) -> Bool {
  is_plan(tree, trees.root, at_start, plan) and draws_on(plan, events)
}

// Whether no alignment of the events costs less than this.
pub spec fn is_floor(tree: Tree, events: [Event], floor: Int) -> Bool {
  every plan: Plan {
    if explains(tree, events, plan) { floor <= price(plan, events, tree.prices()) }
  }
}

// No list that a program can hold is longer.
pub const longest_list = 1 << 48

pub spec fn is_future(events: [Event], status: Status, future: [Event]) -> Bool {
  are_in_order(events + future)
    and (status is :open or future.is_empty())
    and future.size <= longest_list
}

// Whether this is a floor however the trace goes on.
pub spec fn stays_a_floor(tree: Tree, events: [Event], status: Status, floor: Int) -> Bool {
  every future: List<Event> {
    if is_future(events, status, future) { is_floor(tree, events + future, floor) }
  }
}

// Whether a plan gains nothing by its matches, since it has none but of names that are free.
pub spec fn is_idle(plan: Plan, prices: [Price]) -> Bool {
  every event: Event {
    if takes(plan, event) { is_free(prices, event.name) }
  }
}

pub spec fn is_free(prices: [Price], name: NameId) -> Bool {
  skip_price(prices, name) == 0 and extra_price(prices, name) == 0
}

// The cost of skipping what's left of a part, once the child at `last` has been done.
pub spec fn cost_after(tree: Tree, totals: [Int], id: NodeId, last: Int) -> Int {
  node = tree.nodes.get(id) else return 0
  if not 0 <= last < node.children.size { return totals.get(id) else 0 }
  match node.kind {
    :sequence => trees.total_of(node.children[last + 1..], totals)
    :repeat if last > 0 => totals.get(node.children[0]) else 0
    else => 0
  }
}

pub proof fn idle_plan_skips_all(
  tree: Tree,
  prices: [Price],
  totals: [Int],
  id: NodeId,
  last: Int,
  plan: Plan,
) {
  require trees.are_cheapest(tree.nodes, prices, totals),
    is_plan(tree, id, last, plan),
    is_idle(plan, prices)

  claim 0 <= net(plan, prices) and cost_after(tree, totals, id, last) <= net(plan, prices)

  children = tree.nodes[id].children
  if plan is :then(at, now, later) {
    idle_plan_skips_all(tree, prices, totals, children[at], at_start, now)
    idle_plan_skips_all(tree, prices, totals, id, at, later)
  }

  if plan is :together(plans) {
    prove every at, branch in plans {
      max(0, totals.get(children[at]) else 0) <= net(branch, prices)
    } by {
      idle_plan_skips_all(tree, prices, totals, children[at], at_start, branch)
    }
  }
}

pub proof fn branch_takes_no_more(plans: List<Plan>, at: Int) {
  require 0 <= at < plans.size

  claim every event: Event {
    matches_of(plans[at], event) <= matches_of(:together(plans), event)
  }
}
