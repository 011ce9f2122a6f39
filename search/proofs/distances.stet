// The edit distance between a trace and a plain sequence, and why no plan's price is below it.
import ../../model/traces { Status }
import ../../model/tree as trees { NodeId, Price, Tree }
import ../band { Turn }
import ../basics { Event, are_in_order }
import ./plan { Plan, all_extra, at_start, extra_price, is_plan, net, stays_a_floor, takes }

// The lowest cost at which the first `taken` events pass the first `passed` steps.
pub spec fn distance(
  prices: [Price],
  turns: [Turn],
  events: [Event],
  taken: Int,
  passed: Int,
) -> Int {
  decreases max(taken, 0) + max(passed, 0)

  event = events.get(taken - 1) else {
    last = turns.get(passed - 1) else return 0
    return distance(prices, turns, events, taken, passed - 1) + last.skip_cost
  }

  extra = distance(prices, turns, events, taken - 1, passed) + extra_price(prices, event.name)
  turn = turns.get(passed - 1) else return extra
  unmatched = min(extra, distance(prices, turns, events, taken, passed - 1) + turn.skip_cost)
  if turn.name != event.name { return unmatched }
  min(unmatched, distance(prices, turns, events, taken - 1, passed - 1))
}

pub spec fn steps_before(tree: Tree, id: Int) -> Int {
  decreases max(id, 0)
  claim result >= 0

  previous = tree.nodes.get(id - 1) else return 0
  steps_before(tree, id - 1) + if previous.kind is :step(_) { 1 } else { 0 }
}

// Whether the nodes before `end` are all sequences or steps, and these are their turns.
pub spec fn are_turns(tree: Tree, turns: [Turn], end: Int) -> Bool {
  turns.size == steps_before(tree, end) and every id, node in tree.nodes {
    if id < end and node.kind is not :sequence {
      turns.get(steps_before(tree, id)) is some(turn)
        and node.kind == :step(turn.name)
        and turn.skip_cost == plan.skip_price(tree.prices(), turn.name)
    }
  }
}

// The distance to where a node begins, less what the events would cost as extras.
spec fn net_distance(tree: Tree, turns: [Turn], events: [Event], taken: Int, id: Int) -> Int {
  require 0 <= taken <= events.size

  distance(tree.prices(), turns, events, taken, steps_before(tree, id))
    - all_extra(events[..taken], tree.prices())
}

// Returns how many events have been taken by the end of a plan for the nodes from `next` to the end
// of a part. The net distance grows by no more than the plan's net price on the way.
spec fn taken_after(
  tree: Tree,
  turns: [Turn],
  events: [Event],
  taken: Int,
  id: NodeId,
  last: Int,
  rest: Plan,
) -> Int {
  opaque

  require are_turns(tree, turns, tree.nodes.size), are_in_order(events), 0 <= taken <= events.size
  require is_plan(tree, id, last, rest)
  require every event: Event {
    if takes(rest, event) {
      any at in taken..events.size { events[at] == event }
    }
  }

  spec node = tree.nodes[id]
  spec next = if last == at_start { id } else { node.children.get(last + 1) else node.end }

  claim taken <= result <= events.size and (result == taken or takes(rest, events[result - 1]))
  claim net_distance(tree, turns, events, result, node.end)
    <= net_distance(tree, turns, events, taken, next) + net(rest, tree.prices())

  proof trees.node_has_its_shape(tree, id)
  match rest {
    :done | :skipped(_) | :together(_) => taken
    :matched(event) => {
      at = taken + (events[taken..].find(event) else 0)
      proof extras_are_paid_for(tree, turns, events, taken, at, id)
      at + 1
    }
    :then(at, now, later) => {
      proof trees.child_has_its_part(tree, id, at)
      proof trees.child_has_its_place(tree, id, at)
      middle = taken_after(tree, turns, events, taken, tree.nodes[id].children[at], at_start, now)
      taken_after(tree, turns, events, middle, id, at, later)
    }
  }
}

proof fn extras_are_paid_for(
  tree: Tree,
  turns: [Turn],
  events: [Event],
  from: Int,
  to: Int,
  id: Int,
) {
  require 0 <= from <= to <= events.size
  decreases to

  claim net_distance(tree, turns, events, to, id) <= net_distance(tree, turns, events, from, id)

  if from < to { extras_are_paid_for(tree, turns, events, from, to - 1, id) }
}

proof fn distance_is_a_floor(tree: Tree, turns: [Turn], events: [Event], floor: Int) {
  require are_turns(tree, turns, tree.nodes.size), are_in_order(events)
  require floor <= distance(tree.prices(), turns, events, events.size, turns.size)

  claim plan.is_floor(tree, events, floor)

  prove every whole: Plan {
    if plan.explains(tree, events, whole) { floor <= plan.price(whole, events, tree.prices()) }
  } by {
    taken = taken_after(tree, turns, events, 0, trees.root, at_start, whole)
    extras_are_paid_for(tree, turns, events, taken, events.size, tree.nodes.size)
  }
}

proof fn future_changes_nothing_yet(
  prices: [Price],
  turns: [Turn],
  events: [Event],
  future: [Event],
  taken: Int,
  passed: Int,
) {
  require 0 <= taken <= events.size, 0 <= passed
  decreases taken + passed

  claim distance(prices, turns, events + future, taken, passed)
    == distance(prices, turns, events, taken, passed)

  if taken > 0 {
    future_changes_nothing_yet(prices, turns, events, future, taken - 1, passed)
  }

  if passed > 0 {
    future_changes_nothing_yet(prices, turns, events, future, taken, passed - 1)
  }

  if taken > 0 and passed > 0 {
    future_changes_nothing_yet(prices, turns, events, future, taken - 1, passed - 1)
  }
}

// Whether the events cost at least this much, however many steps they pass.
pub spec fn is_least(prices: [Price], turns: [Turn], events: [Event], floor: Int) -> Bool {
  every passed in 0..=turns.size {
    floor <= distance(prices, turns, events, events.size, passed)
  }
}

proof fn future_only_adds(
  prices: [Price],
  turns: [Turn],
  events: [Event],
  future: [Event],
  floor: Int,
  taken: Int,
  passed: Int,
) {
  require is_least(prices, turns, events, floor)
  require events.size <= taken <= events.size + future.size, 0 <= passed <= turns.size
  decreases taken + passed

  claim floor <= distance(prices, turns, events + future, taken, passed)

  if taken == events.size {
    future_changes_nothing_yet(prices, turns, events, future, taken, passed)
    return
  }

  future_only_adds(prices, turns, events, future, floor, taken - 1, passed)
  if passed > 0 {
    future_only_adds(prices, turns, events, future, floor, taken, passed - 1)
    future_only_adds(prices, turns, events, future, floor, taken - 1, passed - 1)
  }
}

pub proof fn distance_stays_a_floor(
  tree: Tree,
  turns: [Turn],
  events: [Event],
  status: Status,
  floor: Int,
) {
  spec prices = tree.prices()

  require are_turns(tree, turns, tree.nodes.size)
  require floor <= distance(prices, turns, events, events.size, turns.size)
  require status is :finished or is_least(prices, turns, events, floor)

  claim stays_a_floor(tree, events, status, floor)

  prove every future: List<Event> {
    if plan.is_future(events, status, future) { plan.is_floor(tree, events + future, floor) }
  } by {
    if status is :open {
      future_only_adds(prices, turns, events, future, floor, events.size + future.size, turns.size)
    }

    distance_is_a_floor(tree, turns, events + future, floor)
  }
}
