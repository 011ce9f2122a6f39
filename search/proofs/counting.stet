// Splits a plan's price by step name.
import ../../model/traces { Status }
import ../../model/tree as trees { NameId, Price, Tree }
import ../basics { Event }
import ./plan { Plan, draws_on, matches_of, net, price }

// The number of a plan's steps that have a name, whether they're matched or skipped.
pub spec fn steps_named(whole: Plan, name: Int) -> Int {
  claim result >= 0

  match whole {
    :done => 0
    :skipped(own) => if own == name { 1 } else { 0 }
    :matched(event) => if event.name == name { 1 } else { 0 }
    :then(_, now, later) => steps_named(now, name) + steps_named(later, name)
    :together(plans) => plans.sum(branch => steps_named(branch, name))
  }
}

pub spec fn events_named(events: [Event], name: Int) -> Int {
  events.count(event => event.name == name)
}

spec fn matched_in(whole: Plan) -> [Event] {
  match whole {
    :done | :skipped(_) => []
    :matched(event) => [event]
    :then(_, now, later) => matched_in(now) + matched_in(later)
    :together(plans) => plans.flat_map(branch => matched_in(branch))
  }
}

spec fn size_of(whole: Plan) -> Int {
  claim result >= 1

  match whole {
    :done | :skipped(_) | :matched(_) => 1
    :then(_, now, later) => 1 + size_of(now) + size_of(later)
    :together(plans) => 1 + plans.sum(branch => size_of(branch))
  }
}

// Two smaller plans that have all of a plan's steps between them.
spec fn halves_of(whole: Plan) -> (Plan, Plan)? {
  match whole {
    :then(_, now, later) => (now, later)
    :together(plans) if plans.size > 0 =>
      (Plan.together(plans[..plans.size - 1]), plans[plans.size - 1])
    else => none
  }
}

proof fn matches_are_listed(whole: Plan, event: Event) {
  decreases size_of(whole)

  claim matches_of(whole, event) == matched_in(whole).count_of(event)

  if halves_of(whole) is some((first, second)) {
    matches_are_listed(first, event)
    matches_are_listed(second, event)
  }
}

proof fn name_adds_to_net(whole: Plan, prices: [Price], name: NameId) {
  require name < prices.size
  decreases size_of(whole)

  spec matched = events_named(matched_in(whole), name)
  spec skipped = steps_named(whole, name) - matched

  claim skipped >= 0
  claim net(whole, prices[..name + 1])
    == net(whole, prices[..name]) + skipped * prices[name].skip - matched * prices[name].extra

  if halves_of(whole) is some((first, second)) {
    name_adds_to_net(first, prices, name)
    name_adds_to_net(second, prices, name)
    prove matched_in(whole) == matched_in(first) + matched_in(second)
    prove steps_named(whole, name) == steps_named(first, name) + steps_named(second, name)
  }
}

proof fn no_more_are_matched(matched: [Event], events: [Event], name: NameId) {
  require every event: Event { matched.count_of(event) <= events.count_of(event) }
  decreases matched.size

  claim events_named(matched, name) <= events_named(events, name)

  if matched.last() is some(last) {
    at = events.find(last) else 0
    no_more_are_matched(matched[..matched.size - 1], events.without(at), name)
  }
}

// Whichever a plan has more of, steps or events, the difference has to be paid for.
pub proof fn name_adds_to_price(whole: Plan, events: [Event], prices: [Price], name: NameId) {
  require draws_on(whole, events), name < prices.size

  spec matched = events_named(matched_in(whole), name)
  spec skipped = steps_named(whole, name) - matched
  spec extra = events_named(events, name) - matched

  claim skipped >= 0 and extra >= 0
  claim price(whole, events, prices[..name + 1])
    == price(whole, events, prices[..name])
      + skipped * prices[name].skip
      + extra * prices[name].extra

  prove every event: Event { matched_in(whole).count_of(event) <= events.count_of(event) } by {
    matches_are_listed(whole, event)
  }

  no_more_are_matched(matched_in(whole), events, name)
  name_adds_to_net(whole, prices, name)
  name_adds_to_extras(events, prices, name)
}

proof fn name_adds_to_extras(events: [Event], prices: [Price], name: NameId) {
  require name < prices.size
  decreases events.size

  claim plan.all_extra(events, prices[..name + 1])
    == plan.all_extra(events, prices[..name]) + events_named(events, name) * prices[name].extra

  if events.size > 0 { name_adds_to_extras(events[..events.size - 1], prices, name) }
}

pub proof fn no_names_cost_nothing(whole: Plan, events: [Event]) {
  decreases size_of(whole)

  claim net(whole, []) == 0 and price(whole, events, []) == 0

  if halves_of(whole) is some((first, second)) {
    no_names_cost_nothing(first, events)
    no_names_cost_nothing(second, events)
  }
}

// Making some names free never raises a plan's price, and never takes it below zero.
pub proof fn free_names_cost_less(
  whole: Plan,
  events: [Event],
  lower: [Price],
  prices: [Price],
  names: Size,
) {
  require draws_on(whole, events), names <= prices.size, lower.size == prices.size
  require every name, each in lower { each == prices[name] or (each.skip == 0 and each.extra == 0) }
  decreases names

  claim 0 <= price(whole, events, lower[..names]) <= price(whole, events, prices[..names])

  if names == 0 {
    no_names_cost_nothing(whole, events)
    return
  }

  free_names_cost_less(whole, events, lower, prices, names - 1)
  name_adds_to_price(whole, events, lower, names - 1)
  name_adds_to_price(whole, events, prices, names - 1)
}

pub proof fn zero_is_a_floor(tree: Tree, events: [Event]) {
  spec prices = tree.prices()

  claim every whole: Plan {
    if draws_on(whole, events) { price(whole, events, prices) >= 0 }
  } by {
    free_names_cost_less(whole, events, prices, prices, prices.size)
  }
}

pub proof fn zero_stays_a_floor(tree: Tree, events: [Event], status: Status) {
  claim plan.stays_a_floor(tree, events, status, 0)

  prove every future: List<Event> { plan.is_floor(tree, events + future, 0) } by {
    zero_is_a_floor(tree, events + future)
  }
}

// What the matches of events that are yet to come take off a net cost.
spec fn later_refunds(matched: [Event], events: [Event], prices: [Price]) -> Int {
  matched.sum(event => if events.has(event) { 0 } else { plan.extra_price(prices, event.name) })
}

proof fn refunds_add_up(whole: Plan, events: [Event], prices: [Price]) {
  decreases size_of(whole)

  claim plan.net_so_far(whole, events, prices)
    == net(whole, prices) + later_refunds(matched_in(whole), events, prices)

  if halves_of(whole) is some((first, second)) {
    refunds_add_up(first, events, prices)
    refunds_add_up(second, events, prices)
  }
}

proof fn refunds_were_paid(matched: [Event], events: [Event], future: [Event], prices: [Price]) {
  require every event: Event {
    events.has(event) or matched.count_of(event) <= future.count_of(event)
  }

  decreases matched.size

  claim later_refunds(matched, events, prices) <= plan.all_extra(future, prices)

  last = matched.last() else return
  if events.has(last) {
    refunds_were_paid(matched[..matched.size - 1], events, future, prices)
  } else {
    at = future.find(last) else 0
    refunds_were_paid(matched[..matched.size - 1], events, future.without(at), prices)
  }
}

// The future can only add to what a plan has cost so far.
pub proof fn future_adds_to_price(whole: Plan, events: [Event], future: [Event], prices: [Price]) {
  require draws_on(whole, events + future)

  claim plan.all_extra(events, prices) + plan.net_so_far(whole, events, prices)
    <= price(whole, events + future, prices)

  prove every event: Event {
    events.has(event) or matched_in(whole).count_of(event) <= future.count_of(event)
  } by {
    matches_are_listed(whole, event)
  }

  refunds_add_up(whole, events, prices)
  refunds_were_paid(matched_in(whole), events, future, prices)
}
