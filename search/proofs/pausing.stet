// Shows that a plan for a lane has cost, so far, no less than a route that enters one last item at
// a cue and pauses there.
import ../../model/tree as trees { NodeId }
import ../basics { Event }
import ../lanes as dealing { Cue, Lanes }
import ../paths { after, before }
import ./counting
import ./plan { Plan, at_start, is_plan, net, takes }
import ./routes { Stop, is_reached }

spec fn so_far(lanes: Lanes, whole: Plan) -> Int {
  plan.net_so_far(whole, lanes.events, lanes.prices)
}

// Whether each event that a plan matches is free, or is from `start` on, or is yet to come.
spec fn lies_from(lanes: Lanes, whole: Plan, start: Int) -> Bool {
  every event: Event {
    if lanes.counts(whole, event) {
      if lanes.events.has(event) {
        start <= event.position < Size.largest()
      } else {
        is_to_come(lanes, event)
      }
    }
  }
}

spec fn is_to_come(lanes: Lanes, event: Event) -> Bool {
  opaque

  every past: Event {
    if lanes.events.has(past) { past.position < event.position }
  }
}

spec fn has_begun(lanes: Lanes, whole: Plan) -> Bool {
  any event: Event { lanes.counts(whole, event) and lanes.events.has(event) }
}

// Whether no plan for a part has cost less than this so far, on the events from `start` on.
pub spec fn pauses_no_lower(lanes: Lanes, id: NodeId, start: Int, cost: Int) -> Bool {
  every whole: Plan {
    if is_plan(lanes.tree, id, at_start, whole) and lies_from(lanes, whole, start) {
      cost <= so_far(lanes, whole)
    }
  }
}

// Whether no route pauses for less than this, in an item that it enters at a cue before `now`.
pub spec fn is_lowest_pause(lanes: Lanes, lane: NodeId, start: Size, now: Size, cost: Int) -> Bool {
  opaque

  cost <= 0 and every cue: Cue {
    every entry: Stop {
      if cue.position < now and enters_at(lanes, lane, start, entry, cue) {
        pauses_no_lower(lanes, cue.item, cue.position, cost - entry.cost)
      }
    }
  }
}

pub spec fn enters_at(lanes: Lanes, lane: NodeId, start: Size, entry: Stop, cue: Cue) -> Bool {
  lanes.has_cue(lane, cue)
    and lanes.has_item(lane, cue.item)
    and is_reached(lanes, lane, start, entry)
    and entry.point == before(cue.item)
    and entry.time <= cue.position
}

pub spec fn is_past_all(lanes: Lanes, end: Size) -> Bool {
  end == Size.largest() or lanes.events.all(event => event.position < end)
}

proof fn nothing_is_refunded_yet(lanes: Lanes, whole: Plan) {
  require not has_begun(lanes, whole)

  claim so_far(lanes, whole) >= 0

  if whole is :then(_, now, later) {
    nothing_is_refunded_yet(lanes, now)
    nothing_is_refunded_yet(lanes, later)
  }

  if whole is :together(plans) {
    prove every at, branch in plans { so_far(lanes, branch) >= 0 } by {
      nothing_is_refunded_yet(lanes, branch)
    }
  }
}

proof fn all_is_refunded(lanes: Lanes, whole: Plan, start: Int, end: Int) {
  require lanes.lies_in(whole, start, end)

  claim so_far(lanes, whole) == net(whole, lanes.prices)

  if whole is :then(_, now, later) {
    all_is_refunded(lanes, now, start, end)
    all_is_refunded(lanes, later, start, end)
  }

  if whole is :together(plans) {
    prove every at, branch in plans { so_far(lanes, branch) == net(branch, lanes.prices) } by {
      all_is_refunded(lanes, branch, start, end)
    }
  }
}

// A route may as well enter its last item at the first event that it matches there.
proof fn item_is_entered_at_a_cue(
  lanes: Lanes,
  lane: NodeId,
  start: Size,
  end: Size,
  lowest: Int,
  entry: Stop,
  cue: Cue,
  whole: Plan,
) {
  require is_lowest_pause(lanes, lane, start, end, lowest), is_past_all(lanes, end)
  require lanes.has_item(lane, cue.item), is_plan(lanes.tree, cue.item, at_start, whole)
  require is_reached(lanes, lane, start, entry), entry.point == before(cue.item)
  require entry.time <= cue.position, lies_from(lanes, whole, cue.position), has_begun(lanes, whole)
  decreases Size.largest() - cue.position

  claim lowest <= entry.cost + so_far(lanes, whole)

  if lies_from(lanes, whole, cue.position + 1) {
    next = Cue { ..cue, position: cue.position + 1 }
    item_is_entered_at_a_cue(lanes, lane, start, end, lowest, entry, next, whole)
    return
  }

  prove every event: Event {
    if lanes.counts(whole, event) and lanes.events.has(event) and event.position == cue.position {
      lanes.has_cue(lane, cue)
    }
  } by {
    dealing.match_has_a_cue(lanes, cue.item, at_start, whole, event)
  }
}

// If a plan has gone on to a later turn, the one before lies wholly in the past. Returns its end.
spec fn end_of_turn(lanes: Lanes, at: Int, now: Plan, later: Plan, start: Size) -> Size {
  opaque

  require lies_from(lanes, :then(at, now, later), start),
    plan.precedes(now, later),
    has_begun(lanes, later)
  claim start <= result and lanes.lies_in(now, start, result) and lies_from(lanes, later, result)

  prove every event: Event {
    if takes(now, event) { not is_to_come(lanes, event) }
  }

  routes.end_of(lanes, now, start, Size.largest())
}

proof fn plan_leads_to_a_pause(
  lanes: Lanes,
  lane: NodeId,
  start: Size,
  end: Size,
  lowest: Int,
  id: NodeId,
  last: Int,
  whole: Plan,
  from: Stop,
) {
  require is_lowest_pause(lanes, lane, start, end, lowest), is_past_all(lanes, end)
  require is_plan(lanes.tree, id, last, whole), lane <= id, lanes.tree.nodes[id].lane == lane
  require is_reached(lanes, lane, start, from), from.point == routes.point_after(lanes, id, last)
  require lies_from(lanes, whole, from.time), has_begun(lanes, whole)

  claim lowest <= from.cost + so_far(lanes, whole)

  :then(at, now, later) = whole else {
    item_is_entered_at_a_cue(
      lanes,
      lane,
      start,
      end,
      lowest,
      from,
      Cue { position: from.time, item: id },
      whole,
    )
    return
  }

  child = lanes.tree.nodes[id].children[at]
  entry = Stop { ..from, point: before(child) }
  trees.child_has_its_place(lanes.tree, id, at)
  routes.turns_are_edges(lanes, lane, id, last, at)
  routes.one_more_hop(lanes, lane, start, from, entry)
  if not has_begun(lanes, later) {
    nothing_is_refunded_yet(lanes, later)
    plan_leads_to_a_pause(lanes, lane, start, end, lowest, child, at_start, now, entry)
    return
  }

  cut = end_of_turn(lanes, at, now, later, from.time)
  exit = Stop { point: after(child), time: cut, cost: from.cost + net(now, lanes.prices) }
  all_is_refunded(lanes, now, from.time, cut)
  routes.plan_extends_route(lanes, lane, start, child, at_start, now, entry, cut)
  plan_leads_to_a_pause(lanes, lane, start, end, lowest, id, at, later, exit)
}

pub proof fn lane_pauses_no_lower(lanes: Lanes, lane: NodeId, start: Size, end: Size, lowest: Int) {
  require is_lowest_pause(lanes, lane, start, end, lowest)

  spec applies = is_past_all(lanes, end) and lanes.tree.nodes.get(lane)?.lane == lane

  claim if applies { pauses_no_lower(lanes, lane, start, lowest) }

  if not applies { return }
  entry = Stop { point: before(lane), time: start, cost: 0 }
  prove routes.is_route(lanes, lane, start, :entered, entry)
  prove every whole: Plan {
    if is_plan(lanes.tree, lane, at_start, whole) and lies_from(lanes, whole, start) {
      lowest <= so_far(lanes, whole)
    }
  } by {
    if has_begun(lanes, whole) {
      plan_leads_to_a_pause(lanes, lane, start, end, lowest, lane, at_start, whole, entry)
    } else {
      nothing_is_refunded_yet(lanes, whole)
    }
  }
}

// A lane pauses at the same cost from any start up to its next cue.
pub proof fn pause_holds_earlier(
  lanes: Lanes,
  lane: NodeId,
  earlier: Size,
  start: Size,
  cost: Int,
) {
  require pauses_no_lower(lanes, lane, start, cost), lanes.tree.nodes.get(lane)?.lane == lane
  require every cue: Cue {
    if lanes.has_cue(lane, cue) { not earlier <= cue.position < start }
  }

  claim pauses_no_lower(lanes, lane, earlier, cost)

  prove every whole: Plan {
    every event: Event {
      if is_plan(lanes.tree, lane, at_start, whole)
          and lanes.counts(whole, event)
          and lanes.events.has(event) {
        not earlier <= event.position < start
      }
    }
  } by {
    dealing.match_has_a_cue(lanes, lane, at_start, whole, event)
  }
}

// Whether a parallel part's first few branches have cost this much between them, in any plan.
pub spec fn branches_pause_no_lower(lanes: Lanes, cue: Cue, count: Size, cost: Int) -> Bool {
  opaque

  node = lanes.tree.nodes.get(cue.item) else return false
  count <= node.children.size and every whole: Plan {
    if is_plan(lanes.tree, cue.item, at_start, whole)
        and lies_from(lanes, whole, cue.position)
        and whole is :together(plans) {
      cost <= so_far(lanes, :together(plans[..count]))
    }
  }
}

pub proof fn one_more_branch(lanes: Lanes, cue: Cue, count: Size, cost: Int, more: Int) {
  require branches_pause_no_lower(lanes, cue, count, cost)
  require lanes.tree.nodes.get(cue.item)?.children.get(count) is some(branch)
    and (lanes.tree.nodes.get(branch)?.lane != branch
      or pauses_no_lower(lanes, branch, cue.position, more))

  claim branches_pause_no_lower(lanes, cue, count + 1, cost + more)

  trees.child_has_its_place(lanes.tree, cue.item, count)
  prove every whole: Plan {
    if is_plan(lanes.tree, cue.item, at_start, whole)
        and lies_from(lanes, whole, cue.position)
        and whole is :together(plans) {
      cost + more <= so_far(lanes, :together(plans[..count + 1]))
    }
  } by {
    if whole is :together(own) { plan.branch_takes_no_more(own, count) }
  }
}

pub proof fn pause_gives_a_floor(lanes: Lanes, end: Size, lowest: Int) {
  require pauses_no_lower(lanes, trees.root, 0, lowest)
  require lanes.events.all(event => event.position < end),
    lanes.prices.size == lanes.tree.prices().size
  require every name, each in lanes.prices {
    each == lanes.tree.prices()[name] or each == dealing.free
  }

  spec floor = plan.all_extra(lanes.events, lanes.prices) + lowest

  claim plan.stays_a_floor(lanes.tree, lanes.events, :open, floor)

  prove every future: List<Event> {
    every whole: Plan {
      if plan.is_future(lanes.events, :open, future)
          and plan.explains(lanes.tree, lanes.events + future, whole) {
        floor <= plan.price(whole, lanes.events + future, lanes.tree.prices())
      }
    }
  } by {
    prove every event in future { is_to_come(lanes, event) }
    counting.future_adds_to_price(whole, lanes.events, future, lanes.prices)
    counting.free_names_cost_less(
      whole,
      lanes.events + future,
      lanes.prices,
      lanes.tree.prices(),
      lanes.prices.size,
    )
  }
}
