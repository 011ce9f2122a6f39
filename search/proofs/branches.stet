// Why no plan for a lane costs less than its sweep says.
//
// A sweep keeps up with every route. If one has entered an item and matched an event in it, the
// sweep has promised to leave that item at no higher a cost, by the time that the route does.
part of branches

spec data Promise { item: NodeId, end: Size, cost: Int }

// Whether a promise has been met, or an arrival or a crossing is going to meet it in time.
spec fn Sweep.keeps(self, now: Size, promise: Promise) -> Bool {
  @paths.reach(after(promise.item), promise.cost)
    or (now < promise.end
      and @arrivals.any(arrival => arrival.0 == promise.item and arrival.1.cost <= promise.cost))
    or will_cross(@crossings, promise)
}

spec fn will_cross(crossings: Map<Cue, Crossing>, promise: Promise) -> Bool {
  any cue: Cue {
    cue.item == promise.item
      and cue.position < promise.end
      and crossings.get(cue) is some(crossing)
      and crossing.cost <= promise.cost
  }
}

// Whether each crossing is for a parallel part's cue that's still to come.
spec fn are_due(crossings: Map<Cue, Crossing>, lanes: Lanes, lane: NodeId, now: Int) -> Bool {
  every cue: Cue {
    if crossings.has(cue) and lanes.has_item(lane, cue.item) {
      lanes.has_cue(lane, cue)
        and now <= cue.position
        and lanes.tree.nodes[cue.item].kind is :parallel
    }
  }
}

// Whether a path that enters an item at `start`, at some cost, could go on to keep a promise.
spec fn is_earned(lanes: Lanes, start: Int, cost: Int, promise: Promise) -> Bool {
  opaque

  routes.can_cross(lanes, promise.item, start, promise.end, promise.cost - cost)
}

spec fn Sweep.has_entered(self, lanes: Lanes, now: Size, item: NodeId, cost: Int) -> Bool {
  every promise: Promise {
    if promise.item == item
        and lanes.has_item(@paths.lane, item)
        and is_earned(lanes, now, cost, promise) {
      @keeps(now, promise)
    }
  }
    and if lanes.has_item(@paths.lane, item) {
      pauses_no_lower(lanes, item, now, @pause.score.cost - cost)
    }
}

spec fn Sweep.has_taken(self, lanes: Lanes, cue: Cue) -> Bool {
  @paths.cost_at(before(cue.item)) is some(cost)
    and @has_entered(lanes, cue.position, cue.item, cost)
}

spec fn Sweep.is_in_order(self, lanes: Lanes, now: Size) -> Bool {
  @paths.are_settled(lanes)
    and are_due(@crossings, lanes, @paths.lane, now)
    and every item, cost in @entry_costs { @has_entered(lanes, now, item, cost) }
}

// Whether this is an earlier sweep at the same event, with no promise broken.
spec fn Sweep.carries_on(self, earlier: Sweep, now: Size) -> Bool {
  identical(@paths, earlier.paths)
    and @savings == earlier.savings
    and @pause.score.cost <= earlier.pause.score.cost
    and every promise: Promise {
      if earlier.keeps(now, promise) { @keeps(now, promise) }
    }
}

// Whether a route enters an item at a stop, and could go on to keep a promise.
spec fn is_owed(lanes: Lanes, lane: NodeId, start: Size, entry: Stop, promise: Promise) -> Bool {
  is_reached(lanes, lane, start, entry)
    and entry.point == before(promise.item)
    and lanes.has_item(lane, promise.item)
    and is_earned(lanes, entry.time, entry.cost, promise)
}

// Whether each promise that a route is owed is kept, unless that route could as well enter now.
spec fn Sweep.keeps_up(self, lanes: Lanes, start: Size, now: Size) -> Bool {
  every entry: Stop {
    every promise: Promise {
      if is_owed(lanes, @paths.lane, start, entry, promise) {
        @keeps(now, promise) or is_earned(lanes, now, entry.cost, promise)
      }
    }
  }
}

// Whether a sweep has taken all of the events at `start..now`.
spec fn Sweep.has_got_to(self, lanes: Lanes, start: Size, now: Size) -> Bool {
  start <= now
    and @paths.reach(before(@paths.lane), 0)
    and @arrivals.is_empty()
    and @is_in_order(lanes, now)
    and @keeps_up(lanes, start, now)
    and pausing.is_lowest_pause(lanes, @paths.lane, start, now, @pause.score.cost)
}

spec fn saved_before(savings: [Saving], end: Int) -> Int {
  savings.sum(saving => if saving.position < end { saving.amount } else { 0 })
}

// Whether no plan for a part saves more than this at the positions `start..end`.
spec fn saves_no_more(lanes: Lanes, id: NodeId, start: Int, end: Int, saved: Int) -> Bool {
  every whole: Plan {
    if is_plan(lanes.tree, id, at_start, whole) and lanes.lies_in(whole, start, end) {
      (lanes.skip_costs.get(id) else 0) - saved <= net(whole, lanes.prices)
    }
  }
}

// Whether these are a lane's savings, for every end before `limit`.
spec fn are_savings(
  lanes: Lanes,
  lane: NodeId,
  start: Size,
  limit: Int,
  savings: [Saving],
) -> Bool {
  savings.all(
    saving => start <= saving.position < limit and lanes.has_cue_at(lane, saving.position)
  )
    and every end: Size {
      if end < limit and is_lane(lanes, lane) {
        saves_no_more(lanes, lane, start, end, saved_before(savings, end))
      }
    }
}

spec fn is_lane(lanes: Lanes, id: NodeId) -> Bool { lanes.tree.nodes.get(id)?.lane == id }

spec fn are_all_savings(lanes: Lanes, lane: NodeId, start: Size, savings: [Saving]) -> Bool {
  opaque

  are_savings(lanes, lane, start, Size.largest() + 1, savings)
}

spec fn is_summary(lanes: Lanes, lane: NodeId, start: Size, summary: Summary) -> Bool {
  opaque

  are_all_savings(lanes, lane, start, summary.savings)
    and if is_lane(lanes, lane) { pauses_no_lower(lanes, lane, start, summary.paused.cost) }
}

spec fn is_true(memo: Memo, lanes: Lanes) -> Bool {
  every key, summary in memo { is_summary(lanes, key.0, key.1, summary) }
}

// Whether the savings so far account for the cost of the best path through the lane.
spec fn Sweep.has_saved(self, lanes: Lanes, start: Size, now: Size) -> Bool {
  are_savings(lanes, @paths.lane, start, now, @savings)
    and @paths.cost_at(after(@paths.lane)) is some(cost)
    and (lanes.skip_costs.get(@paths.lane) else 0) - @savings.sum(saving => saving.amount) <= cost
}

proof fn nothing_is_saved_at_once(lanes: Lanes, id: NodeId, start: Int, end: Int) {
  require end <= start

  claim saves_no_more(lanes, id, start, end, 0)

  prove every whole: Plan {
    if is_plan(lanes.tree, id, at_start, whole) and lanes.lies_in(whole, start, end) {
      (lanes.skip_costs.get(id) else 0) <= net(whole, lanes.prices)
    }
  } by {
    plan.idle_plan_skips_all(lanes.tree, lanes.prices, lanes.skip_costs, id, at_start, whole)
  }
}

proof fn item_can_be_skipped(known: Paths, lanes: Lanes, item: NodeId, cost: Int) {
  require known.are_settled(lanes),
    lanes.has_item(known.lane, item),
    known.reach(before(item), cost)

  claim known.reach(after(item), cost + (lanes.skip_costs.get(item) else 0))
}

// Entering earlier or more cheaply does no harm. Nor does entering later, if no cue is missed.
proof fn is_earned_too(
  lanes: Lanes,
  lane: NodeId,
  start: Int,
  cost: Int,
  promise: Promise,
  other_start: Int,
  lower: Int,
) {
  require is_earned(lanes, start, cost, promise), lower <= cost, lanes.has_item(lane, promise.item)
  require every cue: Cue {
    if lanes.has_cue(lane, cue) and cue.item == promise.item {
      not start <= cue.position < other_start
    }
  }

  claim is_earned(lanes, other_start, lower, promise)

  prove every whole: Plan {
    every event: Event {
      if is_plan(lanes.tree, promise.item, at_start, whole)
          and lanes.counts(whole, event)
          and lanes.events.has(event) {
        not start <= event.position < other_start
      }
    }
  } by {
    dealing.match_has_a_cue(lanes, promise.item, at_start, whole, event)
  }
}

proof fn route_is_matched(
  sweep: Sweep,
  lanes: Lanes,
  start: Size,
  now: Size,
  route: Route,
  to: Stop,
) {
  require sweep.has_got_to(lanes, start, now),
    routes.is_route(lanes, sweep.paths.lane, start, route, to),
    to.time <= now

  claim sweep.paths.reach(to.point, to.cost)

  lane = sweep.paths.lane
  if route is :from(entry, earlier) {
    route_is_matched(sweep, lanes, start, now, earlier, entry)
    prove sweep.paths.is_passed_on(lanes, entry.point)
    prove every item: NodeId {
      if routes.hops_across(lanes, lane, item, entry, to) { sweep.paths.reach(to.point, to.cost) }
    } by {
      prove is_owed(lanes, lane, start, entry, Promise { item, end: to.time, cost: to.cost })
      nothing_is_saved_at_once(lanes, item, now, to.time)
    }
  }
}

proof fn stop_is_matched(sweep: Sweep, lanes: Lanes, start: Size, now: Size, stop: Stop) {
  require sweep.has_got_to(lanes, start, now),
    is_reached(lanes, sweep.paths.lane, start, stop),
    stop.time <= now

  claim sweep.paths.reach(stop.point, stop.cost)

  prove every route: Route {
    if routes.is_route(lanes, sweep.paths.lane, start, route, stop) {
      sweep.paths.reach(stop.point, stop.cost)
    }
  } by {
    route_is_matched(sweep, lanes, start, now, route, stop)
  }
}

proof fn sweep_begins(sweep: Sweep, lanes: Lanes, start: Size) {
  claim sweep.keeps_up(lanes, start, start)
    and are_savings(lanes, sweep.paths.lane, start, start, [])
  claim pausing.is_lowest_pause(lanes, sweep.paths.lane, start, start, 0)

  lane = sweep.paths.lane
  prove every entry: Stop {
    if is_reached(lanes, lane, start, entry) { start <= entry.time }
  } by {
    routes.stop_is_after_start(lanes, lane, start, entry)
  }

  prove every end: Size {
    if end < start { saves_no_more(lanes, lane, start, end, 0) }
  } by {
    nothing_is_saved_at_once(lanes, lane, start, end)
  }
}

// A sweep has nothing to do until its next cue.
proof fn sweep_waits(sweep: Sweep, lanes: Lanes, start: Size, now: Size, next: Size) {
  require sweep.has_got_to(lanes, start, now), sweep.has_saved(lanes, start, now), now <= next
  require every cue: Cue {
    if lanes.has_cue(sweep.paths.lane, cue) { not now <= cue.position < next }
  }

  claim sweep.has_got_to(lanes, start, next) and sweep.has_saved(lanes, start, next)
  claim are_savings(lanes, sweep.paths.lane, start, next + 1, sweep.savings)

  lane = sweep.paths.lane
  entries_still_hold(sweep, sweep, lanes, now, next)
  prove every entry: Stop {
    every promise: Promise {
      if is_owed(lanes, lane, start, entry, promise)
          and is_earned(lanes, now, entry.cost, promise) {
        is_earned(lanes, next, entry.cost, promise)
      }
    }
  } by {
    is_earned_too(lanes, lane, now, entry.cost, promise, next, entry.cost)
  }

  prove every end: Size {
    if now <= end <= next and is_lane(lanes, lane) {
      saves_no_more(lanes, lane, start, end, saved_before(sweep.savings, end))
    }
  } by {
    prove every whole: Plan {
      if is_plan(lanes.tree, lane, at_start, whole) and lanes.lies_in(whole, start, end) {
        sweep.paths.reach(after(lane), net(whole, lanes.prices))
      }
    } by {
      routes.plan_is_a_route(lanes, lane, start, end, whole)
      stop_is_matched(sweep, lanes, start, next, Stop {
        point: after(lane),
        time: end,
        cost: net(whole, lanes.prices),
      })
    }
  }
}

proof fn entries_still_hold(earlier: Sweep, later: Sweep, lanes: Lanes, now: Size, next: Size) {
  require earlier.is_in_order(lanes, now), now <= next, later.paths.lane == earlier.paths.lane
  require later.pause == earlier.pause
  require every promise: Promise {
    if earlier.keeps(now, promise) { later.keeps(next, promise) }
  }

  claim every item, cost in earlier.entry_costs { later.has_entered(lanes, next, item, cost) }
}

// Once each cue of an event has been taken and its arrivals passed on, the sweep has got past it.
proof fn sweep_moves_on(
  ready: Sweep,
  cued: Sweep,
  later: Sweep,
  lanes: Lanes,
  start: Size,
  now: Size,
) {
  require now < Size.largest(),
    ready.has_got_to(lanes, start, now),
    cued.carries_on(ready, now),
    cued.is_in_order(lanes, now)
  require every cue: Cue {
    if lanes.has_cue(ready.paths.lane, cue) and cue.position == now {
      cued.is_done_with(lanes, cue)
    }
  }

  require later.paths.are_settled(lanes),
    later.paths.are_no_dearer_than(cued.paths),
    later.arrivals.is_empty()
  require every arrival in cued.arrivals { later.paths.reach(after(arrival.0), arrival.1.cost) }
  require identical(later.crossings, cued.crossings), identical(later.entry_costs, cued.entry_costs)
  require later.pause == cued.pause

  claim later.has_got_to(lanes, start, now + 1)

  lane = ready.paths.lane

  entries_still_hold(cued, later, lanes, now, now + 1)
  pause_moves_on(ready, cued, lanes, start, now)
  prove every entry: Stop {
    every promise: Promise {
      if is_owed(lanes, lane, start, entry, promise) and not ready.keeps(now, promise) {
        cued.keeps(now, promise) or is_earned(lanes, now + 1, entry.cost, promise)
      }
    }
  } by {
    if entry.time <= now {
      if lanes.has_cue(lane, Cue { position: now, item: promise.item }) {
        stop_is_matched(ready, lanes, start, now, entry)
        is_earned_too(
          lanes,
          lane,
          now,
          entry.cost,
          promise,
          now,
          ready.paths.cost_at(entry.point) else 0,
        )
      } else {
        is_earned_too(lanes, lane, now, entry.cost, promise, now + 1, entry.cost)
      }
    }
  }
}

proof fn pause_moves_on(ready: Sweep, cued: Sweep, lanes: Lanes, start: Size, now: Size) {
  spec lane = ready.paths.lane

  require now < Size.largest(), ready.has_got_to(lanes, start, now), cued.carries_on(ready, now)
  require every cue: Cue {
    if lanes.has_cue(lane, cue) and cue.position == now { cued.has_taken(lanes, cue) }
  }

  claim pausing.is_lowest_pause(lanes, lane, start, now + 1, cued.pause.score.cost)

  prove every cue: Cue {
    every entry: Stop {
      if cue.position == now and pausing.enters_at(lanes, lane, start, entry, cue) {
        pauses_no_lower(lanes, cue.item, now, cued.pause.score.cost - entry.cost)
      }
    }
  } by {
    stop_is_matched(ready, lanes, start, now, entry)
  }
}

spec fn Sweep.is_done_with(self, lanes: Lanes, cue: Cue) -> Bool {
  @has_taken(lanes, cue) and not (lanes.has_item(@paths.lane, cue.item) and @crossings.has(cue))
}

// A lane has the same summary from any start up to its next cue.
proof fn summary_holds_earlier(
  lanes: Lanes,
  lane: NodeId,
  earlier: Size,
  start: Size,
  summary: Summary,
) {
  require is_summary(lanes, lane, start, summary), earlier <= start
  require every cue: Cue {
    if lanes.has_cue(lane, cue) { not earlier <= cue.position < start }
  }

  claim is_summary(lanes, lane, earlier, summary)

  if is_lane(lanes, lane) {
    pausing.pause_holds_earlier(lanes, lane, earlier, start, summary.paused.cost)
  }

  prove every whole: Plan {
    every event: Event {
      if is_lane(lanes, lane)
          and is_plan(lanes.tree, lane, at_start, whole)
          and lanes.counts(whole, event)
          and lanes.events.has(event) {
        not earlier <= event.position < start
      }
    }
  } by {
    dealing.match_has_a_cue(lanes, lane, at_start, whole, event)
  }
}

// Whether these are the savings of a parallel part's first few branches, from a cue on.
spec fn are_savings_of_branches(lanes: Lanes, cue: Cue, count: Size, savings: [Saving]) -> Bool {
  opaque

  node = lanes.tree.nodes.get(cue.item) else return false
  count <= node.children.size and are_cued(lanes, cue, savings) and every end: Size {
    every whole: Plan {
      if is_plan(lanes.tree, cue.item, at_start, whole)
          and lanes.lies_in(whole, cue.position, end)
          and whole is :together(plans) {
        trees.total_of(node.children[..count], lanes.skip_costs) - saved_before(savings, end)
          <= net(:together(plans[..count]), lanes.prices)
      }
    }
  }
}

// Whether an item has a cue for each saving, from one cue on.
spec fn are_cued(lanes: Lanes, cue: Cue, savings: [Saving]) -> Bool {
  lanes.tree.nodes.get(cue.item) is some(node) and every saving in savings {
    cue.position <= saving.position
      and lanes.has_cue(node.lane, Cue { ..cue, position: saving.position })
  }
}

proof fn one_more_branch(lanes: Lanes, cue: Cue, count: Size, savings: [Saving], more: [Saving]) {
  require are_savings_of_branches(lanes, cue, count, savings)
  require lanes.tree.nodes.get(cue.item)?.children.get(count) is some(branch)
    and are_all_savings(lanes, branch, cue.position, more)

  claim are_savings_of_branches(lanes, cue, count + 1, savings + more)

  children = lanes.tree.nodes[cue.item].children
  trees.child_has_its_place(lanes.tree, cue.item, count)
  prove every saving in more {
    lanes.has_cue(lanes.tree.nodes[cue.item].lane, Cue { ..cue, position: saving.position })
  }

  prove every end: Size {
    every whole: Plan {
      if is_plan(lanes.tree, cue.item, at_start, whole)
          and lanes.lies_in(whole, cue.position, end)
          and whole is :together(plans) {
        trees.total_of(children[..count + 1], lanes.skip_costs) - saved_before(savings + more, end)
          <= net(:together(plans[..count + 1]), lanes.prices)
      }
    }
  } by {
    if whole is :together(own) { prove lanes.lies_in(own[count], cue.position, end) }
  }
}

// Whether these are all that a parallel part can save from a cue on, in the trace's order.
spec fn are_savings_of_part(lanes: Lanes, cue: Cue, savings: [Saving]) -> Bool {
  are_cued(lanes, cue, savings) and is_sorted(savings) and every end: Size {
    if lanes.tree.nodes[cue.item].kind is :parallel {
      saves_no_more(lanes, cue.item, cue.position, end, saved_before(savings, end))
    }
  }
}

spec fn is_sorted(savings: [Saving]) -> Bool {
  every j in 0..savings.size {
    every i in 0..j { savings[i].position <= savings[j].position }
  }
}

// Whether crossings were only added or made cheaper, for these savings of one item.
spec fn only_adds(
  earlier: Map<Cue, Crossing>,
  later: Map<Cue, Crossing>,
  item: NodeId,
  savings: [Saving],
) -> Bool {
  every cue: Cue {
    if earlier.get(cue) is some(was) {
      later.get(cue) is some(now) and now.cost <= was.cost
    } else {
      not later.has(cue)
        or (cue.item == item and savings.any(saving => saving.position == cue.position))
    }
  }
}

// Whether there's a crossing for each cost that the savings bring an item down to.
spec fn are_crossed(
  crossings: Map<Cue, Crossing>,
  item: NodeId,
  cost: Int,
  savings: [Saving],
) -> Bool {
  every promise: Promise {
    if promise.item == item and cost - saved_before(savings, promise.end) <= promise.cost < cost {
      will_cross(crossings, promise)
    }
  }
}

proof fn savings_give_a_floor(lanes: Lanes, end: Size, savings: [Saving], floor: Int) {
  require are_savings(lanes, trees.root, 0, end + 1, savings),
    savings.all(saving => saving.position < end)
  require lanes.events.all(event => event.position < end),
    lanes.prices.size == lanes.tree.prices().size
  require every name, each in lanes.prices {
    each == lanes.tree.prices()[name] or each == dealing.free
  }

  require floor
    == (lanes.skip_costs.first() else 0)
      + plan.all_extra(lanes.events, lanes.prices)
      - savings.sum(saving => saving.amount)

  claim stays_a_floor(lanes.tree, lanes.events, :finished, floor)

  prove saved_before(savings, end) == savings.sum(saving => saving.amount)
  prove every whole: Plan {
    if plan.explains(lanes.tree, lanes.events, whole) {
      floor <= plan.price(whole, lanes.events, lanes.tree.prices())
    }
  } by {
    counting.free_names_cost_less(
      whole,
      lanes.events,
      lanes.prices,
      lanes.tree.prices(),
      lanes.prices.size,
    )
  }
}
