// Shows that each plan for a lane is a route through its points, at the same net cost.
import ../../model/tree as trees { NodeId }
import ../lanes { Lanes }
import ../paths { Point, after, before, is_edge, toll }
import ./plan { Plan, at_start, is_plan, net }

// A point that's reached at some net cost, with only the events before the position `time`.
pub spec data Stop { point: Point, time: Size, cost: Int }

pub spec type Route = entered | from(Stop, Route)

// Whether a plan gets through a part between two positions, for no more than this net cost.
pub spec fn can_cross(lanes: Lanes, id: NodeId, start: Int, end: Int, cost: Int) -> Bool {
  any whole: Plan {
    is_plan(lanes.tree, id, at_start, whole)
      and lanes.lies_in(whole, start, end)
      and net(whole, lanes.prices) <= cost
  }
}

pub spec fn is_hop(lanes: Lanes, lane: NodeId, from: Stop, to: Stop) -> Bool {
  if from.time > to.time { return false }
  if is_edge(lanes, lane, from.point, to.point) and from.cost + toll(lanes, from.point) <= to.cost {
    return true
  }

  any item: NodeId { hops_across(lanes, lane, item, from, to) }
}

pub spec fn hops_across(lanes: Lanes, lane: NodeId, item: NodeId, from: Stop, to: Stop) -> Bool {
  lanes.has_item(lane, item)
    and from.point == before(item)
    and to.point == after(item)
    and can_cross(lanes, item, from.time, to.time, to.cost - from.cost)
}

pub spec fn is_route(lanes: Lanes, lane: NodeId, start: Size, route: Route, to: Stop) -> Bool {
  match route {
    :entered => to.point == before(lane) and to.time >= start and to.cost >= 0
    :from(stop, earlier) =>
      is_route(lanes, lane, start, earlier, stop) and is_hop(lanes, lane, stop, to)
  }
}

pub spec fn is_reached(lanes: Lanes, lane: NodeId, start: Size, stop: Stop) -> Bool {
  opaque

  any route: Route { is_route(lanes, lane, start, route, stop) }
}

pub proof fn stop_is_after_start(lanes: Lanes, lane: NodeId, start: Size, stop: Stop) {
  require is_reached(lanes, lane, start, stop)

  claim start <= stop.time

  prove every route: Route {
    if is_route(lanes, lane, start, route, stop) { start <= stop.time }
  } by {
    route_goes_forward(lanes, lane, start, route, stop)
  }
}

proof fn route_goes_forward(lanes: Lanes, lane: NodeId, start: Size, route: Route, to: Stop) {
  require is_route(lanes, lane, start, route, to)

  claim start <= to.time

  if route is :from(stop, earlier) { route_goes_forward(lanes, lane, start, earlier, stop) }
}

pub proof fn one_more_hop(lanes: Lanes, lane: NodeId, start: Size, from: Stop, to: Stop) {
  require is_reached(lanes, lane, start, from), is_hop(lanes, lane, from, to)

  claim is_reached(lanes, lane, start, to)

  prove every route: Route {
    if is_route(lanes, lane, start, route, from) { is_reached(lanes, lane, start, to) }
  } by {
    prove is_route(lanes, lane, start, :from(from, route), to)
  }
}

// The point that a path is at, once the child at `last` has been done.
pub spec fn point_after(lanes: Lanes, id: NodeId, last: Int) -> Point {
  if lanes.tree.nodes.get(id)?.children.get(last) is some(child) {
    after(child)
  } else {
    before(id)
  }
}

pub proof fn turns_are_edges(lanes: Lanes, lane: NodeId, id: NodeId, last: Int, next: Int) {
  require lane <= id < lanes.tree.nodes.size

  spec node = lanes.tree.nodes[id]
  spec from = point_after(lanes, id, last)

  require at_start <= last < node.children.size

  claim if plan.may_end(node, last) {
    is_edge(lanes, lane, from, after(id)) and toll(lanes, from) == 0
  }

  claim if plan.may_follow(node, last, next) {
    is_edge(lanes, lane, from, before(node.children[next])) and toll(lanes, from) == 0
  }

  if last != at_start { trees.child_has_its_place(lanes.tree, id, last) }
  if last + 1 < node.children.size { trees.child_has_its_place(lanes.tree, id, last + 1) }
}

// The earliest end that a plan lies before.
pub spec fn end_of(lanes: Lanes, whole: Plan, start: Size, end: Size) -> Size {
  opaque

  require start <= end, lanes.lies_in(whole, start, end)
  decreases end
  claim start <= result <= end and lanes.lies_in(whole, start, result)
  claim result == start or not lanes.lies_in(whole, start, result - 1)

  if start < end and lanes.lies_in(whole, start, end - 1) {
    end_of(lanes, whole, start, end - 1)
  } else {
    end
  }
}

pub proof fn plan_extends_route(
  lanes: Lanes,
  lane: NodeId,
  start: Size,
  id: NodeId,
  last: Int,
  whole: Plan,
  from: Stop,
  end: Size,
) {
  require is_plan(lanes.tree, id, last, whole), lane <= id, lanes.tree.nodes[id].lane == lane
  require is_reached(lanes, lane, start, from), from.point == point_after(lanes, id, last)
  require from.time <= end, lanes.lies_in(whole, from.time, end)

  spec to = Stop { point: after(id), time: end, cost: from.cost + net(whole, lanes.prices) }

  claim is_reached(lanes, lane, start, to)

  if whole is :then(at, now, later) {
    child = lanes.tree.nodes[id].children[at]
    cut = end_of(lanes, now, from.time, end)
    entry = Stop { ..from, point: before(child) }
    exit = Stop { point: after(child), time: cut, cost: from.cost + net(now, lanes.prices) }
    trees.child_has_its_place(lanes.tree, id, at)
    turns_are_edges(lanes, lane, id, last, at)
    one_more_hop(lanes, lane, start, from, entry)
    plan_extends_route(lanes, lane, start, child, at_start, now, entry, cut)
    plan_extends_route(lanes, lane, start, id, at, later, exit, end)
    return
  }

  if whole is :done {
    turns_are_edges(lanes, lane, id, last, 0)
  } else {
    prove hops_across(lanes, lane, id, from, to)
  }
}

pub proof fn plan_is_a_route(lanes: Lanes, lane: NodeId, start: Size, end: Size, whole: Plan) {
  require is_plan(lanes.tree, lane, at_start, whole), lanes.tree.nodes[lane].lane == lane
  require start <= end, lanes.lies_in(whole, start, end)

  claim is_reached(lanes, lane, start, Stop {
    point: after(lane),
    time: end,
    cost: net(whole, lanes.prices),
  })

  entry = Stop { point: before(lane), time: start, cost: 0 }
  prove is_route(lanes, lane, start, :entered, entry)
  plan_extends_route(lanes, lane, start, lane, at_start, whole, entry, end)
}
