// What it means for a lane's paths to be settled.
part of paths

// Whether a path can go straight from one point to another, without an event.
pub spec fn is_edge(lanes: Lanes, lane: NodeId, from: Point, to: Point) -> Bool {
  id = NodeId.of(from / 2) else return false
  node = lanes.tree.nodes.get(id) else return false
  if from == before(id) {
    return match node.kind {
      :step(_) | :parallel => to == after(id)
      :sequence | :repeat => to
        == if node.children.first() is some(first) { before(first) } else { after(id) }
      :choice => any option in node.children { to == before(option) }
    }
  }

  parent = node.parent else return false
  above = lanes.tree.nodes.get(parent) else return false
  from == after(id) and id != lane and match above.kind {
    :sequence => to == if node.end == above.end { after(parent) } else { before(node.end) }
    :choice => to == after(parent)
    :repeat if node.end == above.end => above.children.first() is some(body) and to == before(body)
    :repeat => to == after(parent) or to == before(node.end)
    :step(_) | :parallel => false
  }
}

// The cost of the edges from a point. Only skipping an item costs anything.
pub spec fn toll(lanes: Lanes, from: Point) -> Int {
  id = NodeId.of(from / 2) else return 0
  node = lanes.tree.nodes.get(id) else return 0
  if from == before(id) and node.kind is :step(_) | :parallel {
    lanes.skip_costs.get(id) else 0
  } else {
    0
  }
}

pub spec fn Paths.cost_at(self, point: Point) -> Int? {
  if @best.get(point - before(@lane)) is some(some(path)) { path.cost } else { none }
}

// Whether a path reaches a point at no more than this cost.
pub spec fn Paths.reach(self, point: Point, cost: Int) -> Bool {
  @cost_at(point) is some(known) and known <= cost
}

pub spec fn Paths.pass_on(self, lanes: Lanes, from: Point, cost: Int) -> Bool {
  every to: Point {
    if is_edge(lanes, @lane, from, to) { @reach(to, cost + toll(lanes, from)) }
  }
}

pub spec fn Paths.is_passed_on(self, lanes: Lanes, point: Point) -> Bool {
  if @cost_at(point) is some(cost) { @pass_on(lanes, point, cost) } else { true }
}

spec fn Paths.is_queued(self, point: Point) -> Bool {
  @improved.items().any(entry => entry.1 == point and @cost_at(point) == entry.0)
}

spec fn Paths.is_tended(self, lanes: Lanes, point: Point) -> Bool {
  @is_queued(point) or @is_passed_on(lanes, point)
}

pub spec fn Paths.are_tended(self, lanes: Lanes) -> Bool {
  every point: Point { @is_tended(lanes, point) }
}

pub spec fn Paths.are_settled(self, lanes: Lanes) -> Bool {
  every point: Point { @is_passed_on(lanes, point) }
}

pub spec fn Paths.are_no_dearer_than(self, earlier: Paths) -> Bool {
  @lane == earlier.lane and every point: Point {
    if earlier.cost_at(point) is some(cost) { @reach(point, cost) }
  }
}

// Whether each cost that has changed has fallen, and is queued.
pub spec fn Paths.improve_on(self, earlier: Paths) -> Bool {
  @are_no_dearer_than(earlier) and every point: Point {
    @is_queued(point)
      or (@cost_at(point) == earlier.cost_at(point) and not earlier.is_queued(point))
  }
}
