// The cheapest known way to each point of a lane. A lane has a point before each of its nodes, and
// a point after it.
part proofs/paths

import ../model/tree { NodeId }
import ./basics { Budget, OutOfBudget, Trail, Trails }
import ./lanes { Lanes, work_per_operation }
import ./layout { Pick }

// What a path through a lane did. A parallel part took the events in a range of positions, and how
// it used them is only worked out for the winning path.
pub type Deed = picked(Pick) | covered(NodeId, Size, Size)

pub data Path { cost: Int, trail: Trail = none }

pub type Point = Int

pub fn before(id: NodeId) -> Point { 2 * id }

pub fn after(id: NodeId) -> Point { 2 * id + 1 }

pub type Paths {
  pub readonly lane: NodeId,
  best: List<Path?>,                      // For each of the lane's points.
  improved: Heap<(Int, Point)> = Heap(),  // The points whose new cost hasn't been passed on yet.
}

// The charge for starting on a lane, apart from what depends on its size. Even a lane of one step
// needs new lists and a new heap, and a search may start on it at every event.
const work_per_lane = 16 * work_per_operation

// Returns the paths of a lane that has only just been entered.
pub fn Paths.new(lanes: Lanes, lane: NodeId, edit budget: Budget) -> Paths fails OutOfBudget {
  claim if succeeds {
    result.lane == lane and result.reach(before(lane), 0) and result.are_tended(lanes)
  }

  points = before(lanes.tree.nodes[lane].end) - before(lane)
  budget.spend(points + work_per_lane)
  var paths = Paths { lane, best: List.filled(points, none) }
  paths.offer(before(lane), Path { cost: 0 })
  paths
}

pub fn Paths.to(self, point: Point) -> Path {
  claim @cost_at(point) == result.cost

  @best[point - before(@lane)] else panic("skipping reaches every point before the first event")
}

fn Paths.offer(edit self, point: Point, path: Path) {
  claim @improve_on(old self) and @reach(point, path.cost)

  edit known = @best[point - before(@lane)]
  if known is some(best) and best.cost <= path.cost { return }
  known = path
  @improved.push((path.cost, point), is_cheaper)
}

fn is_cheaper(a: (Int, Point), b: (Int, Point)) -> Bool { a < b }

// Adds paths that have got through some items, and all that follow from them.
pub fn Paths.take_in(
  edit self,
  lanes: Lanes,
  arrivals: [(NodeId, Path)],
  edit trails: Trails<Deed>,
  edit budget: Budget,
) fails OutOfBudget {
  proved require @are_settled(lanes)
  claim if succeeds { @are_settled(lanes) and @are_no_dearer_than(old self) }
  claim if succeeds {
    every arrival in arrivals { @reach(after(arrival.0), arrival.1.cost) }
  }

  for (item, path) in arrivals { @offer(after(item), path) }

  @spread(lanes, edit trails, edit budget)
}

// Passes improvements on to wherever a path can go without an event. This is Dijkstra's algorithm.
pub fn Paths.spread(edit self, lanes: Lanes, edit trails: Trails<Deed>, edit budget: Budget)
    fails OutOfBudget {
  proved require @are_tended(lanes)
  claim if succeeds { @are_settled(lanes) and @are_no_dearer_than(old self) }

  while not @improved.is_empty() {
    // Each point's cost has been passed on, or is in the queue.
    invariant @are_tended(lanes) and @are_no_dearer_than(old self)

    budget.spend(work_per_operation)
    @spread_cheapest(lanes, edit trails)
  }
}

fn Paths.spread_cheapest(edit self, lanes: Lanes, edit trails: Trails<Deed>) {
  proved require @are_tended(lanes)
  claim @are_tended(lanes) and @are_no_dearer_than(old self)

  (cost, point) = @improved.pop(is_cheaper) else return
  path = @to(point)

  if path.cost < cost { return }

  id = point / 2
  if point == before(id) {
    @go_into(lanes, id, path)
  } else if id != @lane {
    @go_on_from(lanes, id, path, edit trails)
  }
}

fn Paths.go_into(edit self, lanes: Lanes, id: NodeId, path: Path) {
  claim @improve_on(old self) and @pass_on(lanes, before(id), path.cost)

  node = lanes.tree.nodes[id]
  match node.kind {
    :step(_) | :parallel =>
      @offer(after(id), Path { ..path, cost: path.cost + lanes.skip_costs[id] })
    :sequence | :repeat =>
      @offer(node.children.first().map(first => before(first)) else after(id), path)
    :choice => for option in node.children { @offer(before(option), path) }
  }
}

fn Paths.go_on_from(edit self, lanes: Lanes, id: NodeId, path: Path, edit trails: Trails<Deed>) {
  claim @improve_on(old self) and @pass_on(lanes, after(id), path.cost)

  nodes = lanes.tree.nodes
  parent = nodes[id].parent else panic("only a lane can be the root")
  next = nodes[id].end
  is_last = next == nodes[parent].end
  match nodes[parent].kind {
    :sequence => @offer(if is_last { after(parent) } else { before(next) }, path)
    :choice => @offer(after(parent), path)
    :repeat if is_last => {
      trail = trails.extend(path.trail, :picked(:again(parent)))
      @offer(before(nodes[parent].children[0]), Path { ..path, trail })
    }
    :repeat => {
      @offer(after(parent), path)
      @offer(before(next), path)
    }
    :step(_) | :parallel => panic("a lane ends where its branch does")
  }
}
