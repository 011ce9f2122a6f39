// A search that takes polynomial time, however many parallel branches there are.
//
// If the branches of a parallel part have no names in common, each event can only go to one of
// them. So on any stretch of the trace, the branches can be aligned separately and their costs
// added up, with no need to try their interleavings.
//
// A *lane* is the whole procedure, or one branch of a parallel part. Its *items* are its own steps,
// and the parallel parts that are directly in it. A *sweep* takes a lane through the events from
// some start, and finds the lane's lowest cost for every end.
//
// Costs here are *net*: every event is paid for as an extra in advance, and a match refunds that.
// So a lane can ignore the events that aren't its own.
//
// Contested names break the premise, so their events are left out and their steps are free. If the
// trace has any, the result is only a floor.
import ../model/tree as trees { NameId, NodeId, Price, Tree }
import ./basics { Budget, Event, OutOfBudget, Outcome, Solution, Trail, Trails }
import ./layout { Pick }

// An event that one of a lane's items could match.
data Cue { position: Size, item: NodeId }

// A lane's lowest cost falls by `amount` once the event at `position` is included.
data Saving { position: Size, amount: Int }

// What a path through a lane did. A parallel part took the events in a range of positions, and how
// it used them is only worked out for the winning path.
type Deed = picked(Pick) | covered(NodeId, Size, Size)

// The cheapest known path to some point.
data Path { cost: Int, trail: Trail = none }

// A path that entered a parallel part at position `start`, and leaves it at a later event.
data Crossing { cost: Int, trail: Trail, start: Size }

// A lane has a point before each node and a point after it.
type Point = Size

fn before(id: NodeId) -> Point { 2 * id }

fn after(id: NodeId) -> Point { 2 * id + 1 }

type Solver {
  tree: read Tree,
  skip_costs: List<Int>,
  cues: Map<NodeId, List<Cue>> = Map(),                // For each lane, in the trace's order.
  savings: Map<(NodeId, Size), List<Saving>> = Map(),  // For a lane and its first cue.
}

type Sweep {
  lane: NodeId,
  paths: List<Path?>,  // For each of the lane's points.
  improved: Heap<(Int, Point)> = Heap(),  // The points whose new cost hasn't been passed on yet.
  entry_costs: Map<NodeId, Int> = Map(),  // The cost at which each parallel part was last entered.
  crossings: Map<(NodeId, Size), Crossing> = Map(),  // For a part and the last event that it takes.
  trails: Trails<Deed> = Trails.new(),
  savings: List<Saving> = [],
}

const work_per_operation = 4

pub fn search(tree: Tree, events: [Event], edit budget: Budget) -> Outcome fails OutOfBudget {
  left_out = Set.of(events.map(event => event.name).filter(name => tree.name(name).is_contested))
  prices = List.filled_by(tree.names.size, name => if left_out.has(name) {
    Price { skip: 0, extra: 0 }
  } else {
    tree.name(name).price()
  })

  skip_costs = trees.cheapest_runs(tree.nodes, prices)
  var solver = Solver { tree, skip_costs }, cost = skip_costs[trees.root]
  for event in events {
    if left_out.has(event.name) { continue }
    cost += tree.name(event.name).extra_cost
    solver.add_cues(event, edit budget)
  }

  end = (events.last()?.position else 0) + 1
  sweep = solver.sweep(trees.root, 0, end, edit budget)
  cost -= sweep.savings.sum(saving => saving.amount)
  if not left_out.is_empty() { return Outcome { best: none, floor: cost } }

  Outcome { best: Solution { picks: solver.picks_of(sweep, edit budget), cost }, floor: cost }
}

// Tells each lane about an event, if the lane holds a step of its name.
fn Solver.add_cues(edit self, event: Event, edit budget: Budget) fails OutOfBudget {
  for step in @tree.name(event.name).steps {
    var next: NodeId? = step
    while next is some(item) {
      budget.spend(work_per_operation)
      lane = @tree.nodes[item].lane
      @add_cue(lane, Cue { position: event.position, item })
      next = @tree.nodes[lane].parent
    }
  }
}

fn Solver.add_cue(edit self, lane: NodeId, cue: Cue) {
  edit cues = @cues.get_or_insert(lane, [])
  if cues.last() != cue { cues.push(cue) }
}

fn Solver.cues_of(self, lane: NodeId) -> [Cue] {
  cues = @cues.get(lane) else return []
  cues
}

// Returns the index of a lane's first cue at or after a position.
fn Solver.cue_index(self, lane: NodeId, position: Size) -> Size {
  @cues_of(lane).partition_point(cue => cue.position < position)
}

// Takes a lane through the events at the positions `start..end`.
// allow(may-not-terminate): a sweep only starts others for the lanes inside its own.
fn Solver.sweep(edit self, lane: NodeId, start: Size, end: Size, edit budget: Budget) -> Sweep
    fails OutOfBudget {
  points = before(@tree.nodes[lane].end) - before(lane)
  budget.spend(points + 16 * work_per_operation)
  var sweep = Sweep { lane, paths: List.filled(points, none) }
  sweep.offer(before(lane), Path { cost: 0 })
  @spread(edit sweep, edit budget)

  cues = copy @cues_of(lane)[@cue_index(lane, start)..@cue_index(lane, end)]
  var arrivals = List<(NodeId, Path)>()
  for at, cue in cues {
    budget.spend(work_per_operation)
    if @arrival(edit sweep, cue, edit budget) is some(path) { arrivals.push((cue.item, path)) }

    // No item may see where another got to by the same event, or the event would be matched twice.
    if cues.get(at + 1)?.position == cue.position { continue }

    cost_so_far = sweep.path_to(after(lane)).cost
    while arrivals.pop() is some((item, path)) { sweep.offer(after(item), path) }
    @spread(edit sweep, edit budget)
    amount = cost_so_far - sweep.path_to(after(lane)).cost
    if amount > 0 {
      sweep.savings.push(Saving { position: cue.position, amount })
    }
  }

  sweep
}

// Returns the best path whose last act is that the cue's item takes its event, if that's any use.
fn Solver.arrival(edit self, edit sweep: Sweep, cue: Cue, edit budget: Budget) -> Path?
    fails OutOfBudget {
  to_beat = sweep.path_to(after(cue.item)).cost
  if @tree.nodes[cue.item].kind is :step(name) {
    entry = sweep.path_to(before(cue.item))
    cost = entry.cost - @tree.name(name).extra_cost
    if cost >= to_beat { return none }
    return Path {
      cost,
      trail: sweep.trails.extend(entry.trail, :picked(:matched(cue.item, cue.position))),
    }
  }

  @enter_parallel(edit sweep, cue.item, cue.position, edit budget)
  crossing = try sweep.crossings.swap_remove((cue.item, cue.position))
  if crossing.cost >= to_beat { return none }
  deed: Deed = :covered(cue.item, crossing.start, cue.position + 1)
  Path { cost: crossing.cost, trail: sweep.trails.extend(crossing.trail, deed) }
}

// Notes each later event after which a path that enters a parallel part at `start` could leave it.
fn Solver.enter_parallel(
  edit self,
  edit sweep: Sweep,
  part: NodeId,
  start: Size,
  edit budget: Budget,
) fails OutOfBudget {
  // An earlier entry at the same cost can do all that this one could.
  entry = sweep.path_to(before(part))
  if sweep.entry_costs.put(part, entry.cost) == entry.cost { return }

  var savings = List<Saving>()
  for branch in @tree.nodes[part].children {
    budget.spend(work_per_operation)
    key = (branch, @cue_index(branch, start))
    if not @savings.has(key) {
      found = @sweep(branch, start, Size.largest(), edit budget).savings
      @savings[key] = found
    }

    savings.extend(@savings[key])
  }

  budget.spend(savings.size * work_per_operation)
  savings.sort_by_int(saving => saving.position)
  var crossing = Crossing { cost: entry.cost + @skip_costs[part], trail: entry.trail, start }
  for saving in savings {
    crossing.cost -= saving.amount
    edit known = sweep.crossings.get_or_insert((part, saving.position), crossing)
    if crossing.cost < known.cost { known = crossing }
  }
}

// Passes improvements on to wherever a path can go without an event. This is Dijkstra's algorithm.
fn Solver.spread(self, edit sweep: Sweep, edit budget: Budget) fails OutOfBudget {
  while sweep.improved.pop(is_cheaper) is some((cost, point)) {
    budget.spend(work_per_operation)
    path = sweep.path_to(point)
    if path.cost < cost { continue }

    id = point / 2
    if point == before(id) {
      @go_into(edit sweep, id, path)
    } else if id != sweep.lane {
      @go_on_from(edit sweep, id, path)
    }
  }
}

fn Solver.go_into(self, edit sweep: Sweep, id: NodeId, path: Path) {
  node = @tree.nodes[id]
  match node.kind {
    :step(_) | :parallel =>
      sweep.offer(after(id), Path { ..path, cost: path.cost + @skip_costs[id] })
    :sequence | :repeat =>
      sweep.offer(node.children.first().map(first => before(first)) else after(id), path)
    :choice => for option in node.children { sweep.offer(before(option), path) }
  }
}

fn Solver.go_on_from(self, edit sweep: Sweep, id: NodeId, path: Path) {
  parent = @tree.nodes[id].parent else panic("only a lane can be the root")
  next = @tree.nodes[id].end
  is_last = next == @tree.nodes[parent].end
  match @tree.nodes[parent].kind {
    :sequence => sweep.offer(if is_last { after(parent) } else { before(next) }, path)
    :choice => sweep.offer(after(parent), path)
    :repeat if is_last => {
      trail = sweep.trails.extend(path.trail, :picked(:again(parent)))
      sweep.offer(before(@tree.nodes[parent].children[0]), Path { ..path, trail })
    }
    :repeat => {
      sweep.offer(after(parent), path)
      sweep.offer(before(next), path)
    }
    :step(_) | :parallel => panic("a lane ends where its branch does")
  }
}

// Returns the picks of the best path through a lane, including those in its parallel parts.
// allow(may-not-terminate): each call is for a lane inside the one before.
fn Solver.picks_of(edit self, sweep: Sweep, edit budget: Budget) -> List<Pick> fails OutOfBudget {
  var picks = List<Pick>()
  for deed in sweep.trails.items(sweep.path_to(after(sweep.lane)).trail) {
    match deed {
      :picked(pick) => picks.push(pick)
      :covered(part, start, end) => for branch in @tree.nodes[part].children {
        inner = @sweep(branch, start, end, edit budget)
        picks.append(@picks_of(inner, edit budget))
      }
    }
  }

  picks
}

fn Sweep.path_to(self, point: Point) -> Path {
  @paths[point - before(@lane)] else panic("skipping reaches every point before the first event")
}

fn Sweep.offer(edit self, point: Point, path: Path) {
  edit known = @paths[point - before(@lane)]
  if known is some(best) and best.cost <= path.cost { return }
  known = path
  @improved.push((path.cost, point), is_cheaper)
}

fn is_cheaper(a: (Int, Point), b: (Int, Point)) -> Bool { a < b }
