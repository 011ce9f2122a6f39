// A search that takes polynomial time, however many parallel branches there are.
//
// If the branches of a parallel part have no names in common, each event can only go to one of
// them. So on any stretch of the trace, the branches can be aligned separately and their costs
// added up, with no need to try their interleavings.
//
// A *sweep* takes a lane (lanes.stet) through the events from some start, and finds the lane's
// lowest cost for every end.
//
// Costs here are *net*: every event is paid for as an extra in advance, and a match refunds that.
// So a lane can ignore the events that aren't its own.
//
// Contested names break the premise, so their events are left out and their steps are free. If the
// trace has any, the result is only a floor.
import ../model/tree as trees { NodeId, Tree }
import ./basics { Budget, Event, OutOfBudget, Outcome, Solution, Trail, Trails, are_in_order }
import ./lanes as dealing { Cue, Lanes, work_per_operation }
import ./layout { Pick }
import ./paths { Deed, Path, Paths, after, before }

// A lane's lowest cost falls by `amount` once the event at `position` is included.
data Saving { position: Size, amount: Int }

// The savings that are known, for a lane and the position that it starts from.
type Memo = Map<(NodeId, Size), List<Saving>>

// A path that entered a parallel part at position `start`, and leaves it at a later event.
data Crossing { cost: Int, trail: Trail, start: Size }

type Sweep {
  paths: Paths,
  arrivals: List<(NodeId, Path)> = [],    // The items that the current event gets a path through.
  entry_costs: Map<NodeId, Int> = Map(),  // The cost at which each parallel part was last entered.
  crossings: Map<Cue, Crossing> = Map(),  // For a part and the last event that it takes.
  trails: Trails<Deed> = Trails.new(),
  savings: List<Saving> = [],
}

pub fn search(tree: Tree, events: [Event], edit budget: Budget) -> Outcome fails OutOfBudget {
  proved require are_in_order(events)

  left_out = Set.of(events.map(event => event.name).filter(name => tree.name(name).is_contested))
  prices = List.filled_by(tree.names.size, name => if left_out.has(name) {
    dealing.free
  } else {
    tree.name(name).price()
  })

  lanes = Lanes.new(tree, events, prices, edit budget)

  var memo = Memo()
  end = (events.last()?.position else 0) + 1
  sweep = sweep_lane(lanes, trees.root, 0, end, edit memo, edit budget)
  paid = lanes.skip_costs[trees.root] + events.sum(event => Int(prices[event.name].extra))
  cost = paid - sweep.savings.sum(saving => saving.amount)
  if not left_out.is_empty() { return Outcome { best: none, floor: cost } }

  Outcome {
    best: Solution { picks: sweep.picks(lanes, edit memo, edit budget), cost },
    floor: cost,
  }
}

// Takes a lane through the events at the positions `start..end`.
// allow(may-not-terminate): a sweep only starts others for the lanes inside its own.
fn sweep_lane(
  lanes: Lanes,
  lane: NodeId,
  start: Size,
  end: Size,
  edit memo: Memo,
  edit budget: Budget,
) -> Sweep fails OutOfBudget {
  var sweep = Sweep { paths: Paths.new(lanes, lane, edit budget) }
  sweep.paths.spread(lanes, edit sweep.trails, edit budget)

  var cues = lanes.cues_from(lane, start)
  while cues.first() is some(first) and first.position < end {
    position = first.position
    count = cues.find_where(cue => cue.position != position) else cues.size
    sweep.take_event(lanes, position, cues[..count], edit memo, edit budget)
    cues = cues[count..]
  }

  sweep
}

fn Sweep.take_event(
  edit self,
  lanes: Lanes,
  position: Size,
  cues: [Cue],
  edit memo: Memo,
  edit budget: Budget,
) fails OutOfBudget {
  proved require @paths.are_settled(lanes)
  claim if succeeds { @paths.are_settled(lanes) }

  // No item may see where another got to by the same event, or the event would be matched twice.
  for cue in cues {
    budget.spend(work_per_operation)
    if lanes.tree.nodes[cue.item].kind is :step(name) {
      @match_step(cue, lanes.prices[name].extra)
    } else {
      @enter_parallel(lanes, cue, edit memo, edit budget)
      @leave_parallel(cue)
    }
  }

  cost_so_far = @through().cost
  @paths.take_in(lanes, @arrivals, edit @trails, edit budget)
  @arrivals.clear()
  amount = cost_so_far - @through().cost
  if amount > 0 { @savings.push(Saving { position, amount }) }
}

// Returns the best path through the whole lane.
fn Sweep.through(self) -> Path { @paths.to(after(@paths.lane)) }

fn Sweep.match_step(edit self, cue: Cue, refund: Int) {
  entry = @paths.to(before(cue.item))
  @arrive(cue.item, entry.cost - refund, entry.trail, :picked(:matched(cue.item, cue.position)))
}

fn Sweep.leave_parallel(edit self, cue: Cue) {
  crossing = @crossings.swap_remove(cue) else return
  @arrive(
    cue.item,
    crossing.cost,
    crossing.trail,
    :covered(cue.item, crossing.start, cue.position + 1),
  )
}

// Notes a path whose last deed takes it through an item, if that's any use.
fn Sweep.arrive(edit self, item: NodeId, cost: Int, trail: Trail, deed: Deed) {
  if cost >= @paths.to(after(item)).cost { return }
  @arrivals.push((item, Path { cost, trail: @trails.extend(trail, deed) }))
}

// Notes each event after which a path that enters a parallel part at this cue could leave it.
fn Sweep.enter_parallel(edit self, lanes: Lanes, cue: Cue, edit memo: Memo, edit budget: Budget)
    fails OutOfBudget {
  // An earlier entry at the same cost can do all that this one could.
  entry = @paths.to(before(cue.item))
  if @entry_costs.put(cue.item, entry.cost) == entry.cost { return }

  savings = savings_of_branches(lanes, cue, edit memo, edit budget)
  cost = entry.cost + lanes.skip_costs[cue.item]
  var crossing = Crossing { cost, trail: entry.trail, start: cue.position }
  for saving in savings {
    crossing.cost -= saving.amount
    edit known = @crossings.get_or_insert(Cue { ..cue, position: saving.position }, crossing)
    if crossing.cost < known.cost { known = crossing }
  }
}

// Returns the savings of all of a parallel part's branches from a cue on, in the trace's order.
fn savings_of_branches(lanes: Lanes, cue: Cue, edit memo: Memo, edit budget: Budget) -> List<Saving>
    fails OutOfBudget {
  var savings = List<Saving>()
  for branch in lanes.tree.nodes[cue.item].children {
    budget.spend(work_per_operation)
    start = lanes.cues_from(branch, cue.position).first()?.position else Size.largest()
    if not memo.has((branch, start)) {
      found = sweep_lane(lanes, branch, start, Size.largest(), edit memo, edit budget).savings
      memo[(branch, start)] = found
    }

    savings.extend(memo[(branch, start)])
  }

  budget.spend(savings.size * work_per_operation)
  savings.sort_by_int(saving => saving.position)
  savings
}

// Returns the picks of the best path through a lane, including those in its parallel parts.
// allow(may-not-terminate): each call is for a lane inside the one before.
fn Sweep.picks(self, lanes: Lanes, edit memo: Memo, edit budget: Budget) -> List<Pick>
    fails OutOfBudget {
  var picks = List<Pick>()
  for deed in @trails.items(@through().trail) {
    match deed {
      :picked(pick) => picks.push(pick)
      :covered(part, start, end) => for branch in lanes.tree.nodes[part].children {
        inner = sweep_lane(lanes, branch, start, end, edit memo, edit budget)
        picks.append(inner.picks(lanes, edit memo, edit budget))
      }
    }
  }

  picks
}
