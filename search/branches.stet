// A search that takes polynomial time, however many parallel branches there are.
//
// If the branches of a parallel part have no names in common, each event can only go to one of
// them. So on any stretch of the trace, the branches can be aligned separately and their costs
// added up, with no need to try their interleavings.
//
// A *sweep* takes a lane (lanes.stet) through the events from some start, and finds the lane's
// lowest cost for every end.
//
// Costs here are *net*: every event is paid for as an extra in advance, and a match refunds that.
// So a lane can ignore the events that aren't its own.
//
// An open trace's run can *pause* right after a match, or inside a parallel part, where each branch
// pauses by itself. Skipping any further would only cost more.
//
// Contested names break the premise, so their events are left out and their steps are free. If the
// trace has any, the result is only a floor.
part proofs/branches

import ../model/traces { Status }
import ../model/tree as trees { NodeId, Tree }
import ./basics {
  Budget, Event, OutOfBudget, Outcome, Score, Solution, Trail, Trails, are_in_order,
}
import ./lanes as dealing { Cue, Lanes, work_per_operation }
import ./layout { Pick }
import ./paths { Deed, Path, Paths, after, before }
import ./proofs/counting
import ./proofs/pausing { pauses_no_lower }
import ./proofs/plan { Plan, at_start, is_plan, net, stays_a_floor }
import ./proofs/routes { Route, Stop, is_reached }

// A lane's lowest cost falls by `amount` once the event at `position` is included.
data Saving { position: Size, amount: Int }

// What a part can do with all of the events from some start. If it needn't be finished, its lowest
// net score is `paused`.
data Summary { savings: List<Saving>, paused: Score }

// The summaries that are known, for a lane and the position that it starts from.
type Memo = Map<(NodeId, Size), Summary>

// A path that enters one last item at a cue, and goes no further. With no cue, it never began.
data Pause { score: Score, trail: Trail = none, last: Cue? = none }

// A path that entered a parallel part at position `start`, and leaves it at a later event.
data Crossing { cost: Int, trail: Trail, start: Size }

type Sweep {
  paths: Paths,
  arrivals: List<(NodeId, Path)> = [],    // The items that the current event gets a path through.
  entry_costs: Map<NodeId, Int> = Map(),  // The cost at which each parallel part was last entered.
  crossings: Map<Cue, Crossing> = Map(),  // For a part and the last event that it takes.
  trails: Trails<Deed> = Trails.new(),
  savings: List<Saving> = [],
  pause: Pause,  // The best so far.
}

pub fn search(tree: Tree, events: [Event], status: Status, edit budget: Budget) -> Outcome
    fails OutOfBudget {
  proved require are_in_order(events)
  claim if succeeds { stays_a_floor(tree, events, status, result.floor.cost) }

  left_out = Set.of(events.map(event => event.name).filter(name => tree.name(name).is_contested))
  prices = List.filled_by(tree.names.size, name => if left_out.has(name) {
    dealing.free
  } else {
    tree.name(name).price()
  })

  lanes = Lanes.new(tree, events, prices, edit budget)

  var memo = Memo()
  end = (events.last()?.position else 0) + 1
  sweep = sweep_lane(lanes, trees.root, 0, end, edit memo, edit budget)
  paid = events.sum(event => Int(prices[event.name].extra))
  cost = paid + lanes.skip_costs[trees.root] - sweep.savings.sum(saving => saving.amount)
  proof savings_give_a_floor(lanes, end, sweep.savings, cost)
  proof pausing.pause_gives_a_floor(lanes, end, sweep.pause.score.cost)
  score = match status {
    :finished => Score { cost }
    :open => sweep.pause.score.plus(Score { cost: paid })
  }

  if not left_out.is_empty() { return Outcome { best: none, floor: score } }

  Outcome {
    best: Solution { picks: sweep.picks(lanes, status, edit memo, edit budget), score },
    floor: score,
  }
}

// Takes a lane through the events at the positions `start..end`.
// allow(may-not-terminate): a sweep only starts others for the lanes inside its own.
fn sweep_lane(
  lanes: Lanes,
  lane: NodeId,
  start: Size,
  end: Size,
  edit memo: Memo,
  edit budget: Budget,
) -> Sweep fails OutOfBudget {
  proved require is_true(memo, lanes)
  claim if succeeds { is_true(memo, lanes) }
  claim if succeeds and start <= end {
    are_savings(lanes, lane, start, end + 1, result.savings)
      and result.savings.all(saving => saving.position < end)
  }

  claim if succeeds and start <= end and pausing.is_past_all(lanes, end) and is_lane(lanes, lane) {
    pauses_no_lower(lanes, lane, start, result.pause.score.cost)
  }

  var sweep = Sweep.new(lanes, lane, edit budget), cues = lanes.cues_from(lane, start)
  spec var now = start
  proof sweep_begins(sweep, lanes, start)
  while cues.first() is some(first) and first.position < end {
    invariant sweep.has_got_to(lanes, start, now) and sweep.has_saved(lanes, start, now)

    // The cues that are left are just those from `now` on.
    invariant lanes.are_cues_from(lane, now, cues)

    position = first.position
    count = cues.find_where(cue => cue.position != position) else cues.size
    proof dealing.first_cues_are_of_one_event(lanes, lane, now, cues, count)
    proof sweep_waits(sweep, lanes, start, now, position)
    sweep.take_event(lanes, proof_only(start), position, cues[..count], edit memo, edit budget)
    cues = cues[count..]
    spec now = position + 1
  }

  proof if start <= end {
    sweep_waits(sweep, lanes, start, now, end)
    pausing.lane_pauses_no_lower(lanes, lane, start, end, sweep.pause.score.cost)
  }

  sweep
}

fn Sweep.new(lanes: Lanes, lane: NodeId, edit budget: Budget) -> Sweep fails OutOfBudget {
  var trails = Trails<Deed>.new(), known = Paths.new(lanes, lane, edit budget)
  known.spread(lanes, edit trails, edit budget)
  if known.to(after(lane)).cost != lanes.skip_costs[lane] {
    panic("a lane starts at the cost of skipping it")
  }

  idle = Pause { score: Score { cost: 0, remaining: lanes.skip_costs[lane] } }
  Sweep { paths: known, trails, pause: idle }
}

fn Sweep.take_event(
  edit self,
  lanes: Lanes,
  start: ProofOnly<Size>,
  position: Size,
  cues: [Cue],
  edit memo: Memo,
  edit budget: Budget,
) fails OutOfBudget {
  proved require position < Size.largest()
    and is_true(memo, lanes)
    and lanes.are_cues_at(@paths.lane, position, cues)
  proved require @has_got_to(lanes, start, position) and @has_saved(lanes, start, position + 1)
  claim if succeeds { @paths.lane == old @paths.lane and is_true(memo, lanes) }
  claim if succeeds {
    @has_got_to(lanes, start, position + 1) and @has_saved(lanes, start, position + 1)
  }

  // No item may see where another got to by the same event, or the event would be matched twice.
  @take_cues(lanes, proof_only(position), cues, edit memo, edit budget)

  spec cued = self
  cost_so_far = @through().cost
  @paths.take_in(lanes, @arrivals, edit @trails, edit budget)
  @arrivals.clear()
  amount = cost_so_far - @through().cost
  if amount > 0 { @savings.push(Saving { position, amount }) }
  proof sweep_moves_on(old self, cued, self, lanes, start, position)
  prove every end: Size {
    if end <= position {
      saved_before(@savings, end) == saved_before(old @savings, end)
    }
  }
}

// Returns the best path through the whole lane.
fn Sweep.through(self) -> Path { @paths.to(after(@paths.lane)) }

fn Sweep.take_cues(
  edit self,
  lanes: Lanes,
  now: ProofOnly<Size>,
  cues: [Cue],
  edit memo: Memo,
  edit budget: Budget,
) fails OutOfBudget {
  proved require is_true(memo, lanes)
    and @is_in_order(lanes, now)
    and cues.all(cue => cue.position == now)
  claim if succeeds {
    is_true(memo, lanes) and @is_in_order(lanes, now) and @carries_on(old self, now)
  }

  claim if succeeds {
    every cue in cues { @is_done_with(lanes, cue) }
  }

  for done, cue in cues {
    // Taking a cue undoes nothing that the sweep had already found.
    invariant is_true(memo, lanes) and @is_in_order(lanes, now) and @carries_on(old self, now)
    invariant every earlier in cues[..done] { @is_done_with(lanes, earlier) }

    budget.spend(work_per_operation)
    if lanes.tree.nodes[cue.item].kind is :step(name) {
      @match_step(lanes, cue, name)
    } else {
      @enter_parallel(lanes, cue, edit memo, edit budget)
      @leave_parallel(proof_only(lanes), cue)
    }
  }
}

fn Sweep.match_step(edit self, lanes: Lanes, cue: Cue, name: trees.NameId) {
  proved require @is_in_order(lanes, cue.position)
    and lanes.tree.nodes.get(cue.item)?.kind == :step(name)
  claim @is_in_order(lanes, cue.position) and @carries_on(old self, cue.position)
  claim @has_taken(lanes, cue) and identical(@crossings, old @crossings)

  entry = @paths.to(before(cue.item))
  cost = entry.cost - lanes.prices[name].extra
  @arrive(cue.item, cost, entry.trail, :picked(:matched(cue.item, cue.position)))
  @pause_in(lanes, cue, entry, Score { cost: cost - entry.cost })
  prove every promise: Promise {
    if promise.item == cue.item
        and lanes.has_item(@paths.lane, cue.item)
        and is_earned(lanes, cue.position, entry.cost, promise) {
      @keeps(cue.position, promise)
    }
  } by {
    if promise.end <= cue.position {
      nothing_is_saved_at_once(lanes, cue.item, cue.position, promise.end)
    }
  }
}

fn Sweep.leave_parallel(edit self, lanes: ProofOnly<Lanes>, cue: Cue) {
  proved require @is_in_order(lanes, cue.position)
  claim @is_in_order(lanes, cue.position) and @carries_on(old self, cue.position)
  claim every other: Cue {
    @crossings.has(other) == ((old @crossings).has(other) and other != cue)
  }

  crossing = @crossings.swap_remove(cue) else return
  @arrive(
    cue.item,
    crossing.cost,
    crossing.trail,
    :covered(cue.item, crossing.start, cue.position + 1),
  )
  prove @carries_on(old self, cue.position)
}

// Notes a path whose last deed takes it through an item, if that's any use.
fn Sweep.arrive(edit self, item: NodeId, cost: Int, trail: Trail, deed: Deed) {
  if cost >= @paths.to(after(item)).cost { return }
  @arrivals.push((item, Path { cost, trail: @trails.extend(trail, deed) }))
}

// Notes a path that enters an item and pauses there, if that's the best so far.
fn Sweep.pause_in(edit self, lanes: Lanes, cue: Cue, entry: Path, inside: Score) {
  score = inside.plus(Score { cost: entry.cost, remaining: lanes.tail_costs[cue.item] })
  if score < @pause.score { @pause = Pause { score, trail: entry.trail, last: cue } }
}

// Notes each event after which a path that enters a parallel part at this cue could leave it.
fn Sweep.enter_parallel(edit self, lanes: Lanes, cue: Cue, edit memo: Memo, edit budget: Budget)
    fails OutOfBudget {
  proved require is_true(memo, lanes) and @is_in_order(lanes, cue.position)
  proved require lanes.tree.nodes.get(cue.item) is some(node) and node.kind is not :step(_)
  claim if succeeds { is_true(memo, lanes) and @is_in_order(lanes, cue.position) }
  claim if succeeds {
    @carries_on(old self, cue.position) and @has_taken(lanes, cue)
  }

  claim if succeeds {
    every other: Cue {
      other.item == cue.item or @crossings.has(other) == (old @crossings).has(other)
    }
  }

  // An earlier entry at the same cost can do all that this one could.
  entry = @paths.to(before(cue.item))
  if @entry_costs.get(cue.item) == entry.cost { return }

  Summary { savings, paused } = summary_of_branches(lanes, cue, edit memo, edit budget)
  @pause_in(lanes, cue, entry, paused)
  cost = entry.cost + lanes.skip_costs[cue.item]
  add_crossings(
    edit @crossings,
    cue.item,
    Crossing { cost, trail: entry.trail, start: cue.position },
    savings,
  )
  @entry_costs[cue.item] = entry.cost
  proof if lanes.has_item(@paths.lane, cue.item) {
    item_can_be_skipped(@paths, lanes, cue.item, entry.cost)
  }

  prove @carries_on(old self, cue.position)
  prove @has_entered(lanes, cue.position, cue.item, entry.cost)
}

// Adds a crossing for each saving. The first one starts from a crossing that skips the whole part.
fn add_crossings(
  edit crossings: Map<Cue, Crossing>,
  item: NodeId,
  skipping: Crossing,
  savings: [Saving],
) {
  proved require is_sorted(savings)
  claim only_adds(old crossings, crossings, item, savings)
    and are_crossed(crossings, item, skipping.cost, savings)

  var crossing = skipping
  for done, saving in savings {
    invariant crossing.cost == skipping.cost - savings[..done].sum(each => each.amount)
    invariant only_adds(old crossings, crossings, item, savings)
      and are_crossed(crossings, item, skipping.cost, savings[..done])

    prove every end: Size {
      saved_before(savings[..done + 1], end)
        == if saving.position < end {
          savings[..done + 1].sum(each => each.amount)
        } else {
          saved_before(savings[..done], end)
        }
    }

    crossing.cost -= saving.amount
    edit known = crossings.get_or_insert(Cue { position: saving.position, item }, crossing)
    if crossing.cost < known.cost { known = crossing }
  }
}

// Adds up all of a parallel part's branches from a cue on. The savings are in the trace's order.
fn summary_of_branches(lanes: Lanes, cue: Cue, edit memo: Memo, edit budget: Budget) -> Summary
    fails OutOfBudget {
  proved require is_true(memo, lanes)
  claim if succeeds {
    is_true(memo, lanes) and are_savings_of_part(lanes, cue, result.savings)
  }

  claim if succeeds and lanes.tree.nodes.get(cue.item)?.kind == :parallel {
    pauses_no_lower(lanes, cue.item, cue.position, result.paused.cost)
  }

  var savings = List<Saving>(), paused = Score { cost: 0 }
  for done, branch in lanes.tree.nodes[cue.item].children {
    invariant pausing.branches_pause_no_lower(lanes, cue, done, paused.cost)

    budget.spend(work_per_operation)
    key = look_up(lanes, branch, cue.position, edit memo, edit budget)
    own = memo[key]
    proof one_more_branch(lanes, cue, done, savings, own.savings)
    proof pausing.one_more_branch(lanes, cue, done, paused.cost, own.paused.cost)
    savings.extend(own.savings)
    paused = paused.plus(own.paused)
  }

  budget.spend(savings.size * work_per_operation)
  savings.sort_by_int(saving => saving.position)
  Summary { savings, paused }
}

// Returns the memo's key for a lane's summary from a position on, and adds it if it's new.
fn look_up(
  lanes: Lanes,
  lane: NodeId,
  position: Size,
  edit memo: Memo,
  edit budget: Budget,
) -> (NodeId, Size) fails OutOfBudget {
  proved require is_true(memo, lanes)
  claim if succeeds {
    is_true(memo, lanes)
      and memo.get(result) is some(summary)
      and is_summary(lanes, lane, position, summary)
  }

  start = lanes.cues_from(lane, position).first()?.position else Size.largest()
  if not memo.has((lane, start)) {
    found = sweep_lane(lanes, lane, start, Size.largest(), edit memo, edit budget)
    memo[(lane, start)] = Summary { savings: take found.savings, paused: found.pause.score }
  }

  proof summary_holds_earlier(lanes, lane, position, start, memo[(lane, start)])
  (lane, start)
}

// Returns the picks of the best path through a lane, or of its best pause if it's open. They
// include those in its parallel parts.
// allow(may-not-terminate): each call is for a lane inside the one before.
fn Sweep.picks(
  self,
  lanes: Lanes,
  status: Status,
  edit memo: Memo,
  edit budget: Budget,
) -> List<Pick> fails OutOfBudget {
  proved require is_true(memo, lanes)
  claim if succeeds { is_true(memo, lanes) }

  var picks = List<Pick>()
  deeds = @deeds(lanes, status)
  for at, deed in deeds {
    own_status = if at == deeds.size - 1 { status } else { Status.finished }
    match deed {
      :picked(pick) => picks.push(pick)
      :covered(part, start, end) => for branch in lanes.tree.nodes[part].children {
        inner = sweep_lane(lanes, branch, start, end, edit memo, edit budget)
        picks.append(inner.picks(lanes, own_status, edit memo, edit budget))
      }
    }
  }

  picks
}

fn Sweep.deeds(self, lanes: Lanes, status: Status) -> List<Deed> {
  if status is :finished { return @trails.items(@through().trail) }

  Cue { position, item } = @pause.last else return []
  last: Deed = if lanes.tree.nodes[item].kind is :step(_) {
    :picked(:matched(item, position))
  } else {
    :covered(item, position, Size.largest())
  }

  @trails.items(@pause.trail) + [last]
}
