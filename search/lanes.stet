// Deals a trace's events out to the lanes that could match them.
//
// A *lane* is the whole procedure, or one branch of a parallel part. Its *items* are its own steps,
// and the parallel parts that are directly in it.
part proofs/lanes

import ../model/tree as trees { NodeId, Price, Tree }
import ./basics { Budget, Event, OutOfBudget, are_in_order }
import ./proofs/plan { Plan, at_start, is_free, is_plan, takes }

// An event that one of a lane's items could match.
pub data Cue { position: Size, item: NodeId }

// For each lane, in the trace's order.
type Cues = Map<NodeId, List<Cue>>

pub type Lanes {
  pub readonly tree: read Tree,
  pub readonly events: ProofOnly<List<Event>>,
  pub readonly prices: List<Price>,
  pub readonly skip_costs: List<Int>,  // For each node, at those prices.
  pub readonly tail_costs: List<Int>,  // The same, for what has to come after it in its lane.
  cues: Cues,
}
  claim trees.are_cheapest(@tree.nodes, @prices, @skip_costs)
  claim are_dealt(@tree, @prices, @events, @cues)

pub const work_per_operation = 4

// An event is left out if its name is free.
pub fn Lanes.new(tree: Tree, events: [Event], prices: [Price], edit budget: Budget) -> Lanes
    fails OutOfBudget {
  proved require are_in_order(events)
  claim if succeeds {
    identical(result.tree, tree) and result.events == events and result.prices == prices
  }

  var cues = Cues()
  for done, event in events {
    invariant are_dealt(tree, prices, events[..done], cues)
    invariant every later in events[done..] { are_sorted_up_to(cues, later.position) }

    if prices[event.name] == free { continue }
    add_cues(edit cues, tree, event, edit budget)
  }

  skip_costs = trees.cheapest_runs(tree.nodes, prices)
  tail_costs = tails(tree, skip_costs)
  Lanes { tree, events: proof_only(events), prices, skip_costs, tail_costs, cues }
}

fn tails(tree: Tree, skip_costs: [Int]) -> List<Int> {
  var totals = List.filled(tree.nodes.size, 0)
  for id, node in tree.nodes {
    var total = if node.kind is :parallel { 0 } else { totals[id] }
    for child in reverse node.children {
      totals[child] = total
      if node.kind is :sequence { total += skip_costs[child] }
    }

    // A repeat can't end in its second part.
    if node.kind is :repeat { totals[node.children[1]] += skip_costs[node.children[0]] }
  }

  totals
}

pub const free = Price { skip: 0, extra: 0 }

// Tells each lane about an event, if the lane holds a step of its name.
fn add_cues(edit cues: Cues, tree: Tree, event: Event, edit budget: Budget) fails OutOfBudget {
  proved require are_sorted_up_to(cues, event.position) and are_passed_up(tree, cues, none)
  claim if succeeds {
    only_gain(old cues, cues, event.position)
      and are_passed_up(tree, cues, none)
      and is_dealt(tree, cues, event)
  }

  steps = tree.name(event.name).steps
  for done, step in steps {
    var next: Cue? = Cue { position: event.position, item: step }
    while next is some(cue) {
      invariant only_gain(old cues, cues, event.position) and are_passed_up(tree, cues, next)
      invariant if next is some(waiting) { waiting.position == event.position }
      invariant every item in steps[..done + 1] {
        own = Cue { position: event.position, item }
        next == own or is_listed(tree, cues, own)
      }

      budget.spend(work_per_operation)
      lane = tree.nodes[cue.item].lane
      add_cue(edit cues, lane, cue)
      next = tree.nodes[lane].parent.map(item => Cue { ..cue, item })
    }
  }
}

fn add_cue(edit cues: Cues, lane: NodeId, cue: Cue) {
  proved require are_sorted_up_to(cues, cue.position)
  claim are_sorted_up_to(cues, cue.position)
  claim every id: NodeId {
    every other: Cue {
      has(cues, id, other) == (has(old cues, id, other) or (id == lane and other == cue))
    }
  }

  edit own = cues.get_or_insert(lane, [])
  if own.last() != cue { own.push(cue) }
}

fn Lanes.cues_of(self, lane: NodeId) -> [Cue] {
  claim every cue: Cue { result.has(cue) == @has_cue(lane, cue) }
  claim is_sorted(result)

  cues = @cues.get(lane) else return []
  cues
}

// Returns a lane's cues from a position on.
pub fn Lanes.cues_from(self, lane: NodeId, start: Size) -> [Cue] {
  claim @are_cues_from(lane, start, result)

  cues = @cues_of(lane)
  cues[cues.partition_point(cue => cue.position < start)..]
}
