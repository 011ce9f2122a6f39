// Puts a floor under what the rest of a trace will cost, by counting names and ignoring their
// order.
//
// If a name is needed more often than it's still to come, the difference will have to be skipped,
// or may remain if the trace is open. If it's to come more often than there's room for, the
// difference will be extra.
part proofs/outlook

import ../model/traces { Status }
import ../model/tree as trees { NodeId, Tree }
import ./basics { Event, Score, score_of }
import ./progress { Progress }
import ./proofs/counting { events_named, steps_named }
import ./proofs/finishing { finishes }
import ./proofs/plan { Plan, at_start, draws_on, is_future, is_plan, price }

// What the rest of a run can do with one name.
data Demand { needed: Int = 0, room: Int = 0, can_repeat: Bool = false }

// What the rest of a run does with a part.
type Prospect = certain | possible

pub type Outlook {
  pub readonly events: ProofOnly<List<Event>>,  // Those that haven't been passed.
  to_come: List<Int>,                           // The number of them that have each name.
  demands: List<Demand>,                        // Scratch space, for each name.
}
  claim every name, count in @to_come { count == events_named(@events, name) }

pub fn Outlook.new(tree: Tree, events: [Event]) -> Outlook {
  claim result.events == events

  var to_come = List.filled(tree.names.size, 0)
  for event in events { to_come[event.name] += 1 }

  Outlook { events: proof_only(events), to_come, demands: List.filled(tree.names.size, Demand {}) }
}

pub fn Outlook.pass(edit self, event: Event) {
  proved require @events.first() == event
  claim @events == (old @events)[1..]

  @to_come[event.name] -= 1
  @events = proof_only(@events[1..])
}

// Returns a score that no way of going on from `progress` is below.
pub fn Outlook.floor(edit self, tree: Tree, progress: Progress, status: Status) -> Score {
  claim @events == old @events
  claim every rest: Plan {
    if progress.is_valid(tree) and finishes(tree, progress.latest, trees.root, rest) {
      costs_at_least(rest, @events, status, tree.prices(), result.cost)
    }
  }

  @demands.fill(Demand {})
  add_rest(edit @demands, tree, progress, trees.root, false)
  @cost_of_demands(tree, status)
}

fn Outlook.cost_of_demands(self, tree: Tree, status: Status) -> Score {
  claim every rest: Plan {
    if meets(rest, @demands) {
      costs_at_least(rest, @events, status, tree.prices(), result.cost)
    }
  }

  prove every rest: Plan {
    every future: List<Event> { price(rest, @events + future, tree.prices()[..0]) == 0 }
  } by {
    counting.no_names_cost_nothing(rest, @events + future)
  }

  var total = Score { cost: 0 }
  for name in 0..tree.names.size {
    invariant every rest: Plan {
      if meets(rest, @demands) {
        costs_at_least(rest, @events, status, tree.prices()[..name], total.cost)
      }
    }

    score = @demands[name].score(@to_come[name], tree.name(name).price(), status)
    prove every rest: Plan {
      every future: List<Event> {
        if meets(rest, @demands)
            and is_future(@events, status, future)
            and draws_on(rest, @events + future) {
          price(rest, @events + future, tree.prices()[..name]) + score.cost
            <= price(rest, @events + future, tree.prices()[..name + 1])
        }
      }
    } by {
      demand_is_paid_for(rest, @events, future, tree.prices(), name, @demands[name])
    }

    total = total.plus(score)
  }

  total
}

fn Demand.score(self, to_come: Int, each: trees.Price, status: Status) -> Score {
  if @needed > to_come { return score_of(0, (@needed - to_come) * each.skip, status) }
  surplus = if to_come > @room and not @can_repeat { to_come - @room } else { 0 }
  Score { cost: surplus * each.extra }
}

// Adds the steps that are left of a part which has to be finished. Only the outermost repeat marks
// its names, so that nested ones don't take quadratic time.
// allow(may-not-terminate): each call is for a child of the part before.
fn add_rest(
  edit demands: List<Demand>,
  tree: Tree,
  progress: Progress,
  id: NodeId,
  in_repeat: Bool,
) {
  claim only_adds(old demands, demands, :certain)
  claim every rest: Plan {
    if progress.is_valid(tree) and finishes(tree, progress.latest, id, rest) {
      covers(old demands, demands, in_repeat, rest)
    }
  }

  node = tree.nodes[id]
  first = progress.inside(tree, id).first()
    else return add_whole(edit demands, tree, id, :certain, in_repeat)
  if node.kind is :step(_) { return }
  if node.kind is :parallel {
    for done, branch in node.children {
      invariant every rest: Plan {
        if progress.is_valid(tree)
            and rest is :together(plans)
            and finishing.finish_each(tree, progress.latest, id, plans) {
          covers(old demands, demands, in_repeat, :together(plans[..done]))
        }
      }

      add_rest(edit demands, tree, progress, branch, in_repeat)
    }

    return
  }

  current = node.position_toward(first)
  prove every at: Int {
    if progress.is_valid(tree) and finishing.is_current(tree, progress.latest, id, at) {
      at == current
    }
  } by {
    finishing.current_is_found(tree, progress.latest, id, at)
  }

  add_rest(edit demands, tree, progress, node.children[current], in_repeat or node.kind is :repeat)
  if node.kind is :sequence {
    add_turns(edit demands, tree, id, current, :certain, in_repeat)
  }

  if node.kind is :repeat {
    if current != 0 {
      add_whole(edit demands, tree, node.children[0], :certain, true)
    }

    if not in_repeat { allow_repeats(edit demands, tree, id) }
    prove every rest: Plan {
      if progress.is_valid(tree) and finishes(tree, progress.latest, id, rest) {
        covers(old demands, demands, in_repeat, rest)
      }
    } by {
      repeat_has_room(tree, progress.latest, id, old demands, demands, rest)
    }
  }
}

// allow(may-not-terminate): each call is for a child of the part before.
fn add_whole(
  edit demands: List<Demand>,
  tree: Tree,
  id: NodeId,
  prospect: Prospect,
  in_repeat: Bool,
) {
  claim only_adds(old demands, demands, prospect)
  claim every whole: Plan {
    if is_plan(tree, id, at_start, whole) { covers(old demands, demands, in_repeat, whole) }
  }

  node = tree.nodes[id]
  match node.kind {
    :step(name) => {
      demands[name].room += 1
      if prospect is :certain { demands[name].needed += 1 }
    }
    :sequence => add_turns(edit demands, tree, id, at_start, prospect, in_repeat)
    :parallel => for done, branch in node.children {
      invariant every whole: Plan {
        if is_plan(tree, id, at_start, whole) and whole is :together(plans) {
          covers(old demands, demands, in_repeat, :together(plans[..done]))
        }
      }

      add_whole(edit demands, tree, branch, prospect, in_repeat)
    }
    :choice => for done, option in node.children {
      invariant only_adds(old demands, demands, :possible)
      invariant every whole: Plan {
        if is_plan(tree, id, at_start, whole) and whole is :then(at, now, _) and at < done {
          covers(old demands, demands, in_repeat, now)
        }
      }

      add_whole(edit demands, tree, option, :possible, in_repeat)
    }
    :repeat => {
      add_whole(edit demands, tree, node.children[0], prospect, true)
      if not in_repeat { allow_repeats(edit demands, tree, id) }
      prove every whole: Plan {
        if is_plan(tree, id, at_start, whole) { covers(old demands, demands, in_repeat, whole) }
      } by {
        repeat_has_room(tree, [], id, old demands, demands, whole)
      }
    }
  }
}

// Adds the children of a sequence that come after the one at `last`.
// allow(may-not-terminate): each call is for a child of the part before.
fn add_turns(
  edit demands: List<Demand>,
  tree: Tree,
  id: NodeId,
  last: Int,
  prospect: Prospect,
  in_repeat: Bool,
) {
  proved require tree.nodes.get(id)?.kind == :sequence
  claim only_adds(old demands, demands, prospect)
  claim every whole: Plan {
    if is_plan(tree, id, last, whole) { covers(old demands, demands, in_repeat, whole) }
  }

  for done, child in tree.nodes[id].children[last + 1..] {
    invariant every whole: Plan {
      rest = without_first(whole, done)
      if is_plan(tree, id, last, whole) {
        is_plan(tree, id, last + done, rest)
          and covers_until(old demands, demands, in_repeat, whole, rest)
      }
    }

    add_whole(edit demands, tree, child, prospect, in_repeat)
  }
}

fn allow_repeats(edit demands: List<Demand>, tree: Tree, repeat: NodeId) {
  claim only_adds(old demands, demands, :possible) and can_all_repeat(tree, repeat, demands)

  for id in repeat..tree.nodes[repeat].end {
    invariant every inner, node in tree.nodes {
      if repeat <= inner < id and node.kind is :step(name) {
        name < demands.size and demands[name].can_repeat
      }
    }

    if tree.nodes[id].kind is :step(name) { demands[name].can_repeat = true }
  }
}
