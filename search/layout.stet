// Turns what a search has picked into a complete run of the procedure.
//
// A search only says which events it matched to which steps. This module fills in the skipped steps
// around those by following the procedure itself, so the run is legal whatever the search says.
part proofs/layout

import ../model/legal { interleaves, is_run }
import ../model/parts { Part, Step, children_of, size_before }
import ../model/traces { Status }
import ../model/tree as trees { NodeId, Tree }

pub type Pick =
  | matched(NodeId, Size)  // A step, and the position of its event in the trace.
  | again(NodeId)          // A repeat goes back to its first part.

fn Pick.node(self) -> NodeId {
  match self {
    :matched(id, _) | :again(id) => id
  }
}

// One step of a run. If it has no event, it's skipped or still to come.
pub data Planned { step: Step, event: Size? }

pub spec fn steps_of(run: [Planned]) -> [Step] { run.map(planned => planned.step) }

// Returns the cheapest run of a part that includes the picks. The part is node `id` of the tree.
// The picks have to be in order, except between the branches of a parallel part.
// If the part is open, the steps that no match has to wait for come after the last match.
// allow(deep-input): it goes only as deep as the procedure's parts are nested.
pub fn run_of(part: Part, tree: Tree, id: NodeId, picks: [Pick], status: Status) -> List<Planned> {
  proved require tree.has_part(id, part)
  claim is_run(part, id, steps_of(result))
  claim terminates
  decreases (tree.nodes.size - id, tree.nodes[id].children.size + 1)

  match part {
    :step(name) => [Planned { step: Step { name, number: id }, event: event_of(picks) }]
    :sequence(parts) | :parallel(parts) => {
      run = run_of_children(parts, tree, id, 0, parts.size, picks, status)
      proof whole_stretch_is_a_run(part, id, steps_of(run))
      run
    }
    :choice(parts) => {
      chosen = chosen_option(tree, id, picks)
      proof trees.child_has_its_part(tree, id, chosen)
      run_of(parts[chosen], tree, tree.nodes[id].children[chosen], picks, status)
    }
    :repeat(body, redo) => run_in_rounds(body, redo, tree, id, picks, status)
  }
}

// Returns how many of a run's steps are matched or skipped. The others are still to come.
pub fn count_passed(run: [Planned], status: Status) -> Size {
  if status is :finished { return run.size }
  last = run.find_last_where(planned => planned.event is not none) else return 0
  last + 1
}

// A part of an open trace has to be finished if anything that comes after it is picked.
fn status_before(later_picks: Int, status: Status) -> Status {
  if later_picks > 0 { :finished } else { status }
}

fn event_of(picks: [Pick]) -> Size? {
  match picks {
    [] => none
    [:matched(_, event)] => event
    else => panic("a step is matched at most once in a round")
  }
}

fn chosen_option(tree: Tree, id: NodeId, picks: [Pick]) -> Int {
  if picks.first() is some(pick) { return tree.position_toward(id, pick.node()) }
  tree.nodes[id].children.find_min_by(child => tree.skip_costs[child])
    else panic("no choice is empty")
}

// Returns the run of the children at `from..to` of a sequence or a parallel part. Going by halves
// copies each step only a few times, and passes over idle children without laying them out.
fn run_of_children(
  parts: [Part],
  tree: Tree,
  id: NodeId,
  from: Size,
  to: Size,
  picks: [Pick],
  status: Status,
) -> List<Planned> {
  proved require tree.has_part(id, :sequence(parts)) or tree.has_part(id, :parallel(parts))
  proved require from <= to <= parts.size
  claim is_stretch(tree.nodes[id].source, id, from, to, steps_of(result))
  decreases (tree.nodes.size - id, to - from)

  node = tree.nodes[id]
  proof trees.node_has_its_shape(tree, id)
  if picks.is_empty() and node.children[from..to].all(child => tree.skip_costs[child] == 0) {
    proof free_children_can_idle(tree, id, from, to)
    return []
  }

  if to - from <= 1 {
    child = node.children[from..to][0]
    proof trees.child_has_its_part(tree, id, from)
    only = run_of(parts[from], tree, child, picks, status)
    proof child_is_a_stretch(node.source, id, from, steps_of(only))
    return only
  }

  middle = (from + to) / 2
  cut = node.children[middle]
  later = if node.kind is :parallel { 0 } else { picks.count(pick => pick.node() >= cut) }
  left = run_of_children(
    parts,
    tree,
    id,
    from,
    middle,
    picks.filter(pick => pick.node() < cut),
    status_before(later, status),
  )
  right =
    run_of_children(parts, tree, id, middle, to, picks.filter(pick => pick.node() >= cut), status)
  spec first = steps_of(left)
  spec second = steps_of(right)
  run = if node.kind is :parallel { interleave(left, right, status) } else { left + right }
  proof stretches_join(node.source, id, from, middle, to, first, second, steps_of(run))
  run
}

fn run_in_rounds(
  body: Part,
  redo: Part,
  tree: Tree,
  id: NodeId,
  picks: [Pick],
  status: Status,
) -> List<Planned> {
  proved require tree.has_part(id, :repeat(body, redo))
  claim is_run(:repeat(body, redo), id, steps_of(result))
  decreases (tree.nodes.size - id, 0)

  children = tree.nodes[id].children
  var rounds =
    picks.split_where(pick => pick == :again(id)).map(round => share_out(tree, id, round))

  // A repeat can't end in its second part.
  if not rounds[rounds.size - 1][1].is_empty() { rounds.push([[], []]) }

  proof trees.child_has_its_part(tree, id, 0)
  proof trees.child_has_its_part(tree, id, 1)
  var later = rounds.sum(round => round[0].size + round[1].size) - rounds[0][0].size
  var run = run_of(body, tree, children[0], rounds[0][0], status_before(later, status))
  for at in 1..rounds.size {
    // The run could stop after any round.
    invariant legal.is_run_in_rounds(body, redo, id + 1, at - 1, steps_of(run))

    later -= rounds[at - 1][1].size
    back = run_of(redo, tree, children[1], rounds[at - 1][1], status_before(later, status))
    later -= rounds[at][0].size
    next = run_of(body, tree, children[0], rounds[at][0], status_before(later, status))
    proof legal.one_more_repeat(
      body,
      redo,
      id + 1,
      at - 1,
      steps_of(run),
      steps_of(back),
      steps_of(next),
    )
    run.append(back)
    run.append(next)
  }

  run
}

// Returns the picks that belong to each of a node's children.
fn share_out(tree: Tree, id: NodeId, picks: [Pick]) -> List<List<Pick>> {
  var shares = List.filled(tree.nodes[id].children.size, List<Pick>())
  for pick in picks { shares[tree.position_toward(id, pick.node())].push(pick) }
  shares
}

// Merges the runs of two branches, so that their events are in the trace's order.
fn interleave(left: [Planned], right: [Planned], status: Status) -> List<Planned> {
  claim legal.interleaves(steps_of(left), steps_of(right), steps_of(result))

  left_passed = count_passed(left, status)
  right_passed = count_passed(right, status)
  var run = List<Planned>(), i = 0, j = 0
  while i < left.size or j < right.size {
    invariant legal.interleaves(steps_of(left[..i]), steps_of(right[..j]), steps_of(run))

    is_left_next = if j < right_passed {
      i < left_passed and goes_first(left[i], right[j])
    } else {
      i < left.size
    }

    if is_left_next {
      run.push(left[i])
      i += 1
    } else {
      run.push(right[j])
      j += 1
    }
  }

  run
}

// A skipped step goes as soon as it can, which is right after the one before it in its branch.
fn goes_first(left: Planned, right: Planned) -> Bool {
  left_event = left.event else return true
  right.event is some(right_event) and left_event < right_event
}
