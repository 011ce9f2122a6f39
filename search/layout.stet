// Turns what a search has picked into a complete run of the procedure.
//
// A search only says which events it matched to which steps. This module fills in the skipped steps
// around those by following the procedure itself, so the run is legal whatever the search says.
import ../model/legal { allows }
import ../model/parts { Part }
import ../model/tree as trees { NodeId, Tree }

pub type Pick =
  | matched(NodeId, Size)  // A step, and the position of its event in the trace.
  | again(NodeId)          // A repeat goes back to its first part.

fn Pick.node(self) -> NodeId {
  match self {
    :matched(id, _) | :again(id) => id
  }
}

// One step of a run. It's skipped if it has no event.
pub data Planned { name: Text, node: NodeId, event: Size? }

pub spec fn names_of(run: [Planned]) -> [Text] { run.map(step => step.name) }

// Returns the cheapest run of a part that includes the picks. The part is node `id` of the tree.
// The picks have to be in order, except between the branches of a parallel part.
// allow(deep-input): it goes only as deep as the procedure's parts are nested.
pub fn run_of(part: Part, tree: Tree, id: NodeId, picks: [Pick]) -> List<Planned> {
  claim allows(part, names_of(result))
  claim terminates

  match part {
    :step(name) => [Planned { name, node: id, event: event_of(picks) }]
    :sequence(parts) => run_in_turn(parts, tree, id, picks)
    :choice(parts) => {
      chosen = chosen_option(tree, id, picks)
      run_of(parts[chosen], tree, tree.nodes[id].children[chosen], picks)
    }
    :parallel(parts) => run_together(parts, tree, id, picks)
    :repeat(body, redo) => run_in_rounds(body, redo, tree, id, picks)
  }
}

fn event_of(picks: [Pick]) -> Size? {
  match picks {
    [] => none
    [:matched(_, event)] => event
    else => panic("a step is matched at most once in a round")
  }
}

fn chosen_option(tree: Tree, id: NodeId, picks: [Pick]) -> Int {
  if picks.first() is some(pick) { return tree.position_toward(id, pick.node()) }
  tree.nodes[id].children.find_min_by(child => tree.skip_costs[child])
    else panic("no choice is empty")
}

fn run_in_turn(parts: [Part], tree: Tree, id: NodeId, picks: [Pick]) -> List<Planned> {
  claim legal.allows_in_turn(parts, parts.size, names_of(result))

  shares = share_out(tree, id, picks)
  var run = List<Planned>()
  for at, part in parts {
    next = run_of(part, tree, tree.nodes[id].children[at], shares[at])
    proof legal.one_more_in_turn(parts, at, names_of(run), names_of(next))
    run.append(next)
  }

  run
}

fn run_together(parts: [Part], tree: Tree, id: NodeId, picks: [Pick]) -> List<Planned> {
  claim legal.allows_together(parts, parts.size, names_of(result))

  shares = share_out(tree, id, picks)
  var run = List<Planned>()
  for at, part in parts {
    run = interleave(run, run_of(part, tree, tree.nodes[id].children[at], shares[at]))
  }

  run
}

fn run_in_rounds(body: Part, redo: Part, tree: Tree, id: NodeId, picks: [Pick]) -> List<Planned> {
  claim allows(:repeat(body, redo), names_of(result))

  children = tree.nodes[id].children
  var rounds =
    picks.split_where(pick => pick == :again(id)).map(round => share_out(tree, id, round))

  // A repeat can't end in its second part.
  if not rounds[rounds.size - 1][1].is_empty() { rounds.push([[], []]) }

  var run = run_of(body, tree, children[0], rounds[0][0])
  for at in 1..rounds.size {
    // The run could stop after any round.
    invariant legal.allows_repeats(body, redo, at - 1, names_of(run))

    back = run_of(redo, tree, children[1], rounds[at - 1][1])
    next = run_of(body, tree, children[0], rounds[at][0])
    proof legal.one_more_repeat(body, redo, at - 1, names_of(run), names_of(back), names_of(next))
    run.append(back)
    run.append(next)
  }

  run
}

// Returns the picks that belong to each of a node's children.
fn share_out(tree: Tree, id: NodeId, picks: [Pick]) -> List<List<Pick>> {
  var shares = List.filled(tree.nodes[id].children.size, List<Pick>())
  for pick in picks { shares[tree.position_toward(id, pick.node())].push(pick) }
  shares
}

// Merges the runs of two branches, so that their events are in the trace's order.
fn interleave(left: [Planned], right: [Planned]) -> List<Planned> {
  claim legal.interleaves(names_of(left), names_of(right), names_of(result))

  var run = List<Planned>(), i = 0, j = 0
  while i < left.size or j < right.size {
    invariant legal.interleaves(names_of(left[..i]), names_of(right[..j]), names_of(run))

    if j == right.size or (i < left.size and goes_first(left[i], right[j])) {
      run.push(left[i])
      i += 1
    } else {
      run.push(right[j])
      j += 1
    }
  }

  run
}

// A skipped step goes as soon as it can, which is right after the one before it in its branch.
fn goes_first(left: Planned, right: Planned) -> Bool {
  left_event = left.event else return true
  right.event is some(right_event) and left_event < right_event
}
