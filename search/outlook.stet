// Puts a floor under what the rest of a trace will cost, by counting names and ignoring their
// order.
//
// If a name is needed more often than it's still to come, the difference will have to be skipped.
// If it's to come more often than there's room for, the difference will be extra.
import ../model/tree as trees { NodeId, Tree }
import ./basics { Event }
import ./progress { Progress }

// What the rest of a run can do with one name.
data Demand { needed: Int = 0, room: Int = 0, can_repeat: Bool = false }

// What the rest of a run does with a part.
type Prospect = certain | possible

pub type Outlook {
  to_come: List<Int>,     // For each name, the number of events that haven't been passed.
  demands: List<Demand>,  // Scratch space, for each name.
}

pub fn Outlook.new(tree: Tree, events: [Event]) -> Outlook {
  var to_come = List.filled(tree.names.size, 0)
  for event in events { to_come[event.name] += 1 }
  Outlook { to_come, demands: List.filled(tree.names.size, Demand {}) }
}

pub fn Outlook.pass(edit self, event: Event) { @to_come[event.name] -= 1 }

// Returns a cost that no way of going on from `progress` is below.
pub fn Outlook.floor(edit self, tree: Tree, progress: Progress) -> Int {
  @demands.fill(Demand {})
  @add_rest(tree, progress, trees.root, false)

  var total = 0
  for name, demand in @demands {
    to_come = @to_come[name]
    if demand.needed > to_come {
      total += (demand.needed - to_come) * tree.name(name).skip_cost
    } else if to_come > demand.room and not demand.can_repeat {
      total += (to_come - demand.room) * tree.name(name).extra_cost
    }
  }

  total
}

// Adds the steps that are left of a part which has to be finished. Only the outermost repeat marks
// its names, so that nested ones don't take quadratic time.
// allow(may-not-terminate): each call is for a child of the part before.
fn Outlook.add_rest(edit self, tree: Tree, progress: Progress, id: NodeId, in_repeat: Bool) {
  node = tree.nodes[id]
  first = progress.inside(tree, id).first() else return @add_whole(tree, id, :certain, in_repeat)
  match node.kind {
    :step(_) => {}
    :choice => @add_rest(tree, progress, tree.child_toward(id, first), in_repeat)
    :parallel => for branch in node.children { @add_rest(tree, progress, branch, in_repeat) }
    :sequence => {
      current = tree.position_toward(id, first)
      @add_rest(tree, progress, node.children[current], in_repeat)
      for later in node.children[current + 1..] { @add_whole(tree, later, :certain, in_repeat) }
    }
    :repeat => {
      current = tree.child_toward(id, first)
      @add_rest(tree, progress, current, true)
      if current != node.children[0] { @add_whole(tree, node.children[0], :certain, true) }
      if not in_repeat { @allow_repeats(tree, id) }
    }
  }
}

// allow(may-not-terminate): each call is for a child of the part before.
fn Outlook.add_whole(edit self, tree: Tree, id: NodeId, prospect: Prospect, in_repeat: Bool) {
  node = tree.nodes[id]
  match node.kind {
    :step(name) => {
      @demands[name].room += 1
      if prospect is :certain { @demands[name].needed += 1 }
    }
    :sequence | :parallel => for child in node.children {
      @add_whole(tree, child, prospect, in_repeat)
    }
    :choice => for option in node.children { @add_whole(tree, option, :possible, in_repeat) }
    :repeat => {
      @add_whole(tree, node.children[0], prospect, true)
      if not in_repeat { @allow_repeats(tree, id) }
    }
  }
}

fn Outlook.allow_repeats(edit self, tree: Tree, repeat: NodeId) {
  for node in tree.nodes[repeat..tree.nodes[repeat].end] {
    if node.kind is :step(name) { @demands[name].can_repeat = true }
  }
}
