// Shows that every legal run has a plan, whichever of its steps are matched.
import ../../model/legal { interleaves, is_run, is_run_in_rounds, is_run_in_turn, is_run_together }
import ../../model/parts { Part, Step, size_before, size_of }
import ../../model/tree as trees { NodeId, Tree }
import ../basics { Event }
import ../layout { Planned, steps_of }
import ./plan { Plan, at_start, is_plan, matches_of, net, takes }

pub spec fn plan_of_step(tree: Tree, planned: Planned) -> Plan {
  name = tree.names.position(planned.step.name) else return :done
  if planned.event is some(position) { :matched(Event { position, name }) } else { :skipped(name) }
}

pub spec fn matches_in(tree: Tree, run: [Planned], event: Event) -> Int {
  claim result >= 0
  claim if result > 0 { run.any(planned => planned.event == event.position) }

  run.sum(planned => matches_of(plan_of_step(tree, planned), event))
}

pub spec fn net_of(tree: Tree, run: [Planned]) -> Int {
  run.sum(planned => net(plan_of_step(tree, planned), tree.prices()))
}

pub spec fn are_known(tree: Tree, run: [Planned]) -> Bool {
  run.all(planned => tree.names.has(planned.step.name))
}

pub spec fn is_in_order(run: [Planned]) -> Bool {
  every j in 0..run.size {
    every i in 0..j {
      if run[i].event is some(first) and run[j].event is some(second) { first < second }
    }
  }
}

// Whether the run is in order, and all of its events come before those of the plan.
spec fn leads_into(run: [Planned], later: Plan) -> Bool {
  is_in_order(run) and every planned in run {
    every event: Event {
      if takes(later, event) and planned.event is some(position) { position < event.position }
    }
  }
}

// Whether a plan has the matches and the price of a run and a later plan together.
pub spec fn stands_for(tree: Tree, whole: Plan, run: [Planned], later: Plan) -> Bool {
  are_known(tree, run)
    and net(whole, tree.prices()) == net_of(tree, run) + net(later, tree.prices())
    and every event: Event {
      matches_of(whole, event) == matches_in(tree, run, event) + matches_of(later, event)
    }
}

pub spec fn has_plan(tree: Tree, id: NodeId, last: Int, run: [Planned], later: Plan) -> Bool {
  any whole: Plan {
    is_plan(tree, id, last, whole) and stands_for(tree, whole, run, later)
  }
}

proof fn found(tree: Tree, id: NodeId, last: Int, run: [Planned], later: Plan, whole: Plan) {
  require is_plan(tree, id, last, whole), stands_for(tree, whole, run, later)

  claim has_plan(tree, id, last, run, later)
}

pub proof fn run_has_plan(tree: Tree, id: NodeId, part: Part, run: [Planned]) {
  require tree.has_part(id, part), is_run(part, id, steps_of(run)), is_in_order(run)
  decreases (tree.nodes.size - id, 2, 0)

  claim has_plan(tree, id, at_start, run, :done)

  trees.node_has_its_shape(tree, id)
  if part is :step(_) {
    trees.step_has_its_name(tree, id)
    found(tree, id, at_start, run, :done, plan_of_step(tree, run[0]))
  }

  if part is :sequence(parts) { turns_have_plan(tree, id, parts, parts.size, run, :done) }
  if part is :parallel(parts) { branches_have_plan(tree, id, parts, run, []) }
  if part is :choice(parts) {
    prove every at in 0..parts.size {
      if is_run(parts[at], id + 1 + size_before(parts, at), steps_of(run)) {
        has_plan(tree, id, at_start, run, :done)
      }
    } by {
      child_has_plan(tree, id, at_start, at, run, :done)
    }
  }

  if part is :repeat(body, redo) {
    prove every repeats: Size {
      if is_run_in_rounds(body, redo, id + 1, repeats, steps_of(run)) {
        has_plan(tree, id, at_start, run, :done)
      }
    } by {
      rounds_have_plan(tree, id, body, redo, repeats, run, :done)
    }
  }
}

// Whether the run is one of the child at a position.
spec fn is_run_of_child(tree: Tree, id: NodeId, at: Int, run: [Planned]) -> Bool {
  node = tree.nodes.get(id) else return false
  inner = parts.children_of(node.source)
  0 <= at < inner.size and is_run(inner[at], id + 1 + size_before(inner, at), steps_of(run))
}

proof fn child_has_plan(tree: Tree, id: NodeId, last: Int, at: Int, run: [Planned], later: Plan) {
  require is_run_of_child(tree, id, at, run), is_plan(tree, id, at, later), leads_into(run, later)
  require id < tree.nodes.size
    and at_start <= last < tree.nodes[id].children.size
    and plan.may_follow(tree.nodes[id], last, at)
  decreases (tree.nodes.size - id, 0, 0)

  claim has_plan(tree, id, last, run, later)

  child = tree.nodes[id].children[at]
  trees.child_has_its_part(tree, id, at)
  run_has_plan(tree, child, tree.nodes[child].source, run)
  prove every now: Plan {
    if is_plan(tree, child, at_start, now) and stands_for(tree, now, run, :done) {
      has_plan(tree, id, last, run, later)
    }
  } by {
    found(tree, id, last, run, later, :then(at, now, later))
  }
}

// A plan for the end of a run can stand in for that end.
proof fn end_is_planned(tree: Tree, id: NodeId, run: [Planned], cut: Int, later: Plan, rest: Plan) {
  require 0 <= cut <= run.size, leads_into(run, later), stands_for(tree, rest, run[cut..], later)

  claim leads_into(run[..cut], rest)
  claim if has_plan(tree, id, at_start, run[..cut], rest) {
    has_plan(tree, id, at_start, run, later)
  }
}

proof fn cut_in_two(run: [Planned], cut: Int, later: Plan) {
  require 0 <= cut <= run.size, leads_into(run, later)

  claim steps_of(run)[..cut] == steps_of(run[..cut])
    and steps_of(run)[cut..] == steps_of(run[cut..])
  claim leads_into(run[cut..], later)
}

proof fn turns_have_plan(
  tree: Tree,
  id: NodeId,
  parts: List<Part>,
  count: Int,
  run: [Planned],
  later: Plan,
) {
  require tree.has_part(id, :sequence(parts)), 0 <= count <= parts.size
  require is_run_in_turn(parts, id + 1, count, steps_of(run)),
    is_plan(tree, id, count - 1, later),
    leads_into(run, later)
  decreases (tree.nodes.size - id, 1, count)

  spec goal = has_plan(tree, id, at_start, run, later)

  claim goal

  if count == 0 {
    found(tree, id, at_start, run, later, later)
    return
  }

  steps = steps_of(run)
  prove every cut in 0..=run.size {
    if is_run_in_turn(parts, id + 1, count - 1, steps[..cut])
        and is_run(parts[count - 1], id + 1 + size_before(parts, count - 1), steps[cut..]) {
      goal
    }
  } by {
    cut_in_two(run, cut, later)
    child_has_plan(tree, id, count - 2, count - 1, run[cut..], later)
    prove every rest: Plan {
      if is_plan(tree, id, count - 2, rest) and stands_for(tree, rest, run[cut..], later) { goal }
    } by {
      end_is_planned(tree, id, run, cut, later, rest)
      turns_have_plan(tree, id, parts, count - 1, run[..cut], rest)
    }
  }
}

proof fn rounds_have_plan(
  tree: Tree,
  id: NodeId,
  body: Part,
  redo: Part,
  repeats: Size,
  run: [Planned],
  later: Plan,
) {
  require tree.has_part(id, :repeat(body, redo)),
    is_run_in_rounds(body, redo, id + 1, repeats, steps_of(run))
  require is_plan(tree, id, 0, later), leads_into(run, later)
  decreases (tree.nodes.size - id, 1, repeats)

  spec goal = has_plan(tree, id, at_start, run, later)

  claim goal

  if repeats == 0 {
    child_has_plan(tree, id, at_start, 0, run, later)
    return
  }

  steps = steps_of(run)
  prove every i in 0..=run.size {
    every j in i..=run.size {
      if is_run_in_rounds(body, redo, id + 1, repeats - 1, steps[..i])
          and is_run(redo, id + 1 + size_of(body), steps[i..j])
          and is_run(body, id + 1, steps[j..]) {
        goal
      }
    }
  } by {
    cut_in_two(run, j, later)
    child_has_plan(tree, id, 1, 0, run[j..], later)
    front = run[..j]
    prove every last: Plan {
      if is_plan(tree, id, 1, last) and stands_for(tree, last, run[j..], later) { goal }
    } by {
      end_is_planned(tree, id, run, j, later, last)
      cut_in_two(front, i, last)
      child_has_plan(tree, id, 0, 1, front[i..], last)
      prove every rest: Plan {
        if is_plan(tree, id, 0, rest) and stands_for(tree, rest, front[i..], last) { goal }
      } by {
        end_is_planned(tree, id, front, i, last, rest)
        rounds_have_plan(tree, id, body, redo, repeats - 1, front[..i], rest)
      }
    }
  }
}

// The run is of the first branches, and `later` has a plan for each of the others.
proof fn branches_have_plan(
  tree: Tree,
  id: NodeId,
  parts: List<Part>,
  run: [Planned],
  later: List<Plan>,
) {
  spec count = parts.size - later.size

  require tree.has_part(id, :parallel(parts)),
    count >= 0,
    tree.nodes[id].children.size == parts.size
  require is_run_together(parts, id + 1, count, steps_of(run)), is_in_order(run)
  require every at, branch in later {
    is_plan(tree, tree.nodes[id].children[count + at], at_start, branch)
  }

  decreases (tree.nodes.size - id, 1, count)

  spec goal = has_plan(tree, id, at_start, run, :together(later))

  claim goal

  if count == 0 { return }

  child = tree.nodes[id].children[count - 1]
  prove every others: List<Step> {
    every last: List<Step> {
      if interleaves(others, last, steps_of(run))
          and is_run_together(parts, id + 1, count - 1, others)
          and is_run(parts[count - 1], child, last) {
        goal
      }
    }
  } by {
    (left, right) = taken_apart(tree, others, last, run)
    run_has_plan(tree, child, parts[count - 1], right)
    prove every branch: Plan {
      if is_plan(tree, child, at_start, branch) and stands_for(tree, branch, right, :done) { goal }
    } by {
      prove stands_for(tree, :together([branch] + later), right, :together(later))
      branches_have_plan(tree, id, parts, left, [branch] + later)
    }
  }
}

// Undoes an interleaving.
spec fn taken_apart(
  tree: Tree,
  left: [Step],
  right: [Step],
  run: [Planned],
) -> ([Planned], [Planned]) {
  opaque

  require interleaves(left, right, steps_of(run)), is_in_order(run)
  decreases run.size

  claim steps_of(result.0) == left and steps_of(result.1) == right
  claim result.0.all(planned => run.has(planned)) and result.1.all(planned => run.has(planned))
  claim are_known(tree, run) == (are_known(tree, result.0) and are_known(tree, result.1))
  claim is_in_order(result.0) and is_in_order(result.1)
  claim net_of(tree, run) == net_of(tree, result.0) + net_of(tree, result.1)
  claim every event: Event {
    matches_in(tree, run, event)
      == matches_in(tree, result.0, event) + matches_in(tree, result.1, event)
  }

  last = run.last() else return ([], [])
  before = run[..run.size - 1]
  prove steps_of(run)[..run.size - 1] == steps_of(before)
  if left.last() == last.step and interleaves(left[..left.size - 1], right, steps_of(before)) {
    (first, second) = taken_apart(tree, left[..left.size - 1], right, before)
    (first + [last], second)
  } else {
    (first, second) = taken_apart(tree, left, right[..right.size - 1], before)
    (first, second + [last])
  }
}
