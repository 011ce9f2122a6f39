// Why a sequence or a parallel part can be laid out by halves, and without its idle children.
part of layout

// Whether a run carries out the first `count` children of a sequence or a parallel part.
spec fn is_run_up_to(part: Part, number: Int, count: Int, run: [Step]) -> Bool {
  opaque

  if part is :parallel(_) {
    legal.is_run_together(children_of(part), number + 1, count, run)
  } else {
    legal.is_run_in_turn(children_of(part), number + 1, count, run)
  }
}

// Whether a run puts two others together in the way that the part does.
spec fn joins(part: Part, left: [Step], right: [Step], run: [Step]) -> Bool {
  if part is :parallel(_) { interleaves(left, right, run) } else { run == left + right }
}

// Whether a run carries out the children at `from..to`, whatever was done for those before them.
spec fn is_stretch(part: Part, number: Int, from: Int, to: Int, run: [Step]) -> Bool {
  every before: List<Step> {
    every whole: List<Step> {
      if is_run_up_to(part, number, from, before) and joins(part, before, run, whole) {
        is_run_up_to(part, number, to, whole)
      }
    }
  }
}

proof fn child_is_a_stretch(part: Part, number: Int, at: Int, run: [Step]) {
  spec parts = children_of(part)

  require 0 <= at < parts.size, is_run(parts[at], number + 1 + size_before(parts, at), run)

  claim is_stretch(part, number, at, at + 1, run)

  prove every before: List<Step> {
    every whole: List<Step> {
      if is_run_up_to(part, number, at, before) and joins(part, before, run, whole) {
        is_run_up_to(part, number, at + 1, whole)
      }
    }
  } by {
    // Each kind of part defines its runs by adding one child at a time.
    if part is :parallel(_) {
      legal.one_more_together(parts, number + 1, at, before, run, whole)
    } else {
      legal.one_more_in_turn(parts, number + 1, at, before, run)
    }
  }
}

proof fn stretches_join(
  part: Part,
  number: Int,
  from: Int,
  middle: Int,
  to: Int,
  left: [Step],
  right: [Step],
  run: [Step],
) {
  require is_stretch(part, number, from, middle, left),
    is_stretch(part, number, middle, to, right),
    joins(part, left, right, run)

  claim is_stretch(part, number, from, to, run)

  prove every before: List<Step> {
    every whole: List<Step> {
      if is_run_up_to(part, number, from, before) and joins(part, before, run, whole) {
        is_run_up_to(part, number, to, whole)
      }
    }
  } by {
    half = if part is :parallel(_) {
      regrouped(before, left, right, run, whole)
    } else {
      before + left
    }

    prove joins(part, before, left, half) and joins(part, half, right, whole)
    prove is_run_up_to(part, number, middle, half)
  }
}

// Returns an interleaving of the first two of three runs, given one of the last two.
spec fn regrouped(
  first: [Step],
  second: [Step],
  third: [Step],
  rest: [Step],
  whole: [Step],
) -> [Step] {
  require interleaves(second, third, rest), interleaves(first, rest, whole)
  decreases whole.size

  claim result.size <= whole.size
  claim interleaves(first, second, result) and interleaves(result, third, whole)

  last = whole.last() else return []
  if first.last() == last and interleaves(but_last(first), rest, but_last(whole)) {
    regrouped(but_last(first), second, third, rest, but_last(whole)) + [last]
  } else if second.last() == last and interleaves(but_last(second), third, but_last(rest)) {
    regrouped(first, but_last(second), third, but_last(rest), but_last(whole)) + [last]
  } else {
    regrouped(first, second, but_last(third), but_last(rest), but_last(whole))
  }
}

spec fn but_last(run: [Step]) -> [Step] { run[..max(run.size - 1, 0)] }

proof fn nothing_interleaves(run: [Step], whole: [Step]) {
  decreases whole.size

  claim interleaves([], run, whole) == (run == whole)
    and interleaves(run, [], whole) == (run == whole)

  if not whole.is_empty() { nothing_interleaves(but_last(run), but_last(whole)) }
}

proof fn whole_stretch_is_a_run(part: Part, number: Int, run: [Step]) {
  require part is :sequence(_) | :parallel(_),
    is_stretch(part, number, 0, children_of(part).size, run)

  claim is_run(part, number, run)

  // Interleaving a run with nothing leaves it as it is.
  nothing_interleaves(run, run)

  // Nothing is done before the first child.
  prove is_run_up_to(part, number, 0, []) and joins(part, [], run, run)
}

// Every step costs something to skip, so a part that's free to skip has a run with no steps.
proof fn free_part_can_idle(tree: Tree, id: NodeId) {
  require id < tree.nodes.size, tree.skip_costs.get(id) == 0
  decreases (tree.nodes.size - id, tree.nodes[id].children.size + 1)

  spec node = tree.nodes[id]

  claim is_run(node.source, id, [])

  trees.node_has_its_shape(tree, id)
  prove trees.is_cheapest(node, tree.prices(), tree.skip_costs, id)
  if node.kind is :sequence | :parallel {
    free_children_can_idle(tree, id, 0, node.children.size)
  } else if node.children.find_where(child => tree.skip_costs.get(child) == 0) is some(at) {
    trees.child_has_its_part(tree, id, at)
    free_part_can_idle(tree, node.children[at])
  }
}

proof fn free_children_can_idle(tree: Tree, id: NodeId, from: Int, to: Int) {
  require id < tree.nodes.size, 0 <= from <= to <= tree.nodes[id].children.size

  spec node = tree.nodes[id]

  require every at in from..to { tree.skip_costs.get(node.children[at]) == 0 }
  decreases (tree.nodes.size - id, to)

  claim is_stretch(node.source, id, from, to, [])

  if from == to {
    prove every before: List<Step> {
      every whole: List<Step> { interleaves(before, [], whole) == (before == whole) }
    } by {
      // An empty stretch adds nothing to the run before it.
      nothing_interleaves(before, whole)
    }

    return
  }

  free_children_can_idle(tree, id, from, to - 1)
  trees.child_has_its_part(tree, id, to - 1)
  free_part_can_idle(tree, node.children[to - 1])
  child_is_a_stretch(node.source, id, to - 1, [])

  // The last child's empty run goes after that of the others.
  stretches_join(node.source, id, from, to - 1, to, [], [], [])
}
