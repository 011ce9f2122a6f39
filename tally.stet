// Adds up alignments for a Report.
part proofs/tally

import ./alignment { Alignment, Move }
import ./definitions/right_report {
  are_deviations_of, are_unused_parts, counts_each_once, extras_in, has_match, has_name, holds,
  is_cost_of, is_matched, is_misplaced_when_both, is_unused, is_to_do_of, skips_in, times_in,
  times_in_all, traces_with_to_do, traces_with,
}
import ./model/costs { Costs }
import ./model/parts { Part, Step, found_at, number_at, size_of }
import ./model/tree as trees { NodeId, Tree }
import ./report { Deviation, DeviationKind, Fault, ToDo, TraceCost, Unused }

data Count { traces: Int = 0, times: Int = 0 }

type Counts = Map<Fault, Count>

pub type Tally {
  pub readonly aligned: ProofOnly<List<Alignment?>>,  // For each trace, if it has been added.
  pub readonly costs: List<TraceCost>,
  counts: Counts = Map(),
  used: Set<NodeId> = Set(),
  to_do: Map<Text, Int> = Map(),  // The number of traces in which each name is still to do.
}
  claim @costs.size == @aligned.size and every at, cost in @costs { is_cost_of(cost, @aligned[at]) }
  claim every _, count in @counts { count.times > 0 }
  claim every fault: Fault {
    count_of(@counts, fault).times == times_in_all(@aligned, fault)
  }
  claim every fault: Fault {
    count_of(@counts, fault).traces == traces_with(@aligned, fault)
  }
  claim every id: NodeId { @used.has(id) == is_matched(@aligned, id) }
  claim every _, traces in @to_do { traces > 0 }
  claim every name: Text {
    (@to_do.get(name) else 0) == traces_with_to_do(@aligned, name)
  }

pub fn Tally.new(traces: Size) -> Tally {
  claim result.aligned.size == traces and result.aligned.all(one => one is none)

  costs = List.filled(traces, TraceCost.undecided)
  Tally { aligned: proof_only(costs.map(_ => no_alignment())), costs }
}

// Counts an alignment that the traces at these positions have.
pub fn Tally.add(edit self, alignment: Alignment, positions: [Size]) {
  proved require every j, at in positions {
    at < @aligned.size and @aligned[at] is none and every i in 0..j { positions[i] != at }
  }

  proved require not positions.is_empty()
  claim @aligned.size == old @aligned.size
  claim every at, one in @aligned {
    if positions.has(at) { one == alignment } else { one == (old @aligned)[at] }
  }

  count_deviations(edit @counts, alignment.moves, positions.size)
  record_used(edit @used, alignment.moves)
  count_to_do(edit @to_do, alignment.remaining, positions.size)
  for done, position in positions {
    invariant @aligned.size == old @aligned.size and @costs.size == @aligned.size
    invariant every at, one in @aligned {
      if positions[..done].has(at) { one == alignment } else { one == (old @aligned)[at] }
    }

    invariant every at, cost in @costs { is_cost_of(cost, @aligned[at]) }
    invariant every fault: Fault {
      times_in_all(@aligned, fault)
        == times_in_all(old @aligned, fault) + done * times_in(alignment.moves, fault)
    }

    invariant every fault: Fault {
      traces_with(@aligned, fault)
        == traces_with(old @aligned, fault)
          + if times_in(alignment.moves, fault) > 0 { done } else { 0 }
    }

    invariant every id: NodeId {
      is_matched(@aligned, id)
        == (is_matched(old @aligned, id) or (done > 0 and has_match(alignment.moves, id)))
    }

    invariant every name: Text {
      traces_with_to_do(@aligned, name)
        == traces_with_to_do(old @aligned, name)
          + if has_name(alignment.remaining, name) { done } else { 0 }
    }

    prove @aligned[position] is none
    @aligned = proof_only(@aligned.with_item_at(position, alignment))
    @costs[position] = match alignment.search {
      :cheapest => :exactly(alignment.cost)
      :out_of_budget(_) => :at_most(alignment.cost)
    }
  }
}

// How often one alignment has a name skipped, and how often extra.
data Unmatched { skips: Size = 0, extras: Size = 0 }

fn count_deviations(edit counts: Counts, moves: [Move], copies: Size) {
  proved require copies > 0 and every _, count in counts { count.times > 0 }
  claim every _, count in counts { count.times > 0 }
  claim every fault: Fault {
    has_grown(count_of(old counts, fault), count_of(counts, fault), times_in(moves, fault), copies)
  }

  var unmatched = Map<Text, Unmatched>()
  for done, move in moves {
    invariant every name: Text {
      (unmatched.get(name) else Unmatched {}).skips == skips_in(moves[..done], name)
        and (unmatched.get(name) else Unmatched {}).extras == extras_in(moves[..done], name)
    }

    match move {
      :matched(_) => {}
      :skipped(step) => unmatched.get_or_insert(step.name, Unmatched {}).skips += 1
      :extra(name) => unmatched.get_or_insert(name, Unmatched {}).extras += 1
    }
  }

  for name, found in unmatched {
    invariant every _, count in counts { count.times > 0 }
    invariant every fault: Fault {
      times = if _rest.has(fault.1) { 0 } else { times_in(moves, fault) }
      has_grown(count_of(old counts, fault), count_of(counts, fault), times, copies)
    }

    // What finds no partner stays skipped or extra, or the report would lose it.
    pairs = min(found.skips, found.extras)
    count_fault(edit counts, :misplaced, name, pairs, copies)
    count_fault(edit counts, :skipped, name, found.skips - pairs, copies)
    count_fault(edit counts, :extra, name, found.extras - pairs, copies)
  }
}

fn count_fault(edit counts: Counts, kind: DeviationKind, name: Str, times: Size, copies: Size) {
  proved require copies > 0 and every _, count in counts { count.times > 0 }
  claim every _, count in counts { count.times > 0 }
  claim every fault: Fault {
    added = if fault.0 == kind and fault.1 == name { times } else { 0 }
    has_grown(count_of(old counts, fault), count_of(counts, fault), added, copies)
  }

  if times == 0 { return }

  edit count = counts.get_or_insert((kind, name), Count {})
  count.traces += copies
  count.times += copies * times
}

fn record_used(edit used: Set<NodeId>, moves: [Move]) {
  claim every id: NodeId { used.has(id) == ((old used).has(id) or has_match(moves, id)) }

  for move in moves {
    if move is :matched(step) { used.add(step.number) }
  }
}

fn count_to_do(edit to_do: Map<Text, Int>, steps: [Step], copies: Size) {
  proved require copies > 0 and every _, traces in to_do { traces > 0 }
  claim every _, traces in to_do { traces > 0 }
  claim every name: Text {
    (to_do.get(name) else 0)
      == ((old to_do).get(name) else 0) + if has_name(steps, name) { copies } else { 0 }
  }

  var seen = Set<Text>()
  for done, step in steps {
    invariant every name: Text { seen.has(name) == has_name(steps[..done], name) }
    invariant every name: Text {
      (to_do.get(name) else 0)
        == ((old to_do).get(name) else 0) + if seen.has(name) { copies } else { 0 }
    }

    if seen.add(step.name) { to_do.get_or_insert(step.name, 0) += copies }
  }
}

pub fn Tally.ranked_to_do(self) -> List<ToDo> {
  claim is_to_do_of(result, @aligned)
  claim every at in 1..result.size { result[at - 1].traces >= result[at].traces }

  var rows = @to_do.entry_list().map(entry => ToDo { name: entry.key, traces: entry.value })
  rows.sort_by(row => (-row.traces, row.name[..]))
  rows
}

pub fn Tally.ranked_deviations(self, costs: Costs) -> List<Deviation> {
  claim are_deviations_of(result, @aligned, costs)
  claim is_misplaced_when_both(result, @aligned) and counts_each_once(result, @aligned)
  claim every at in 1..result.size { result[at - 1].traces >= result[at].traces }

  var rows = @counts.entry_list().map(entry => row_of(entry.key, entry.value, costs))
  prove are_deviations_of(rows, @aligned, costs)
  rows.sort_by(row => (-row.traces, -row.times, row.name[..], Int(row.kind)))
  proof right_report.pairing_is_faithful(rows, @aligned, costs)
  rows
}

fn row_of(fault: Fault, count: Count, costs: Costs) -> Deviation {
  (kind, name) = fault
  price = match kind {
    :skipped => costs.of_skipping(name)
    :extra => costs.of_extra(name)
    :misplaced => costs.of_skipping(name) + costs.of_extra(name)
  }

  Deviation { kind, name, traces: count.traces, times: count.times, cost: count.times * price }
}

pub fn Tally.unused_parts(self, whole: Part, tree: Tree) -> List<Unused> {
  proved require tree.has_part(trees.root, whole)
  claim are_unused_parts(result, whole, @aligned)

  var listed = List<Unused>(), id = trees.root
  while id < tree.nodes.size {
    invariant id <= tree.nodes.size
    invariant every number in 0..id {
      if tree.nodes[number].kind is :step(_) {
        is_matched(@aligned, number) or any unused in listed { holds(unused, whole, number) }
      }
    }

    proof trees.node_has_its_shape(tree, id)
    end = tree.nodes[id].end
    if any inner in id..end { @used.has(inner) } {
      id += 1
      continue
    }

    if tree.nodes[id..end].any(node => node.kind is :step(_)) {
      path = tree.path_to(id)
      unused = Unused { part: parts.part_at(whole, path), path }

      // Without these steps, the search for this proof is long and easily lost.
      proof {
        prove number_at(whole, unused.path) == id and size_of(unused.part) == end - id
        prove every number in id..end { not @used.has(number) and not is_matched(@aligned, number) }
        prove is_unused(unused, whole, @aligned)
      }

      listed.push(unused)
    }

    id = end
  }

  prove every path: List<Int> {
    number = number_at(whole, path)
    if found_at(whole, path) is some(:step(_)) {
      0 <= number < tree.nodes.size and tree.nodes[number].kind is :step(_)
    }
  } by {
    trees.path_leads_to_a_node(tree, 0, path)
  }

  listed
}
