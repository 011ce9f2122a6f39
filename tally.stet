// Adds up alignments for a Report.
import ./alignment { Alignment, Move }
import ./model/costs { Costs }
import ./model/parts { Part, Step, found_at, number_at, size_of }
import ./model/tree as trees { NodeId, Tree }
import ./report { Deviation, DeviationKind, ToDo, TraceCost, Unused }

type Fault = (DeviationKind, Text)

// Whether a report's entry for a trace is its alignment's cost. An undecided trace has none.
pub spec fn is_cost_of(cost: TraceCost, aligned: Alignment?) -> Bool {
  match cost {
    :exactly(total) => aligned is some(one) and one.cost == total and one.search is :cheapest
    :at_most(total) =>
      aligned is some(one) and one.cost == total and one.search is :out_of_budget(_)
    :undecided => aligned is none
  }
}

// Whether each deviation in the alignments is listed once, with the right totals, and no other is.
pub spec fn are_deviations_of(listed: [Deviation], aligned: [Alignment?], costs: Costs) -> Bool {
  every row in listed {
    row.times > 0 and is_counted(row, aligned) and row.cost == row.times * price_of(row, costs)
  }
    and every j in 0..listed.size {
      every i in 0..j { fault_of(listed[i]) != fault_of(listed[j]) }
    }
    and every fault: Fault {
      if times_in_all(aligned, fault) > 0 {
        any row in listed { fault_of(row) == fault }
      }
    }
}

spec fn fault_of(row: Deviation) -> Fault { (row.kind, row.name) }

spec fn price_of(row: Deviation, costs: Costs) -> Int {
  skip = costs.skip_by_name.get(row.name) else costs.skip
  extra = costs.extra_by_name.get(row.name) else costs.extra
  match row.kind {
    :skipped => skip
    :extra => extra
    :misplaced => skip + extra
  }
}

spec fn is_counted(row: Deviation, aligned: [Alignment?]) -> Bool {
  row.times == times_in_all(aligned, fault_of(row))
    and row.traces == traces_with(aligned, fault_of(row))
}

spec fn times_in_all(aligned: [Alignment?], fault: Fault) -> Int {
  aligned.sum(one => times_in(moves_of(one), fault))
}

spec fn traces_with(aligned: [Alignment?], fault: Fault) -> Int {
  aligned.count(one => times_in(moves_of(one), fault) > 0)
}

spec fn moves_of(aligned: Alignment?) -> [Move] {
  if aligned is some(one) { one.moves } else { [] }
}

spec fn times_in(moves: [Move], fault: Fault) -> Int {
  skips = skips_in(moves, fault.1)
  extras = extras_in(moves, fault.1)
  match fault.0 {
    :skipped => max(skips - extras, 0)
    :extra => max(extras - skips, 0)
    :misplaced => min(skips, extras)
  }
}

spec fn skips_in(moves: [Move], name: Text) -> Int {
  moves.count(move => move is :skipped(step) and step.name == name)
}

spec fn extras_in(moves: [Move], name: Text) -> Int {
  moves.count(move => move is :extra(event) and event == name)
}

// Whether the traces that are misplaced for a name are just those that have it skipped and extra.
pub spec fn is_misplaced_when_both(listed: [Deviation], aligned: [Alignment?]) -> Bool {
  every name: Text {
    traces_listed(listed, (:misplaced, name)) == aligned.count(one => has_both(moves_of(one), name))
  }
}

spec fn has_both(moves: [Move], name: Text) -> Bool {
  moves.any(move => move is :skipped(step) and step.name == name) and moves.has(:extra(name))
}

// Whether the rows lose no skipped step or extra event, and count none twice.
pub spec fn counts_each_once(listed: [Deviation], aligned: [Alignment?]) -> Bool {
  every name: Text {
    misplaced = times_listed(listed, (:misplaced, name))
    times_listed(listed, (:skipped, name)) + misplaced
        == aligned.sum(one => skips_in(moves_of(one), name))
      and times_listed(listed, (:extra, name)) + misplaced
        == aligned.sum(one => extras_in(moves_of(one), name))
  }
}

spec fn traces_listed(listed: [Deviation], fault: Fault) -> Int {
  listed.sum(row => if fault_of(row) == fault { row.traces } else { 0 })
}

spec fn times_listed(listed: [Deviation], fault: Fault) -> Int {
  listed.sum(row => if fault_of(row) == fault { row.times } else { 0 })
}

proof fn pairing_is_faithful(listed: [Deviation], aligned: [Alignment?], costs: Costs) {
  require are_deviations_of(listed, aligned, costs)
  claim is_misplaced_when_both(listed, aligned) and counts_each_once(listed, aligned)

  prove every fault: Fault {
    times_listed(listed, fault) == times_in_all(aligned, fault)
      and traces_listed(listed, fault) == traces_with(aligned, fault)
  }

  prove every name: Text { are_totals_for(aligned, name) } by { totals_add_up(aligned, name) }
}

spec fn are_totals_for(aligned: [Alignment?], name: Text) -> Bool {
  misplaced = times_in_all(aligned, (:misplaced, name))
  traces_with(aligned, (:misplaced, name)) == aligned.count(one => has_both(moves_of(one), name))
    and times_in_all(aligned, (:skipped, name)) + misplaced
      == aligned.sum(one => skips_in(moves_of(one), name))
    and times_in_all(aligned, (:extra, name)) + misplaced
      == aligned.sum(one => extras_in(moves_of(one), name))
}

proof fn totals_add_up(aligned: [Alignment?], name: Text) {
  claim are_totals_for(aligned, name)

  if not aligned.is_empty() { totals_add_up(aligned[..aligned.size - 1], name) }
}

// Whether each listed part is at its path and has no matched step, and each step that's never
// matched is in one of them.
pub spec fn are_unused_parts(listed: [Unused], whole: Part, aligned: [Alignment?]) -> Bool {
  every unused in listed { is_unused(unused, whole, aligned) } and every path: List<Int> {
    number = number_at(whole, path)
    if found_at(whole, path) is some(:step(_)) {
      is_matched(aligned, number) or any unused in listed { holds(unused, whole, number) }
    }
  }
}

spec fn is_unused(unused: Unused, whole: Part, aligned: [Alignment?]) -> Bool {
  first = number_at(whole, unused.path)
  found_at(whole, unused.path) == unused.part
    and every number in first..first + size_of(unused.part) { not is_matched(aligned, number) }
}

spec fn holds(unused: Unused, whole: Part, number: Int) -> Bool {
  0 <= number - number_at(whole, unused.path) < size_of(unused.part)
}

spec fn is_matched(aligned: [Alignment?], number: Int) -> Bool {
  aligned.count(one => has_match(moves_of(one), number)) > 0
}

spec fn has_match(moves: [Move], number: Int) -> Bool {
  moves.any(move => move is :matched(step) and step.number == number)
}

// Whether each name that remains in an alignment is listed once, with the number of alignments that
// it remains in, and no other is.
pub spec fn is_work_of(listed: [ToDo], aligned: [Alignment?]) -> Bool {
  every row in listed {
    row.traces > 0 and row.traces == traces_awaiting(aligned, row.name)
  }
    and every j in 0..listed.size {
      every i in 0..j { listed[i].name != listed[j].name }
    }
    and every name: Text {
      if traces_awaiting(aligned, name) > 0 {
        any row in listed { row.name == name }
      }
    }
}

spec fn traces_awaiting(aligned: [Alignment?], name: Text) -> Int {
  aligned.count(one => one is some(alignment) and has_name(alignment.remaining, name))
}

spec fn has_name(steps: [Step], name: Text) -> Bool { steps.any(step => step.name == name) }

data Count { traces: Int = 0, times: Int = 0 }

type Counts = Map<Fault, Count>

spec fn count_of(counts: Counts, fault: Fault) -> Count { counts.get(fault) else Count {} }

pub type Tally {
  pub readonly aligned: ProofOnly<List<Alignment?>>,  // For each trace, if it has been added.
  pub readonly costs: List<TraceCost>,
  counts: Counts = Map(),
  used: Set<NodeId> = Set(),
  awaited: Map<Text, Int> = Map(),  // The number of traces in which each name remains.
}
  claim @costs.size == @aligned.size and every at, cost in @costs { is_cost_of(cost, @aligned[at]) }
  claim every _, count in @counts { count.times > 0 }
  claim every fault: Fault {
    count_of(@counts, fault).times == times_in_all(@aligned, fault)
  }
  claim every fault: Fault {
    count_of(@counts, fault).traces == traces_with(@aligned, fault)
  }
  claim every id: NodeId { @used.has(id) == is_matched(@aligned, id) }
  claim every _, traces in @awaited { traces > 0 }
  claim every name: Text {
    (@awaited.get(name) else 0) == traces_awaiting(@aligned, name)
  }

pub fn Tally.new(traces: Size) -> Tally {
  claim result.aligned.size == traces and result.aligned.all(one => one is none)

  costs = List.filled(traces, TraceCost.undecided)
  Tally { aligned: proof_only(costs.map(_ => no_alignment())), costs }
}

spec fn no_alignment() -> Alignment? { none }

// Counts an alignment that the traces at these positions have.
pub fn Tally.add(edit self, alignment: Alignment, positions: [Size]) {
  proved require every j, at in positions {
    at < @aligned.size and @aligned[at] is none and every i in 0..j { positions[i] != at }
  }

  proved require not positions.is_empty()
  claim @aligned.size == old @aligned.size
  claim every at, one in @aligned {
    if positions.has(at) { one == alignment } else { one == (old @aligned)[at] }
  }

  count_moves(edit @counts, edit @used, alignment.moves, positions.size)
  count_remaining(edit @awaited, alignment.remaining, positions.size)
  for done, position in positions {
    invariant @aligned.size == old @aligned.size and @costs.size == @aligned.size
    invariant every at, one in @aligned {
      if positions[..done].has(at) { one == alignment } else { one == (old @aligned)[at] }
    }

    invariant every at, cost in @costs { is_cost_of(cost, @aligned[at]) }
    invariant every fault: Fault {
      times_in_all(@aligned, fault)
        == times_in_all(old @aligned, fault) + done * times_in(alignment.moves, fault)
    }

    invariant every fault: Fault {
      traces_with(@aligned, fault)
        == traces_with(old @aligned, fault)
          + if times_in(alignment.moves, fault) > 0 { done } else { 0 }
    }

    invariant every id: NodeId {
      is_matched(@aligned, id)
        == (is_matched(old @aligned, id) or (done > 0 and has_match(alignment.moves, id)))
    }

    invariant every name: Text {
      traces_awaiting(@aligned, name)
        == traces_awaiting(old @aligned, name)
          + if has_name(alignment.remaining, name) { done } else { 0 }
    }

    prove @aligned[position] is none
    @aligned = proof_only(@aligned.with_item_at(position, alignment))
    @costs[position] = match alignment.search {
      :cheapest => :exactly(alignment.cost)
      :out_of_budget(_) => :at_most(alignment.cost)
    }
  }
}

// How often one alignment has a name skipped, and how often extra.
data Unmatched { skips: Size = 0, extras: Size = 0 }

fn count_moves(edit counts: Counts, edit used: Set<NodeId>, moves: [Move], copies: Size) {
  proved require copies > 0 and every _, count in counts { count.times > 0 }
  claim every _, count in counts { count.times > 0 }
  claim every fault: Fault {
    has_grown(count_of(old counts, fault), count_of(counts, fault), times_in(moves, fault), copies)
  }

  claim every id: NodeId { used.has(id) == ((old used).has(id) or has_match(moves, id)) }

  var unmatched = Map<Text, Unmatched>()
  for done, move in moves {
    invariant every name: Text {
      (unmatched.get(name) else Unmatched {}).skips == skips_in(moves[..done], name)
        and (unmatched.get(name) else Unmatched {}).extras == extras_in(moves[..done], name)
    }

    match move {
      :matched(step) => used.add(step.number)
      :skipped(step) => unmatched.get_or_insert(step.name, Unmatched {}).skips += 1
      :extra(name) => unmatched.get_or_insert(name, Unmatched {}).extras += 1
    }
  }

  for name, found in unmatched {
    invariant every _, count in counts { count.times > 0 }
    invariant every fault: Fault {
      times = if _rest.has(fault.1) { 0 } else { times_in(moves, fault) }
      has_grown(count_of(old counts, fault), count_of(counts, fault), times, copies)
    }

    // What finds no partner stays skipped or extra, or the report would lose it.
    pairs = min(found.skips, found.extras)
    count_fault(edit counts, :misplaced, name, pairs, copies)
    count_fault(edit counts, :skipped, name, found.skips - pairs, copies)
    count_fault(edit counts, :extra, name, found.extras - pairs, copies)
  }
}

fn count_fault(edit counts: Counts, kind: DeviationKind, name: Str, times: Size, copies: Size) {
  proved require copies > 0 and every _, count in counts { count.times > 0 }
  claim every _, count in counts { count.times > 0 }
  claim every fault: Fault {
    added = if fault.0 == kind and fault.1 == name { times } else { 0 }
    has_grown(count_of(old counts, fault), count_of(counts, fault), added, copies)
  }

  if times == 0 { return }

  edit count = counts.get_or_insert((kind, name), Count {})
  count.traces += copies
  count.times += copies * times
}

spec fn has_grown(before: Count, after: Count, times: Int, copies: Int) -> Bool {
  after.times == before.times + copies * times
    and after.traces == before.traces + if times > 0 { copies } else { 0 }
}

fn count_remaining(edit awaited: Map<Text, Int>, steps: [Step], copies: Size) {
  proved require copies > 0 and every _, traces in awaited { traces > 0 }
  claim every _, traces in awaited { traces > 0 }
  claim every name: Text {
    (awaited.get(name) else 0)
      == ((old awaited).get(name) else 0) + if has_name(steps, name) { copies } else { 0 }
  }

  var seen = Set<Text>()
  for done, step in steps {
    invariant every name: Text { seen.has(name) == has_name(steps[..done], name) }
    invariant every name: Text {
      (awaited.get(name) else 0)
        == ((old awaited).get(name) else 0) + if seen.has(name) { copies } else { 0 }
    }

    if seen.add(step.name) { awaited.get_or_insert(step.name, 0) += copies }
  }
}

pub fn Tally.ranked_work(self) -> List<ToDo> {
  claim is_work_of(result, @aligned)
  claim every at in 1..result.size { result[at - 1].traces >= result[at].traces }

  var rows = @awaited.entry_list().map(entry => ToDo { name: entry.key, traces: entry.value })
  rows.sort_by(row => (-row.traces, row.name[..]))
  rows
}

pub fn Tally.ranked_deviations(self, costs: Costs) -> List<Deviation> {
  claim are_deviations_of(result, @aligned, costs)
  claim is_misplaced_when_both(result, @aligned) and counts_each_once(result, @aligned)
  claim every at in 1..result.size { result[at - 1].traces >= result[at].traces }

  var rows = @counts.entry_list().map(entry => row_of(entry.key, entry.value, costs))
  prove are_deviations_of(rows, @aligned, costs)
  rows.sort_by(row => (-row.traces, -row.times, row.name[..], Int(row.kind)))
  proof pairing_is_faithful(rows, @aligned, costs)
  rows
}

fn row_of(fault: Fault, count: Count, costs: Costs) -> Deviation {
  (kind, name) = fault
  price = match kind {
    :skipped => costs.of_skipping(name)
    :extra => costs.of_extra(name)
    :misplaced => costs.of_skipping(name) + costs.of_extra(name)
  }

  Deviation { kind, name, traces: count.traces, times: count.times, cost: count.times * price }
}

pub fn Tally.unused_parts(self, whole: Part, tree: Tree) -> List<Unused> {
  proved require tree.has_part(trees.root, whole)
  claim are_unused_parts(result, whole, @aligned)

  var listed = List<Unused>(), id = trees.root
  while id < tree.nodes.size {
    invariant id <= tree.nodes.size
    invariant every number in 0..id {
      if tree.nodes[number].kind is :step(_) {
        is_matched(@aligned, number) or any unused in listed { holds(unused, whole, number) }
      }
    }

    proof trees.node_has_its_shape(tree, id)
    end = tree.nodes[id].end
    if any inner in id..end { @used.has(inner) } {
      id += 1
      continue
    }

    if tree.nodes[id..end].any(node => node.kind is :step(_)) {
      path = tree.path_to(id)
      unused = Unused { part: parts.part_at(whole, path), path }

      // Without these steps, the search for this proof is long and easily lost.
      proof {
        prove number_at(whole, unused.path) == id and size_of(unused.part) == end - id
        prove every number in id..end { not @used.has(number) and not is_matched(@aligned, number) }
        prove is_unused(unused, whole, @aligned)
      }

      listed.push(unused)
    }

    id = end
  }

  prove every path: List<Int> {
    number = number_at(whole, path)
    if found_at(whole, path) is some(:step(_)) {
      0 <= number < tree.nodes.size and tree.nodes[number].kind is :step(_)
    }
  } by {
    trees.path_leads_to_a_node(tree, 0, path)
  }

  listed
}
