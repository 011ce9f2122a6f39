// A second plain version, for procedures that are too large for plain.stet. It calls none of the
// package's code, and works out each part's lowest cost on every stretch of the trace.
//
// It aligns parallel branches separately, so it's only for those that have no name in common.
import howfar { Costs, Part }
import ./plain { Score }

// For each start and end, the lowest net cost on the events between them. That's the price of the
// skipped steps, less what the matched events would have cost as extras.
type Table = List<List<Int>>

// Returns none if two parallel branches have a name in common.
pub fn lowest_cost(part: Part, costs: Costs, trace: [Text]) -> Int? {
  _ = try names_in(part)
  trace.sum(name => extra_price(costs, name)) + table_of(part, costs, trace)[0][trace.size]
}

// The lowest cost of an open trace, and then of skipping its remaining steps.
pub fn lowest_open_score(part: Part, costs: Costs, trace: [Text]) -> Score? {
  _ = try names_in(part)
  (net, remaining) = open_scores(part, costs, trace)[0]
  (trace.sum(name => extra_price(costs, name)) + net, remaining)
}

// For each start, the lowest net score of a beginning of the part on all the events from there.
// allow(may-not-terminate): each call is for a part of the one before.
fn open_scores(part: Part, costs: Costs, trace: [Text]) -> List<Score> {
  nothing: Part = :sequence([])
  var ways = List<List<Score>>()
  match part {
    :step(_) => ways.push(table_of(part, costs, trace).map(row => (row[trace.size], 0)))
    :choice(parts) => for option in parts { ways.push(open_scores(option, costs, trace)) }
    :parallel(parts) => {
      all = parts.map(branch => open_scores(branch, costs, trace))
      ways.push(
        List.filled_by(trace.size + 1, at => (all.sum(own => own[at].0), all.sum(own => own[at].1)))
      )
    }
    :sequence(parts) => for at, inner in parts {
      ways.push(
        stopping_in(
          :sequence(copy parts[..at]),
          inner,
          :sequence(copy parts[at + 1..]),
          costs,
          trace,
        )
      )
    }
    :repeat(body, redo) => {
      ways.push(
        stopping_in(:choice([nothing, :sequence([part, redo])]), body, nothing, costs, trace)
      )
      ways.push(stopping_in(part, redo, body, costs, trace))
    }
  }

  var lowest: List<Score> = List.filled(trace.size + 1, (0, table_of(part, costs, [])[0][0]))
  for way in ways {
    for at, score in way { lowest[at] = min(lowest[at], score) }
  }

  lowest
}

// The same, for doing one part, beginning a second and leaving a third.
fn stopping_in(done: Part, begun: Part, left: Part, costs: Costs, trace: [Text]) -> List<Score> {
  first = table_of(done, costs, trace)
  second = open_scores(begun, costs, trace)
  third = table_of(left, costs, [])[0][0]
  var lowest = List<Score>.filled(first.size, (Int.max_value(), 0))
  for cut, (net, remaining) in second {
    for start in 0..=cut {
      lowest[start] = min(lowest[start], (first[start][cut] + net, remaining + third))
    }
  }

  lowest
}

fn extra_price(costs: Costs, name: Text) -> Int { costs.extra_by_name.get(name) else costs.extra }

// Returns none if two parallel branches have a name in common.
fn names_in(part: Part) -> Set<Text>? {
  parts: List<Part> = match part {
    :step(name) => return Set.of([name])
    :sequence(inner) | :choice(inner) | :parallel(inner) => inner
    :repeat(body, redo) => [body, redo]
  }

  var names = Set<Text>()
  for inner in parts {
    more = try names_in(inner)
    if part is :parallel(_) and names.has_any(more) { return none }
    names.add_all(more)
  }

  names
}

// A part can only match events that have its own names, so the others are left out to save time.
// allow(may-not-terminate): each call is for a part of the one before.
fn table_of(part: Part, costs: Costs, trace: [Text]) -> Table {
  names = names_in(part) else panic("the whole procedure was checked")
  var own = List<Text>(), own_before: List<Int> = [0]
  for event in trace {
    if names.has(event) { own.push(event) }
    own_before.push(own.size)
  }

  table = own_table(part, costs, own)
  tabulate(trace.size, (start, end) => table[own_before[start]][own_before[end]])
}

fn own_table(part: Part, costs: Costs, trace: [Text]) -> Table {
  match part {
    :step(name) => {
      skip = costs.skip_by_name.get(name) else costs.skip
      extra = extra_price(costs, name)
      tabulate(trace.size, (start, end) => if start < end { -extra } else { skip })
    }
    :sequence(parts) => {
      var table = tabulate(trace.size, (_, _) => 0)
      for inner in parts { table = joined(table, table_of(inner, costs, trace)) }
      table
    }
    :choice(parts) => {
      tables = parts.map(option => table_of(option, costs, trace))
      tabulate(
        trace.size,
        (start, end) => lowest_of(0, tables.size - 1, at => tables[at][start][end]),
      )
    }
    :parallel(parts) => {
      tables = parts.map(branch => table_of(branch, costs, trace))
      tabulate(trace.size, (start, end) => tables.sum(table => table[start][end]))
    }
    :repeat(body, redo) => {
      first = table_of(body, costs, trace)
      repeated(first, joined(table_of(redo, costs, trace), first))
    }
  }
}

fn joined(first: Table, second: Table) -> Table {
  tabulate(
    first.size - 1,
    (start, end) => lowest_of(start, end, cut => first[start][cut] + second[cut][end]),
  )
}

// Adds any number of rounds. One that takes no event is never worth having.
fn repeated(take table: Table, round: Table) -> Table {
  for start in 0..table.size {
    for end in start + 1..table.size {
      longer = lowest_of(start, end - 1, cut => table[start][cut] + round[cut][end])
      table[start][end] = min(table[start][end], longer)
    }
  }

  table
}

fn lowest_of(first: Int, last: Int, cost_at: fn(Int) -> Int) -> Int {
  var lowest = cost_at(first)
  for at in first..=last { lowest = min(lowest, cost_at(at)) }
  lowest
}

fn tabulate(events: Size, cost_of: fn(Int, Int) -> Int) -> Table {
  var table = List.filled(events + 1, List.filled(events + 1, 0))
  for start in 0..=events {
    for end in start..=events { table[start][end] = cost_of(start, end) }
  }

  table
}
