// A slow, plain version of SPEC.md, which calls none of the package's code. It treats a part as
// what remains to be done, and tries every move in every state.
import howfar { Costs, Part }

fn can_stop(part: Part) -> Bool {
  match part {
    :step(_) => false
    :sequence(parts) | :parallel(parts) => parts.all(can_stop)
    :choice(parts) => parts.any(can_stop)
    :repeat(body, _) => can_stop(body)
  }
}

// Returns each step that can come first, with what would then remain.
fn first_steps(part: Part) -> List<(Text, Part)> {
  var found = List<(Text, Part)>()
  match part {
    :step(name) => found.push((name, :sequence([])))
    :choice(parts) => for option in parts { found.append(first_steps(option)) }
    :sequence(parts) => for at, inner in parts {
      for (name, rest) in first_steps(inner) { found.push((name, then(rest, parts[at + 1..]))) }
      if not can_stop(inner) { break }
    }
    :parallel(parts) => for at, branch in parts {
      for (name, rest) in first_steps(branch) {
        found.push((name, :parallel(parts[..at] + [rest] + parts[at + 1..])))
      }
    }
    :repeat(body, redo) => {
      more: Part = :choice([:sequence([]), :sequence([redo, part])])
      for (name, rest) in first_steps(body) { found.push((name, then(rest, [more]))) }
      if can_stop(body) {
        for (name, rest) in first_steps(redo) { found.push((name, then(rest, [part]))) }
      }
    }
  }

  found
}

// Joins parts into one flat sequence, so that going around a repeat leads back to the same value.
fn then(first: Part, others: [Part]) -> Part {
  :sequence(parts) = first else return :sequence([first] + others)
  :sequence(parts + others)
}

pub fn is_legal(part: Part, run: [Text]) -> Bool {
  var remaining = Set.of([part])
  for step in run {
    var next = Set<Part>()
    for before in remaining {
      for (name, rest) in first_steps(before) {
        if name == step { next.add(rest) }
      }
    }

    remaining = next
  }

  remaining.any(can_stop)
}

pub fn skip_price(costs: Costs, name: Text) -> Int { costs.skip_by_name.get(name) else costs.skip }

pub fn extra_price(costs: Costs, name: Text) -> Int {
  costs.extra_by_name.get(name) else costs.extra
}

data State { cost: Int, events_used: Int, remaining: Part }

fn is_cheaper(a: State, b: State) -> Bool { a.cost < b.cost }

// This is Dijkstra's algorithm.
pub fn lowest_cost(part: Part, costs: Costs, trace: [Text]) -> Int {
  var queue = Heap.of([State { cost: 0, events_used: 0, remaining: part }], is_cheaper)
  var seen = Set<(Int, Part)>()
  while queue.pop(is_cheaper) is some(state) {
    if seen.has((state.events_used, state.remaining)) { continue }
    seen.add((state.events_used, state.remaining))
    event = trace.get(state.events_used)
    if event is none and can_stop(state.remaining) { return state.cost }

    events_used = state.events_used + 1
    if event is some(name) {
      queue.push(
        State { ..state, cost: state.cost + extra_price(costs, name), events_used },
        is_cheaper,
      )
    }

    for (name, remaining) in first_steps(state.remaining) {
      queue.push(
        State { ..state, cost: state.cost + skip_price(costs, name), remaining },
        is_cheaper,
      )
      if event == name {
        queue.push(State { ..state, events_used, remaining }, is_cheaper)
      }
    }
  }

  panic("every procedure has a run")
}
