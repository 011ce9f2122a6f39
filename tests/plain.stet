// A slow, plain version of SPEC.md, which calls none of the package's code. It treats a part as
// what remains to be done, and tries every move in every state.
import howfar { Costs, Part, Status }

fn can_stop(part: Part) -> Bool {
  match part {
    :step(_) => false
    :sequence(parts) | :parallel(parts) => parts.all(can_stop)
    :choice(parts) => parts.any(can_stop)
    :repeat(body, _) => can_stop(body)
  }
}

// Returns each step that can come first, with what would then remain.
fn first_steps(part: Part) -> List<(Text, Part)> {
  var found = List<(Text, Part)>()
  match part {
    :step(name) => found.push((name, :sequence([])))
    :choice(parts) => for option in parts { found.append(first_steps(option)) }
    :sequence(parts) => for at, inner in parts {
      for (name, rest) in first_steps(inner) {
        found.push((name, :sequence([rest] + parts[at + 1..])))
      }

      if not can_stop(inner) { break }
    }
    :parallel(parts) => for at, branch in parts {
      for (name, rest) in first_steps(branch) {
        found.push((name, :parallel(parts[..at] + [rest] + parts[at + 1..])))
      }
    }
    :repeat(body, redo) => {
      more: Part = :choice([:sequence([]), :sequence([redo, part])])
      for (name, rest) in first_steps(body) { found.push((name, :sequence([rest, more]))) }
      if can_stop(body) {
        for (name, rest) in first_steps(redo) { found.push((name, :sequence([rest, part]))) }
      }
    }
  }

  found
}

// Flattens a part and sorts its branches. Then going around a repeat leads back to the same value,
// and n equal branches don't have 2^n states that only differ in which of them are done.
fn tidied(part: Part) -> Part {
  match part {
    :step(_) => part
    :sequence(parts) => {
      turns = parts.flat_map(inner => turns_of(tidied(inner)))
      if turns is [only] { only } else { :sequence(turns) }
    }
    :parallel(parts) => {
      branches = parts.flat_map(inner => branches_of(tidied(inner))).sorted_by(inner => "{inner}")
      if branches.size < 2 { branches.first() else :sequence([]) } else { :parallel(branches) }
    }
    :choice(parts) => :choice(Set.of(parts.map(tidied)).keys())
    :repeat(body, redo) => :repeat(tidied(body), tidied(redo))
  }
}

fn turns_of(part: Part) -> List<Part> {
  if part is :sequence(parts) { parts } else { [part] }
}

fn branches_of(part: Part) -> List<Part> {
  match part {
    :parallel(parts) => parts
    :sequence([]) => []
    else => [part]
  }
}

// Numbers the parts that can remain, so that each is stored and worked out only once.
type Remainders { moves: Map<Part, Set<(Text, Size)>?> = Map() }

fn Remainders.number_of(edit self, part: Part) -> Size {
  @moves.position_or_insert(tidied(part), none)
}

fn Remainders.is_complete(self, number: Size) -> Bool { can_stop(@moves.key_at(number)) }

fn Remainders.moves_from(edit self, number: Size) -> Set<(Text, Size)> {
  if @moves.value_at(number) is some(known) { return known }
  found = Set.of(first_steps(@moves.key_at(number)).map(((name, rest)) => (name, @number_of(rest))))
  @moves.value_at(number) = found
  found
}

// An open run only has to be the beginning of a legal one.
pub fn is_legal(part: Part, run: [Text], status: Status = :finished) -> Bool {
  score_within(0, part, Costs {}, run, status) is not none
}

pub fn lowest_cost(part: Part, costs: Costs, trace: [Text]) -> Int {
  lowest_score(part, costs, trace, :finished).0
}

// A cost, and what the remaining steps would cost to skip.
pub type Score = (Int, Int)

pub fn lowest_score(part: Part, costs: Costs, trace: [Text], status: Status) -> Score {
  score_within(Int.max_value(), part, costs, trace, status) else panic("every procedure has a run")
}

pub fn skip_price(costs: Costs, name: Text) -> Int { costs.skip_by_name.get(name) else costs.skip }

pub fn extra_price(costs: Costs, name: Text) -> Int {
  costs.extra_by_name.get(name) else costs.extra
}

// A score, the number of events that are left, and the part that remains.
type State = (Score, Size, Size)

fn is_cheaper(a: State, b: State) -> Bool { a < b }

// Returns the lowest score, unless its cost is above the limit. This is Dijkstra's algorithm.
fn score_within(limit: Int, part: Part, costs: Costs, trace: [Text], status: Status) -> Score? {
  var remainders = Remainders {}, queue = Heap<State>(), seen = Set<(Size, Size)>()
  queue.push(((0, 0), trace.size, remainders.number_of(part)), is_cheaper)
  while queue.pop(is_cheaper) is some(((cost, to_do), left, remaining)) and cost <= limit {
    if not seen.add((left, remaining)) { continue }
    event = trace.get(trace.size - left)
    if event is some(name) {
      queue.push(((cost + extra_price(costs, name), to_do), left - 1, remaining), is_cheaper)
    } else if remainders.is_complete(remaining) {
      return (cost, to_do)
    }

    is_to_come = status is :open and left == 0
    for (name, rest) in remainders.moves_from(remaining) {
      price = skip_price(costs, name)
      score = if is_to_come { (cost, to_do + price) } else { (cost + price, to_do) }
      queue.push((score, left, rest), is_cheaper)
      if event == name { queue.push(((cost, to_do), left - 1, rest), is_cheaper) }
    }
  }

  none
}
