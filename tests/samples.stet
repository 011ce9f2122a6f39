// Random procedures, and traces that more or less follow them.
import howfar { Costs, Part, Status, one_or_more, optional }
import random { Rng }

pub data Sample { part: Part, costs: Costs, run: List<Text>, trace: List<Text> }

// An open sample's run and trace each lose anything from none of their events to all of them.
pub fn Sample.recorded_as(take self, status: Status, seed: Int) -> Sample {
  if status is :open {
    var rng = random.new(seed + 1)
    @run.truncate(rng.below(@run.size + 1))
    @trace.truncate(max(rng.below(@trace.size + 1), rng.below(@trace.size + 1)))
  }

  self
}

// The procedure has about `size` steps. The fewer `names` there are, the more steps share one.
pub fn sample(seed: Int, size: Int, names: Int) -> Sample {
  var rng = random.new(seed)
  costs = any_costs(edit rng, names)
  part = any_part(edit rng, size, names)
  run = any_run(edit rng, part)
  trace = damaged(edit rng, run, rng.below(6))
  Sample { part, costs, run, trace }
}

// The procedure is a sequence of sequences. The trace has many faults, and may stop early.
pub fn sequence_sample(seed: Int, size: Size, names: Int) -> Sample {
  var rng = random.new(seed)
  costs = any_costs(edit rng, names)
  run = List.filled_by(size, _ => "s{rng.below(names)}")
  part: Part = :sequence(run.chunks(1 + rng.below(4)).map(group => howfar.steps(group)))
  end = if rng.chance(0.3) { rng.below(size + 1) } else { size }
  Sample { part, costs, run, trace: damaged(edit rng, run[..end], rng.below(12)) }
}

// The procedure has seven branches that begin alike. The run begins three of them before it shows
// which those are. A decoy is an eighth that has their names, so a narrow beam often loses its way.
pub fn wide_sample(seed: Int, has_decoy: Bool) -> Sample {
  var rng = random.new(seed), run = List<Text>()
  costs = any_costs(edit rng, 20)
  var endings = List.filled_by(7, _ => any_part(edit rng, 1, 20))
  var alike = endings.map(ending => Part.sequence([:step("s0"), ending]))
  if has_decoy { alike.push(optional(:choice(endings))) }
  branches: Part = :parallel(alike)
  rng.shuffle(edit endings)
  for group in [endings[..3], endings[3..]] {
    run.grow_by(group.size, "s0")
    run.append(any_run(edit rng, :parallel(group)))
  }

  part: Part = if rng.chance(0.3) { :repeat(branches, :step("s1")) } else { branches }
  Sample { part, costs, run, trace: damaged(edit rng, run, 1 + seed % 4) }
}

// The branches have the same steps, apart from one part that shows which is which. Unlike the
// look-alike branches in shapes.stet, these come with no promise in README.md.
pub fn any_similar_branches(edit rng: Rng, count: Size) -> Part {
  var common = List<Part>()
  for at in 0..=rng.below(3) { common.push(:step("s{at}")) }

  place = rng.below(common.size + 1)
  wrapping = rng.below(4)
  whole: Part = :parallel(List.filled_by(count, i => {
    own: List<Part> = [:step("a{i}"), :step("b{i}")]
    ways: List<Part> = [own[0], :choice(own), :parallel(own)]
    branch: Part = :sequence(common[..place] + [ways[rng.below(3)]] + common[place..])
    match wrapping {
      0 => optional(branch)
      1 => one_or_more(branch)
      else => branch
    }
  }))

  if wrapping == 2 { one_or_more(whole) } else { whole }
}

// Steps often share a name, but never across parallel branches. The trace has many faults.
pub fn uncontested_sample(seed: Int, size: Int) -> Sample {
  var rng = random.new(seed), lanes = 1
  part = renamed_by_branch(any_part(edit rng, size, 3), 0, edit lanes)
  costs = any_costs(edit rng, 3 * lanes)
  run = any_run(edit rng, part)
  Sample { part, costs, run, trace: damaged(edit rng, run.first_items(60), 3 + size / 6) }
}

// Gives each parallel branch three names of its own, in place of s0, s1 and s2.
fn renamed_by_branch(part: Part, lane: Int, edit lanes: Int) -> Part {
  match part {
    :step(name) => :step("s{3 * lane + (name[1..].to_int() else panic("it's numbered"))}")
    :sequence(parts) => :sequence(parts.map(inner => renamed_by_branch(inner, lane, edit lanes)))
    :choice(parts) => :choice(parts.map(inner => renamed_by_branch(inner, lane, edit lanes)))
    :parallel(parts) => :parallel(parts.map(branch => {
      lanes += 1
      renamed_by_branch(branch, lanes - 1, edit lanes)
    }))
    :repeat(body, redo) =>
      :repeat(renamed_by_branch(body, lane, edit lanes), renamed_by_branch(redo, lane, edit lanes))
  }
}

fn any_costs(edit rng: Rng, names: Int) -> Costs {
  var costs = Costs {}
  if rng.chance(0.7) {
    for name in 0..names {
      costs.skip_by_name["s{name}"] = rng.between(1, 6)
      costs.extra_by_name["s{name}"] = rng.between(1, 6)
    }
  }

  costs
}

// allow(may-not-terminate): the steps are soon shared out, until each part has one or none.
fn any_part(edit rng: Rng, size: Int, names: Int) -> Part {
  if size == 0 { return :sequence([]) }
  if size == 1 and rng.chance(0.85) { return :step("s{rng.below(names)}") }

  var sizes = List.filled(rng.between(2, 4), 0), parts = List<Part>()
  for _ in 0..size { sizes[rng.below(sizes.size)] += 1 }
  for inner in sizes { parts.push(any_part(edit rng, inner, names)) }
  if rng.chance(0.15) { parts[1] = parts[0] }
  match rng.below(7) {
    0 | 1 => :sequence(parts)
    2 => :choice(parts)
    3 => :repeat(parts[0], parts[1])
    4 => :repeat(:parallel(parts[1..]), parts[0])
    else => :parallel(parts)
  }
}

pub fn any_run(edit rng: Rng, part: Part) -> List<Text> {
  var run = List<Text>()
  match part {
    :step(name) => run.push(name)
    :sequence(parts) => for inner in parts { run.append(any_run(edit rng, inner)) }
    :choice(parts) => run = any_run(edit rng, parts[rng.below(parts.size)])
    :parallel(parts) => for branch in parts {
      other = any_run(edit rng, branch)
      run = shuffled_together(edit rng, run, other)
    }
    :repeat(body, redo) => {
      run = any_run(edit rng, body)
      while rng.chance(0.35) {
        run.append(any_run(edit rng, redo))
        run.append(any_run(edit rng, body))
      }
    }
  }

  run
}

fn shuffled_together(edit rng: Rng, left: [Text], right: [Text]) -> List<Text> {
  var run = List<Text>(), i = 0, j = 0
  while run.size < left.size + right.size {
    if rng.below(left.size + right.size - run.size) < left.size - i {
      run.push(left[i])
      i += 1
    } else {
      run.push(right[j])
      j += 1
    }
  }

  run
}

// Each fault loses an event, moves one, repeats one or adds one that the procedure doesn't have.
pub fn damaged(edit rng: Rng, run: [Text], faults: Int) -> List<Text> {
  var trace = copy run
  for _ in 0..faults {
    kind = rng.below(7)
    if kind == 0 or trace.is_empty() {
      trace.insert(rng.below(trace.size + 1), "unknown")
      continue
    }

    at = rng.below(trace.size)
    event = if kind <= 4 { trace.remove(at) } else { copy trace[at] }
    if kind >= 3 { trace.insert(rng.below(trace.size + 1), event) }
  }

  trace
}
