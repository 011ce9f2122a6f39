// Defines a legal run. The package's claims are in these terms, and none of this is compiled.
import ./parts { Part, Step, size_before, size_of, total_size }
import ./traces { Status }

// Whether doing steps of these names in this order carries out the procedure.
pub spec fn allows(procedure: Part, names: [Text]) -> Bool {
  any run: List<Step> {
    is_run(procedure, 0, run) and run.map(step => step.name) == names
  }
}

// Whether some further steps, or none, would make these carry out the procedure.
pub spec fn allows_so_far(procedure: Part, names: [Text]) -> Bool {
  any further: List<Text> { allows(procedure, names + further) }
}

// Whether a finished trace follows the procedure, or an open one is on track.
pub spec fn is_faultless(procedure: Part, trace: [Text], status: Status) -> Bool {
  match status {
    :finished => allows(procedure, trace)
    :open => allows_so_far(procedure, trace)
  }
}

// Whether doing these very steps in this order carries out a part, from its start to its end. The
// part's number is how many others are written before it.
pub spec fn is_run(part: Part, number: Int, run: [Step]) -> Bool {
  decreases (size_of(part), 0)

  first = number + 1
  match part {
    :step(name) => run is [only] and only.name == name and only.number == number
    :sequence(parts) => is_run_in_turn(parts, first, parts.size, run)
    :choice(parts) => any at in 0..parts.size {
      is_run(parts[at], first + size_before(parts, at), run)
    }
    :parallel(parts) => is_run_together(parts, first, parts.size, run)
    :repeat(body, redo) => any repeats: Size { is_run_in_rounds(body, redo, first, repeats, run) }
  }
}

// Whether the run is one of `body`, and then one of `redo` and one of `body` a number of times.
// Here and below, `first` is the number of the first of the parts.
pub spec fn is_run_in_rounds(
  body: Part,
  redo: Part,
  first: Int,
  repeats: Int,
  run: [Step],
) -> Bool {
  decreases (size_of(body) + size_of(redo), max(repeats, 0))

  if repeats <= 0 { return is_run(body, first, run) }
  any i in 0..=run.size {
    any j in i..=run.size {
      is_run_in_rounds(body, redo, first, repeats - 1, run[..i])
        and is_run(redo, first + size_of(body), run[i..j])
        and is_run(body, first, run[j..])
    }
  }
}

// Whether the run is a run of each of the first `count` parts, one after another.
pub spec fn is_run_in_turn(parts: [Part], first: Int, count: Int, run: [Step]) -> Bool {
  decreases (total_size(parts), max(count, 0))

  if not 0 < count <= parts.size { return run.is_empty() }
  any cut in 0..=run.size {
    is_run_in_turn(parts, first, count - 1, run[..cut])
      and is_run(parts[count - 1], first + size_before(parts, count - 1), run[cut..])
  }
}

// Whether the run is an interleaving of a run of each of the first `count` parts.
pub spec fn is_run_together(parts: [Part], first: Int, count: Int, run: [Step]) -> Bool {
  decreases (total_size(parts), max(count, 0))

  if not 0 < count <= parts.size { return run.is_empty() }
  any others: List<Step> {
    any last: List<Step> {
      interleaves(others, last, run)
        and is_run_together(parts, first, count - 1, others)
        and is_run(parts[count - 1], first + size_before(parts, count - 1), last)
    }
  }
}

// Whether the run is all of `left` and all of `right`, each in its own order.
pub spec fn interleaves(left: [Step], right: [Step], run: [Step]) -> Bool {
  last = run.last() else return left.is_empty() and right.is_empty()
  before = run[..run.size - 1]
  (left.last() == last and interleaves(left[..left.size - 1], right, before))
    or (right.last() == last and interleaves(left, right[..right.size - 1], before))
}

pub proof fn one_more_in_turn(parts: [Part], first: Int, count: Int, before: [Step], next: [Step]) {
  require 0 <= count < parts.size,
    is_run_in_turn(parts, first, count, before),
    is_run(parts[count], first + size_before(parts, count), next)

  claim is_run_in_turn(parts, first, count + 1, before + next)

  prove (before + next)[..before.size] == before and (before + next)[before.size..] == next
}

pub proof fn one_more_together(
  parts: [Part],
  first: Int,
  count: Int,
  before: [Step],
  next: [Step],
  run: [Step],
) {
  require 0 <= count < parts.size,
    is_run_together(parts, first, count, before),
    is_run(parts[count], first + size_before(parts, count), next),
    interleaves(before, next, run)

  claim is_run_together(parts, first, count + 1, run)
}

pub proof fn one_more_repeat(
  body: Part,
  redo: Part,
  first: Int,
  repeats: Int,
  before: [Step],
  back: [Step],
  next: [Step],
) {
  require repeats >= 0,
    is_run_in_rounds(body, redo, first, repeats, before),
    is_run(redo, first + size_of(body), back),
    is_run(body, first, next)

  claim is_run_in_rounds(body, redo, first, repeats + 1, before + back + next)

  spec run = before + back + next
  spec cut = before.size + back.size
  prove run[..before.size] == before and run[before.size..cut] == back and run[cut..] == next
}
