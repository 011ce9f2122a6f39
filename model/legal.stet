// Defines a legal run. The package's claims are in these terms, and none of this is compiled.
import ./parts { Part, size_of, total_size }

// Whether doing these steps in this order carries out the part, from its start to its end.
pub spec fn allows(part: Part, run: [Text]) -> Bool {
  decreases (size_of(part), 0)

  match part {
    :step(name) => run == [name]
    :sequence(parts) => allows_in_turn(parts, parts.size, run)
    :choice(parts) => any option in parts { allows(option, run) }
    :parallel(parts) => allows_together(parts, parts.size, run)
    :repeat(body, redo) => any repeats: Size { allows_repeats(body, redo, repeats, run) }
  }
}

// Whether the run is one of `body`, and then one of `redo` and one of `body` a number of times.
pub spec fn allows_repeats(body: Part, redo: Part, repeats: Int, run: [Text]) -> Bool {
  decreases (size_of(body) + size_of(redo), max(repeats, 0))

  if repeats <= 0 { return allows(body, run) }
  any i in 0..=run.size {
    any j in i..=run.size {
      allows_repeats(body, redo, repeats - 1, run[..i])
        and allows(redo, run[i..j])
        and allows(body, run[j..])
    }
  }
}

// Whether the run is a run of each of the first `count` parts, one after another.
pub spec fn allows_in_turn(parts: [Part], count: Int, run: [Text]) -> Bool {
  decreases (total_size(parts), max(count, 0))

  if not 0 < count <= parts.size { return run.is_empty() }
  any cut in 0..=run.size {
    allows_in_turn(parts, count - 1, run[..cut]) and allows(parts[count - 1], run[cut..])
  }
}

// Whether the run is an interleaving of a run of each of the first `count` parts.
pub spec fn allows_together(parts: [Part], count: Int, run: [Text]) -> Bool {
  decreases (total_size(parts), max(count, 0))

  if not 0 < count <= parts.size { return run.is_empty() }
  any others: List<Text> {
    any last: List<Text> {
      interleaves(others, last, run)
        and allows_together(parts, count - 1, others)
        and allows(parts[count - 1], last)
    }
  }
}

// Whether the run is all of `left` and all of `right`, each in its own order.
pub spec fn interleaves(left: [Text], right: [Text], run: [Text]) -> Bool {
  last = run.last() else return left.is_empty() and right.is_empty()
  before = run[..run.size - 1]
  (left.last() == last and interleaves(left[..left.size - 1], right, before))
    or (right.last() == last and interleaves(left, right[..right.size - 1], before))
}

pub proof fn one_more_in_turn(parts: [Part], count: Int, before: [Text], next: [Text]) {
  require 0 <= count < parts.size, allows_in_turn(parts, count, before), allows(parts[count], next)

  claim allows_in_turn(parts, count + 1, before + next)

  prove (before + next)[..before.size] == before and (before + next)[before.size..] == next
}

pub proof fn one_more_repeat(
  body: Part,
  redo: Part,
  repeats: Int,
  before: [Text],
  back: [Text],
  next: [Text],
) {
  require repeats >= 0,
    allows_repeats(body, redo, repeats, before),
    allows(redo, back),
    allows(body, next)

  claim allows_repeats(body, redo, repeats + 1, before + back + next)

  spec run = before + back + next
  spec cut = before.size + back.size
  prove run[..before.size] == before and run[before.size..cut] == back and run[cut..] == next
}
