// The procedures whose faultless traces README.md promises to recognize.
import howfar { Part }
import random { Rng }

// The only run of a course of treatment, which is a plain sequence.
pub fn course(days: Size) -> List<Text> {
  List.filled_by(2 * days, at => if at % 2 == 0 { "dose" } else { "record" })
}

// Each trace lacks a different two of the run's events.
pub fn log_with_two_gaps(run: [Text], count: Size) -> List<List<Text>> {
  List.filled_by(count, t => {
    (first, second) = (t % 100, 101 + t / 100)
    run[..first] + run[first + 1..second] + run[second + 1..]
  })
}

// Parallel branches that only differ in a name or two of their own.
pub type LookAlike = intake | rework | jobs

pub fn LookAlike.with_branches(self, count: Size) -> Part {
  :parallel(List.filled_by(count, i => @branch(i)))
}

fn LookAlike.branch(self, i: Int) -> Part {
  checking: Part = :repeat(:step("check"), :step("fix"))
  :sequence(match self {
    :intake => [:parallel([:step("open"), :step("check")]), :step("sign{i}"), :step("close")]
    :rework => [:step("open"), checking, :step("sign{i}"), :step("close")]
    :jobs => [:step("begin{i}"), checking, :step("end{i}")]
  })
}

// Returns a legal run. If the branches have loops, it goes around them until it has `size` events.
pub fn LookAlike.any_run(self, edit rng: Rng, count: Size, size: Size) -> List<Text> {
  var runs = List.filled_by(count, i => @shortest_run(edit rng, i))
  if self is not :intake {
    for _ in 0..(size - runs.sum(run => run.size)) / 2 {
      edit run = runs[rng.below(count)]
      run.insert(1, "fix")
      run.insert(1, "check")
    }
  }

  in_bursts(edit rng, runs)
}

fn LookAlike.shortest_run(self, edit rng: Rng, i: Int) -> List<Text> {
  match self {
    :intake => if rng.chance(0.5) {
      ["open", "check", "sign{i}", "close"]
    } else {
      ["check", "open", "sign{i}", "close"]
    }
    :rework => ["open", "check", "sign{i}", "close"]
    :jobs => ["begin{i}", "check", "end{i}"]
  }
}

// Interleaves some runs in any way. It often has many of them take the same kind of step in a row,
// since that leaves the most doubt about which did.
fn in_bursts(edit rng: Rng, take runs: List<List<Text>>) -> List<Text> {
  burst = 4.pow(rng.below(4))
  var merged = List<Text>()
  while not runs.is_empty() {
    rng.shuffle(edit runs)
    kind = copy runs[0][0][..3]
    var left = 1 + rng.below(burst)
    for edit run in runs {
      if left > 0 and run[0].starts_with(kind) {
        merged.push(run.remove(0))
        left -= 1
      }
    }

    runs.retain(run => not run.is_empty())
  }

  merged
}
