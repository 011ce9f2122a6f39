// The procedures whose faultless traces README.md promises to recognize.
import howfar { Part }

// Parallel branches that only differ in a name or two of their own.
pub type LookAlike = intake | rework | jobs

pub fn LookAlike.with_branches(self, count: Size) -> Part {
  :parallel(List.filled_by(count, i => @branch(i)))
}

pub fn LookAlike.branch(self, i: Int) -> Part {
  checking: Part = :repeat(:step("check"), :step("fix"))
  :sequence(match self {
    :intake => [:parallel([:step("open"), :step("check")]), :step("sign{i}"), :step("close")]
    :rework => [:step("open"), checking, :step("sign{i}"), :step("close")]
    :jobs => [:step("begin{i}"), checking, :step("end{i}")]
  })
}
