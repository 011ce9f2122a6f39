// What deviations cost.

// A cost is never zero, or a trace could cost nothing without following its procedure. It fits in
// 32 bits so that an alignment's total fits in an Int.
pub type Cost = Int where 1 <= it <= 0xffff_ffff

pub data Costs {
  skip: Cost = 1,  // For a step that the procedure calls for, and that the trace doesn't have.
  extra: Cost = 1,  // For an event that the procedure has no place for.
  skip_by_name: Map<Text, Cost> = Map(),  // These override the two above.
  extra_by_name: Map<Text, Cost> = Map(),
}

pub fn Costs.of_skipping(self, name: Str) -> Cost { @skip_by_name.get(name) else @skip }

pub fn Costs.of_extra(self, name: Str) -> Cost { @extra_by_name.get(name) else @extra }
