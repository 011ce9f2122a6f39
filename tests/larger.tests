// Checks the lowest cost and the floors on procedures of more than a few steps.
import howfar { Procedure }
import ./plain
import ./samples { sample }
import ./stretches

test "the two plain versions agree" (seed: u32) {
  set_time_limit(120s)
  drawn = samples.uncontested_sample(seed, 2 + seed % 5)
  expect stretches.lowest_cost(drawn.part, drawn.costs, drawn.trace)
    == plain.lowest_cost(drawn.part, drawn.costs, drawn.trace)

  begun = drawn.recorded_as(:open, seed)
  expect stretches.lowest_open_score(begun.part, begun.costs, begun.trace)
    == plain.lowest_score(begun.part, begun.costs, begun.trace, :open)
}

test "procedures of 20 to 120 steps get the lowest cost, and a true floor with no budget" {
  set_time_limit(120s)
  var cut_short = 0
  for seed in 0..=100 {
    drawn = samples.uncontested_sample(seed, 20 + seed)
    procedure = Procedure.new(drawn.part, drawn.costs)
    lowest =
      stretches.lowest_cost(drawn.part, drawn.costs, drawn.trace) else panic("no name is contested")
    alignment = procedure.align(drawn.trace)
    expect alignment.search == :cheapest and alignment.cost == lowest
    expect procedure.align(drawn.run).follows()

    // An unknown event shows at once that the trace doesn't follow the procedure.
    hasty = procedure.align(drawn.trace + ["unknown"], 0)
    match hasty.search {
      :cheapest => expect hasty.cost == lowest + 1
      :out_of_budget(floor) => {
        expect floor <= lowest + 1 <= hasty.cost
        cut_short += 1
      }
    }
  }

  expect cut_short >= 20
}

test "procedures of 10 to 20 steps get the lowest cost when their branches share names" {
  set_time_limit(120s)
  for seed in 0..110 {
    drawn = sample(seed, 10 + seed % 11, 8)
    alignment = Procedure.new(drawn.part, drawn.costs).align(drawn.trace)
    expect alignment.search == :cheapest
    expect alignment.cost == plain.lowest_cost(drawn.part, drawn.costs, drawn.trace)
  }
}

fn open_score(drawn: samples.Sample) -> plain.Score {
  alignment = Procedure.new(drawn.part, drawn.costs).align(drawn.trace, status: :open)
  expect alignment.search == :cheapest
  (alignment.cost, alignment.remaining.sum(step => plain.skip_price(drawn.costs, step.name)))
}

test "open traces of 20 to 120 steps get the lowest cost, and leave the least to do" {
  set_time_limit(120s)
  for seed in 0..=100 by 2 {
    drawn = samples.uncontested_sample(seed, 20 + seed).recorded_as(:open, seed)
    expect open_score(drawn) == stretches.lowest_open_score(drawn.part, drawn.costs, drawn.trace)
  }
}

test "so do those of 10 to 20 steps whose branches share names" {
  set_time_limit(120s)
  for seed in 0..110 {
    drawn = sample(seed, 10 + seed % 11, 8).recorded_as(:open, seed)
    expect open_score(drawn) == plain.lowest_score(drawn.part, drawn.costs, drawn.trace, :open)
  }
}
