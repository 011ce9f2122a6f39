// Why a beam's floor is true. For any limit that some plan gets under, either a candidate can still
// get under it, or the floor is already below it.
part of beam

// Whether a run that has paid `cost` so far can take the events and some future, and finish for
// less than `limit`.
spec fn can_beat(
  tree: Tree,
  status: Status,
  progress: Progress,
  cost: Int,
  events: [Event],
  limit: Int,
) -> Bool {
  opaque

  progress.is_valid(tree) and any future: List<Event> {
    any rest: Plan {
      is_future(events, status, future)
        and beats(tree, progress, cost, events + future, limit, rest)
    }
  }
}

spec fn beats(
  tree: Tree,
  progress: Progress,
  cost: Int,
  events: [Event],
  limit: Int,
  rest: Plan,
) -> Bool {
  finishes(tree, progress.latest, trees.root, rest)
    and draws_on(rest, events)
    and cost + price(rest, events, tree.prices()) < limit
}

spec fn any_can_beat(
  tree: Tree,
  status: Status,
  layer: [(Progress, Candidate)],
  events: [Event],
  limit: Int,
) -> Bool {
  any entry in layer { can_beat(tree, status, entry.0, entry.1.cost, events, limit) }
}

spec fn Beam.keeps_up(self, tree: Tree, layer: Layer, events: [Event], limit: Int) -> Bool {
  @options.ceiling.cost < limit or any progress, candidate in layer {
    can_beat(tree, @status, progress, candidate.cost, events, limit)
  }
}

// Whether a layer has a progress at no more than this cost, unless that cost isn't wanted.
spec fn Beam.has_seen(self, layer: Layer, progress: Progress, cost: Int) -> Bool {
  cost >= @options.ceiling.cost or (layer.get(progress) is some(known) and known.cost <= cost)
}

spec fn improves(before: Layer, after: Layer) -> Bool {
  every progress, was in before { after.get(progress) is some(now) and now.cost <= was.cost }
}

spec fn has_not_looked_ahead(layer: Layer) -> Bool {
  every _, candidate in layer { candidate.floor.cost == candidate.cost }
}

spec fn Beam.has_tried(
  self,
  tree: Tree,
  layer: Layer,
  from: Progress,
  cost: Int,
  way: Way,
) -> Bool {
  any advance: Advance {
    advance.goes_by(tree, from, way) and @has_seen(layer, advance.progress, cost + advance.cost)
  }
}

proof fn cost_is_below_limit(
  tree: Tree,
  status: Status,
  progress: Progress,
  cost: Int,
  events: [Event],
  limit: Int,
) {
  require can_beat(tree, status, progress, cost, events, limit)

  claim cost < limit

  prove every future: List<Event> {
    every rest: Plan {
      if beats(tree, progress, cost, events + future, limit, rest) { cost < limit }
    }
  } by {
    counting.zero_is_a_floor(tree, events + future)
  }
}

proof fn seen_keeps_up(
  beam: Beam,
  tree: Tree,
  layer: Layer,
  progress: Progress,
  cost: Int,
  events: [Event],
  future: List<Event>,
  limit: Int,
  rest: Plan,
) {
  require beam.has_seen(layer, progress, cost),
    progress.is_valid(tree),
    is_future(events, beam.status, future),
    beats(tree, progress, cost, events + future, limit, rest)

  claim beam.keeps_up(tree, layer, events, limit)

  cost_is_below_limit(tree, beam.status, progress, cost, events, limit)
}

// Whether a layer has each way to explain an event.
spec fn Beam.has_expanded(
  self,
  tree: Tree,
  layer: Layer,
  from: Progress,
  cost: Int,
  event: Event,
) -> Bool {
  event.name < tree.names.size
    and @has_seen(layer, from, cost + tree.name(event.name).extra_cost)
    and every way: Way {
      if tree.name(event.name).steps.has(way.step) and is_tried(tree, from.latest, way) {
        @has_tried(tree, layer, from, cost, way)
      }
    }
}

proof fn candidate_is_followed(
  beam: Beam,
  tree: Tree,
  layer: Layer,
  from: Progress,
  cost: Int,
  event: Event,
  events: [Event],
) {
  require events.first() == event
  require if from.is_valid(tree) { beam.has_expanded(tree, layer, from, cost, event) }

  claim every limit: Int {
    if can_beat(tree, beam.status, from, cost, events, limit) {
      beam.keeps_up(tree, layer, events[1..], limit)
    }
  }

  if not from.is_valid(tree) { return }
  prove every limit: Int {
    every future: List<Event> {
      every whole: Plan {
        if is_future(events, beam.status, future)
            and beats(tree, from, cost, events + future, limit, whole) {
          beam.keeps_up(tree, layer, events[1..], limit)
        }
      }
    }
  } by {
    plan_is_followed(beam, tree, layer, from, cost, event, events, future, limit, whole)
  }
}

// A plan either leaves the first event as an extra, or matches it in a way that's tried.
proof fn plan_is_followed(
  beam: Beam,
  tree: Tree,
  layer: Layer,
  from: Progress,
  cost: Int,
  event: Event,
  events: [Event],
  future: List<Event>,
  limit: Int,
  whole: Plan,
) {
  require from.is_valid(tree),
    is_future(events, beam.status, future),
    beats(tree, from, cost, events + future, limit, whole)
  require events.first() == event and beam.has_expanded(tree, layer, from, cost, event)

  spec goal = beam.keeps_up(tree, layer, events[1..], limit)

  claim goal

  later = events[1..]
  extra = tree.name(event.name).extra_cost
  first_event_goes(events, beam.status, future, tree.prices())
  if not plan.takes(whole, event) {
    seen_keeps_up(beam, tree, layer, from, cost + extra, later, future, limit, whole)
    return
  }

  (way, rest) = advancing.tried_way(tree, from.latest, whole, event)
  prove every advance: Advance {
    if advance.goes_by(tree, from, way)
        and beam.has_seen(layer, advance.progress, cost + advance.cost) {
      goal
    }
  } by {
    seen_keeps_up(
      beam,
      tree,
      layer,
      advance.progress,
      cost + advance.cost,
      later,
      future,
      limit,
      rest,
    )
  }
}

proof fn first_event_goes(events: [Event], status: Status, future: [Event], prices: [trees.Price]) {
  require events.size > 0, is_future(events, status, future)

  spec all = events + future
  spec later = events[1..] + future

  claim is_future(events[1..], status, future)
  claim plan.all_extra(all, prices)
    == plan.extra_price(prices, events[0].name) + plan.all_extra(later, prices)
  claim every event: Event {
    if all.has(event) and event != events[0] {
      later.has(event) and events[0].position < event.position
    }
  }
}

proof fn nothing_beats_a_floor(tree: Tree, status: Status, events: [Event], floor: Int) {
  require not can_beat(tree, status, Progress {}, 0, events, floor)

  claim stays_a_floor(tree, events, status, floor)
}

spec fn have_same_costs(before: [(Progress, Candidate)], after: [(Progress, Candidate)]) -> Bool {
  before.size == after.size
    and every at, was in before { after[at].0 == was.0 and after[at].1.cost == was.1.cost }
}

// Whether no candidate's floor is too high.
spec fn have_true_floors(
  tree: Tree,
  status: Status,
  layer: [(Progress, Candidate)],
  events: [Event],
) -> Bool {
  every entry in layer {
    not can_beat(tree, status, entry.0, entry.1.cost, events, entry.1.floor.cost)
  }
}

proof fn finishing_beats_limit(
  tree: Tree,
  status: Status,
  progress: Progress,
  cost: Int,
  limit: Int,
) {
  require can_beat(tree, status, progress, cost, [], limit)

  spec total = cost + finishing.cost_left(tree, progress.latest, trees.root)

  claim progress.is_valid(tree) and cost < limit and (status is :open or total < limit)

  cost_is_below_limit(tree, status, progress, cost, [], limit)
  prove every rest: Plan {
    if beats(tree, progress, cost, [], limit, rest) { total < limit }
  } by {
    finishing.idle_plan_skips_what_is_left(tree, progress.latest, trees.root, rest)
  }
}
