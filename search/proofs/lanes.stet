// Why a lane has a cue for each event that a plan for it matches.
part of lanes

spec fn has(cues: Cues, lane: NodeId, cue: Cue) -> Bool {
  cues.get(lane) is some(own) and own.has(cue)
}

spec fn is_listed(tree: Tree, cues: Cues, cue: Cue) -> Bool {
  tree.nodes.get(cue.item) is some(node) and has(cues, node.lane, cue)
}

pub spec fn is_sorted(cues: [Cue]) -> Bool {
  every j in 0..cues.size {
    every i in 0..j { cues[i].position <= cues[j].position }
  }
}

spec fn are_sorted_up_to(cues: Cues, last: Size) -> Bool {
  every _, own in cues { is_sorted(own) and own.all(cue => cue.position <= last) }
}

spec fn only_gain(before: Cues, after: Cues, last: Size) -> Bool {
  are_sorted_up_to(after, last) and every lane: NodeId {
    every cue: Cue {
      if has(before, lane, cue) { has(after, lane, cue) }
    }
  }
}

// Whether a parallel part has a cue wherever a branch of it has, apart from one that's waiting.
spec fn are_passed_up(tree: Tree, cues: Cues, waiting: Cue?) -> Bool {
  every lane: NodeId {
    every cue: Cue {
      if has(cues, lane, cue) and tree.nodes.get(lane)?.parent is some(item) {
        waiting == Cue { ..cue, item } or is_listed(tree, cues, Cue { ..cue, item })
      }
    }
  }
}

spec fn is_dealt(tree: Tree, cues: Cues, event: Event) -> Bool {
  event.name < tree.names.size and every item in tree.name(event.name).steps {
    is_listed(tree, cues, Cue { position: event.position, item })
  }
}

spec fn are_dealt(tree: Tree, prices: [Price], events: [Event], cues: Cues) -> Bool {
  opaque

  are_sorted_up_to(cues, Size.largest())
    and are_passed_up(tree, cues, none)
    and every event in events { is_free(prices, event.name) or is_dealt(tree, cues, event) }
}

pub spec fn Lanes.has_cue(self, lane: NodeId, cue: Cue) -> Bool { has(@cues, lane, cue) }

pub spec fn Lanes.has_cue_at(self, lane: NodeId, position: Size) -> Bool {
  any cue: Cue { cue.position == position and @has_cue(lane, cue) }
}

pub spec fn Lanes.are_cues_from(self, lane: NodeId, start: Int, cues: [Cue]) -> Bool {
  is_sorted(cues) and every cue: Cue {
    cues.has(cue) == (@has_cue(lane, cue) and start <= cue.position)
  }
}

pub spec fn Lanes.has_item(self, lane: NodeId, item: NodeId) -> Bool {
  @tree.nodes.get(item) is some(node) and node.lane == lane and node.kind is :step(_) | :parallel
}

pub spec fn Lanes.counts(self, whole: Plan, event: Event) -> Bool {
  takes(whole, event) and not is_free(@prices, event.name)
}

// Whether the events that a plan matches are at the positions `start..end`, unless they're free.
pub spec fn Lanes.lies_in(self, whole: Plan, start: Int, end: Int) -> Bool {
  every event: Event {
    if @counts(whole, event) { @events.has(event) and start <= event.position < end }
  }
}

pub proof fn cue_is_passed_up(lanes: Lanes, item: NodeId, at: Int, position: Size) {
  require item < lanes.tree.nodes.size, 0 <= at < lanes.tree.nodes[item].children.size
  require lanes.has_cue_at(lanes.tree.nodes[item].children[at], position)

  claim lanes.has_cue(lanes.tree.nodes[item].lane, Cue { position, item })
}

pub proof fn match_has_a_cue(lanes: Lanes, id: NodeId, last: Int, whole: Plan, event: Event) {
  require is_plan(lanes.tree, id, last, whole), lanes.counts(whole, event), lanes.events.has(event)

  spec lane = lanes.tree.nodes[id].lane

  claim lanes.has_cue_at(lane, event.position)
  claim if lanes.has_item(lane, id) and last == at_start {
    lanes.has_cue(lane, Cue { position: event.position, item: id })
  }

  children = lanes.tree.nodes[id].children
  if whole is :matched(_) {
    trees.step_has_its_name(lanes.tree, id)
    prove lanes.has_cue(lane, Cue { position: event.position, item: id })
  }

  if whole is :then(at, now, later) {
    if takes(now, event) {
      match_has_a_cue(lanes, children[at], at_start, now, event)
    } else {
      match_has_a_cue(lanes, id, at, later, event)
    }
  }

  if whole is :together(plans) {
    at = plans.find_where(branch => takes(branch, event)) else 0
    trees.child_has_its_place(lanes.tree, id, at)
    match_has_a_cue(lanes, children[at], at_start, plans[at], event)
    cue_is_passed_up(lanes, id, at, event.position)
  }
}

pub spec fn Lanes.are_cues_at(self, lane: NodeId, position: Size, cues: [Cue]) -> Bool {
  @has_cue_at(lane, position) and every cue: Cue {
    cues.has(cue) == (@has_cue(lane, cue) and cue.position == position)
  }
}

pub proof fn first_cues_are_of_one_event(
  lanes: Lanes,
  lane: NodeId,
  start: Int,
  cues: [Cue],
  count: Int,
) {
  require lanes.are_cues_from(lane, start, cues), not cues.is_empty()

  spec position = cues[0].position

  require count == (cues.find_where(cue => cue.position != position) else cues.size)

  claim start <= position and lanes.are_cues_from(lane, position, cues)
  claim lanes.are_cues_at(lane, position, cues[..count])
    and lanes.are_cues_from(lane, position + 1, cues[count..])
}
