// What the searches have in common.
import ../model/costs { Costs }
import ../model/traces { Status }
import ../model/tree { NameId, Tree }
import ./layout { Pick }

// An event that has the name of some step, with its position in the trace. The searches never see
// the other events, which are extra in any alignment.
pub data Event { position: Size, name: NameId }

// Returns the events that the searches see, and what the others cost.
pub fn known_events(tree: Tree, costs: Costs, trace: [Text]) -> (List<Event>, Int) {
  claim result.0 == events_of(tree, trace) and result.1 == cost_of_unknown(tree, costs, trace)

  var events = List<Event>(), unknown_cost = 0
  for position, text in trace {
    if tree.names.position(text) is some(name) {
      events.push(Event { position, name })
    } else {
      unknown_cost += costs.of_extra(text)
    }
  }

  (events, unknown_cost)
}

pub spec fn events_of(tree: Tree, trace: [Text]) -> [Event] {
  require trace.size <= Size.largest()
  claim are_in_order(result) and result.all(event => event.position < trace.size)

  last = trace.last() else return []
  position = trace.size - 1
  earlier = events_of(tree, trace[..position])
  if tree.names.position(last) is some(name) {
    earlier + [Event { position, name }]
  } else {
    earlier
  }
}

pub spec fn are_in_order(events: [Event]) -> Bool {
  every j in 0..events.size {
    every i in 0..j { events[i].position < events[j].position }
  }
}

pub spec fn cost_of_unknown(tree: Tree, costs: Costs, trace: [Text]) -> Int {
  trace.sum(text => if tree.names.has(text) { 0 } else { Int(costs.of_extra(text)) })
}

// Alignments are ranked by their cost, and then by what their remaining steps would cost to skip.
pub data Score { cost: Int, remaining: Int = 0 }

pub Score is Ordered

pub fn Score.plus(self, other: Score) -> Score {
  Score { cost: @cost + other.cost, remaining: @remaining + other.remaining }
}

// Returns the score of a run that has paid `cost`, and hasn't done steps that are worth `undone`.
pub fn score_of(cost: Int, undone: Int, status: Status) -> Score {
  match status {
    :finished => Score { cost: cost + undone }
    :open => Score { cost, remaining: undone }
  }
}

// The picks of an alignment, and its score.
pub data Solution { picks: List<Pick>, score: Score }

// The best alignment that a search found, if any, and a score that no alignment is below.
pub data Outcome { best: Solution?, floor: Score } where floor.cost >= 0

pub fn Outcome.is_settled(self) -> Bool { @best?.score == @floor }

// Keeps the higher floor and the better alignment. In a tie, the one that was found first stays.
pub fn Outcome.learn(edit self, take other: Outcome) {
  @floor = max(@floor, other.floor)
  found = other.best else return
  if @best is some(known) and known.score <= found.score { return }
  @best = found
}

// The work that a search may still do. The charges are set so that a unit takes about the same time
// wherever it's spent.
pub data Budget { left: Work }

pub type Work = Int where it >= 0

pub data OutOfBudget {}

pub fn Budget.spend(edit self, work: Int) fails OutOfBudget {
  claim fails == (work > old @left) and @left == old @left - if succeeds { work } else { 0 }

  if work > @left { fail OutOfBudget {} }
  @left -= work
}

// Many lists that share their beginnings, such as the histories of a search's states.
pub type Trails<T: Plain> { links: List<Link<T>> }

type Link<T: Plain> { before: Trail, item: T }

// One list in a Trails, or none for the empty list.
pub type Trail = Size?

pub fn Trails.new() -> Trails<T> { Trails { links: [] } }

// Returns a trail that's one item longer.
pub fn Trails.extend(edit self, before: Trail, item: T) -> Trail {
  @links.push(Link { before, item })
  @links.size - 1
}

pub fn Trails.items(self, trail: Trail) -> List<T> {
  var items = List<T>(), rest = trail
  while rest is some(at) {
    items.push(@links[at].item)
    rest = @links[at].before
  }

  items.reversed()
}
