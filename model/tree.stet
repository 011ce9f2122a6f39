// A procedure as a flat table, which is the form that the searches use.
//
// Nodes are numbered in the order that they're written, each before its children. So the root is 0,
// and the nodes inside any part have consecutive numbers.
import ./costs { Costs }
import ./parts { Part }

pub type NodeId = Size

// A step name's position in Tree.names.
pub type NameId = Size

pub const root: NodeId = 0

pub type Kind = step(NameId) | sequence | choice | parallel | repeat

pub data Node {
  kind: Kind,
  parent: NodeId?,
  lane: NodeId,  // The nearest parallel branch that is or holds this part, or else the root.
  children: List<NodeId> = [],
  end: NodeId = 0,       // The first node after this part.
  twin: NodeId? = none,  // For a parallel branch, the nearest earlier one that's exactly like it.
}

// What the searches know about a step name.
pub data Name {
  skip_cost: Int,
  extra_cost: Int,
  steps: List<NodeId> = [],
  is_contested: Bool = false,  // Two branches of one parallel part have a step of this name.
}

pub type Tree {
  pub readonly nodes: List<Node> = [],
  pub readonly names: Map<Text, Name> = Map(),

  // For each node, the cost of its cheapest run when every step is skipped.
  pub readonly skip_costs: List<Int> = [],

  // For each node, the cost of skipping whatever has to come before it.
  pub readonly lead_costs: List<Int> = [],
}

// A choice among no parts can't be carried out. The path has the position of each part that leads
// to it, from the top and counted from 0.
pub data EmptyChoice { path: List<Int> }

pub EmptyChoice is Shown {
  fn text(self) -> Text { "the choice at {@path} has nothing to choose from" }
}

pub fn Tree.new(part: Part, costs: Costs) -> Tree fails EmptyChoice {
  var tree = Tree {}
  tree.add(part, none, costs)
  if tree.nodes.find_where(node => node.kind is :choice and node.children.is_empty()) is some(id) {
    fail EmptyChoice { path: tree.path_to(id) }
  }

  tree.mark_contested()
  tree.skip_costs = tree.cheapest_runs(name => tree.name(name).skip_cost)
  tree.lead_costs = tree.leads()
  tree
}

fn Tree.add(edit self, part: Part, parent: NodeId?, costs: Costs) {
  id = @nodes.size
  kind: Kind = match part {
    :step(name) => :step(@add_step(id, name, costs))
    :sequence(_) => :sequence
    :choice(_) => :choice
    :parallel(_) => :parallel
    :repeat(_, _) => :repeat
  }

  lane = if parent is some(above) and @nodes[above].kind is not :parallel {
    @nodes[above].lane
  } else {
    id
  }

  @nodes.push(Node { kind, parent, lane })
  if parent is some(above) { @nodes[above].children.push(id) }
  match part {
    :step(_) => {}
    :sequence(parts) | :choice(parts) | :parallel(parts) => for child in parts {
      @add(child, id, costs)
    }
    :repeat(body, redo) => {
      @add(body, id, costs)
      @add(redo, id, costs)
    }
  }

  @nodes[id].end = @nodes.size
  if part is :parallel(branches) { @pair_twins(id, branches) }
}

fn Tree.pair_twins(edit self, id: NodeId, branches: [Part]) {
  var latest = Map<Part, NodeId>()
  for at, branch in branches {
    child = @nodes[id].children[at]
    @nodes[child].twin = latest.put(branch, child)
  }
}

fn Tree.add_step(edit self, id: NodeId, text: Str, costs: Costs) -> NameId {
  new_name = Name { skip_cost: costs.of_skipping(text), extra_cost: costs.of_extra(text) }
  name = @names.position_or_insert(text, new_name)
  @names.value_at(name).steps.push(id)
  name
}

// Whether two steps are in different branches of a parallel part.
fn Tree.are_parallel(self, earlier: NodeId, later: NodeId) -> Bool {
  var around = later
  while around > earlier {
    around = @nodes[around].parent else panic("the root comes first")
  }

  @nodes[around].kind is :parallel
}

// If any two of a name's steps are parallel, then two that are next to each other in its list are.
fn Tree.mark_contested(edit self) {
  for name in 0..@names.size {
    steps = @name(name).steps
    is_contested = any at in 1..steps.size { @are_parallel(steps[at - 1], steps[at]) }
    @names.value_at(name).is_contested = is_contested
  }
}

// Returns the cost of each node's cheapest run, given what each step costs.
pub fn Tree.cheapest_runs(self, cost_of: fn(NameId) -> Int) -> List<Int> {
  var totals = List.filled(@nodes.size, 0)
  for id, node in reverse @nodes {
    totals[id] = match node.kind {
      :step(name) => cost_of(name)
      :sequence | :parallel => node.children.sum(child => totals[child])
      :choice => node.children.map(child => totals[child]).min() else panic("no choice is empty")
      :repeat => totals[node.children[0]]
    }
  }

  totals
}

fn Tree.leads(self) -> List<Int> {
  var leads = List.filled(@nodes.size, 0)
  for id, node in @nodes {
    var lead = leads[id]
    for child in node.children {
      leads[child] = lead
      if node.kind is :sequence | :repeat { lead += @skip_costs[child] }
    }
  }

  leads
}

pub fn Tree.name(self, name: NameId) -> read Name { @names.value_at(name) }

// Returns the position, among a node's children, of the one that is or holds `inner`.
pub fn Tree.position_toward(self, id: NodeId, inner: NodeId) -> Int {
  @nodes[id].children.partition_point(child => child <= inner) - 1
}

// Returns the child of a node that is or holds `inner`.
pub fn Tree.child_toward(self, id: NodeId, inner: NodeId) -> NodeId {
  @nodes[id].children[@position_toward(id, inner)]
}

// Returns the position of each part that leads from the root to a node.
pub fn Tree.path_to(self, id: NodeId) -> List<Int> {
  var path = List<Int>(), at = id
  while @nodes[at].parent is some(parent) {
    path.push(@position_toward(parent, at))
    at = parent
  }

  path.reversed()
}
