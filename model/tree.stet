// A procedure as a flat table, which is the form that the searches use.
//
// Nodes are numbered in the order that they're written, each before its children. So the root is 0,
// and the nodes inside any part have consecutive numbers.
part numbering, proofs/tree

import ./costs { Cost, Costs }
import ./parts { Part, children_of, size_before, size_of }

pub type NodeId = Size

// A step name's position in Tree.names.
pub type NameId = Size

pub const root: NodeId = 0

pub type Kind = step(NameId) | sequence | choice | parallel | repeat

pub data Node {
  source: ProofOnly<Part>,
  kind: Kind,
  parent: NodeId?,
  lane: NodeId,  // The nearest parallel branch that is or holds this part, or else the root.
  children: List<NodeId> = [],
  end: NodeId = 0,       // The first node after this part.
  twin: NodeId? = none,  // For a parallel branch, the nearest earlier one that's exactly like it.
}

// What the searches know about a step name.
pub data Name {
  skip_cost: Cost,
  extra_cost: Cost,
  steps: List<NodeId> = [],
  is_contested: Bool = false,  // Two branches of one parallel part have a step of this name.
}

pub type Tree {
  pub readonly nodes: List<Node>,
  pub readonly names: Map<Text, Name>,

  // For each node, the cost of its cheapest run when every step is skipped.
  pub readonly skip_costs: List<Int>,

  // For each node, the cost of skipping whatever has to come before it.
  pub readonly lead_costs: List<Int>,
}
  claim is_numbered(@nodes)

// A choice among no parts can't be carried out. The path has the position of each part that leads
// to it, from the top and counted from 0.
pub data EmptyChoice { path: List<Int> }

pub EmptyChoice is Shown {
  fn text(self) -> Text { "the choice at {@path} has nothing to choose from" }
}

pub fn Tree.new(part: Part, costs: Costs) -> Tree fails EmptyChoice {
  claim if succeeds { result.has_part(root, part) }

  Numbering { nodes, texts } = Numbering.of(part)
  if nodes.find_where(node => node.kind is :choice and node.children.is_empty()) is some(id) {
    fail EmptyChoice { path: path_in(nodes, id) }
  }

  names = describe_names(nodes, texts.keys(), costs)
  skip_costs = cheapest_runs(nodes, names.values().map(name => Int(name.skip_cost)))
  lead_costs = leads(nodes, skip_costs)
  Tree { nodes, names, skip_costs, lead_costs }
}

// Whether a node stands for a part.
pub spec fn Tree.has_part(self, id: Int, part: Part) -> Bool {
  0 <= id < @nodes.size and @nodes[id].source == part
}

fn describe_names(nodes: [Node], texts: [Text], costs: Costs) -> Map<Text, Name> {
  var steps = List.filled(texts.size, List<NodeId>()), names = Map<Text, Name>()
  for id, node in nodes {
    if node.kind is :step(name) { steps[name].push(id) }
  }

  for name, text in texts {
    names[text] = Name {
      skip_cost: costs.of_skipping(text),
      extra_cost: costs.of_extra(text),
      steps: steps[name],
      is_contested: is_contested(nodes, steps[name]),
    }
  }

  names
}

// If any two of a name's steps are parallel, then two that are next to each other in its list are.
fn is_contested(nodes: [Node], steps: [NodeId]) -> Bool {
  any at in 1..steps.size { are_parallel(nodes, steps[at - 1], steps[at]) }
}

// Whether two steps are in different branches of a parallel part.
fn are_parallel(nodes: [Node], earlier: NodeId, later: NodeId) -> Bool {
  var around = later
  while around > earlier {
    around = nodes[around].parent else panic("the root comes first")
  }

  nodes[around].kind is :parallel
}

// Returns the cost of each node's cheapest run, given what a step of each name costs.
pub fn cheapest_runs(nodes: [Node], prices: [Int]) -> List<Int> {
  var totals = List.filled(nodes.size, 0)
  for id, node in reverse nodes {
    totals[id] = match node.kind {
      :step(name) => prices[name]
      :sequence | :parallel => node.children.sum(child => totals[child])
      :choice => node.children.map(child => totals[child]).min() else panic("no choice is empty")
      :repeat => totals[node.children[0]]
    }
  }

  totals
}

fn leads(nodes: [Node], skip_costs: [Int]) -> List<Int> {
  var totals = List.filled(nodes.size, 0)
  for id, node in nodes {
    var lead = totals[id]
    for child in node.children {
      totals[child] = lead
      if node.kind is :sequence | :repeat { lead += skip_costs[child] }
    }
  }

  totals
}

pub fn Tree.name(self, name: NameId) -> read Name { @names.value_at(name) }

// Returns the position, among a node's children, of the one that is or holds `inner`.
pub fn Node.position_toward(self, inner: NodeId) -> Int {
  @children.partition_point(child => child <= inner) - 1
}

pub fn Tree.position_toward(self, id: NodeId, inner: NodeId) -> Int {
  @nodes[id].position_toward(inner)
}

// Returns the child of a node that is or holds `inner`.
pub fn Tree.child_toward(self, id: NodeId, inner: NodeId) -> NodeId {
  @nodes[id].children[@position_toward(id, inner)]
}

// Returns the position of each part that leads from the root to a node.
pub fn Tree.path_to(self, id: NodeId) -> List<Int> {
  claim leads_to(@nodes, root, result, id)

  path_in(@nodes, id)
}

pub spec fn leads_to(nodes: [Node], from: NodeId, path: [Int], goal: NodeId) -> Bool {
  from < nodes.size
    and goal < nodes.size
    and parts.found_at(nodes[from].source, path) == nodes[goal].source
    and from + parts.number_at(nodes[from].source, path) == goal
}

fn path_in(nodes: [Node], id: NodeId) -> List<Int> {
  proved require is_numbered(nodes)
  claim leads_to(nodes, root, result, id)

  var path = List<Int>(), at = id
  while nodes[at].parent is some(parent) {
    invariant if id < nodes.size { leads_to(nodes, at, path.reversed(), id) } else { at == id }

    proof is_a_child(nodes, root, at)
    path.push(nodes[parent].position_toward(at))
    at = parent
  }

  proof if at != root { is_a_child(nodes, root, at) }
  path.reversed()
}
