// A procedure as a flat table, which is the form that the searches use.
//
// Nodes are numbered in the order that they're written, each before its children. So the root is 0,
// and the nodes inside any part have consecutive numbers.
part numbering, proofs/tree

import ./costs { Cost, Costs }
import ./parts { Part, children_of, size_before, size_of }

pub type NodeId = Size

// A step name's position in Tree.names.
pub type NameId = Size

pub const root: NodeId = 0

pub type Kind = step(NameId) | sequence | choice | parallel | repeat

pub data Node {
  source: ProofOnly<Part>,
  kind: Kind,
  parent: NodeId?,
  lane: NodeId,  // The nearest parallel branch that is or holds this part, or else the root.
  children: List<NodeId> = [],
  end: NodeId = 0,       // The first node after this part.
  twin: NodeId? = none,  // For a parallel branch, the nearest earlier one that's exactly like it.
}

// What the searches know about a step name.
pub data Name {
  skip_cost: Cost,
  extra_cost: Cost,
  steps: List<NodeId> = [],
  is_contested: Bool = false,  // Two branches of one parallel part have a step of this name.
}

// What it costs to skip a step of some name, and to have an extra event of that name.
pub data Price { skip: u32, extra: u32 }

pub type Tree {
  pub readonly nodes: List<Node>,
  pub readonly names: Map<Text, Name>,

  // For each node, the cost of its cheapest run when every step is skipped.
  pub readonly skip_costs: List<Int>,

  // For each node, the cost of skipping whatever has to come before it.
  pub readonly lead_costs: List<Int>,
}
  claim is_numbered(@nodes)
  claim are_named(@nodes, @names)
  claim are_cheapest(@nodes, prices_in(@names), @skip_costs)
  claim are_leads(@nodes, @skip_costs, @lead_costs)

// A choice among no parts can't be carried out. The path has the position of each part that leads
// to it, from the top and counted from 0.
pub data EmptyChoice { path: List<Int> }

pub EmptyChoice is Shown {
  fn text(self) -> Text { "the choice at {@path} has nothing to choose from" }
}

pub fn Tree.new(part: Part, costs: Costs) -> Tree fails EmptyChoice {
  claim if succeeds { result.has_part(root, part) and result.has_costs(costs) }
  claim if succeeds {
    every path: List<Int> { not parts.is_empty_choice_at(part, path) }
  }

  claim if fails EmptyChoice(refusal) { parts.is_empty_choice_at(part, refusal.path) }

  Numbering { nodes, texts } = Numbering.of(part)
  if nodes.find_where(node => node.kind is :choice and node.children.is_empty()) is some(id) {
    prove is_linked(nodes, id)
    fail EmptyChoice { path: path_in(nodes, id) }
  }

  names = describe_names(nodes, texts, costs)
  skip_costs = cheapest_runs(nodes, names.values().map(name => name.price()))
  lead_costs = leads(nodes, skip_costs)
  tree = Tree { nodes, names, skip_costs, lead_costs }
  prove every path: List<Int> { not parts.is_empty_choice_at(part, path) } by {
    path_leads_to_a_node(tree, root, path)
    if parts.found_at(part, path) is not none {
      node_has_its_shape(tree, parts.number_at(part, path))
    }
  }

  tree
}

// Whether a node stands for a part.
pub spec fn Tree.has_part(self, id: Int, part: Part) -> Bool {
  0 <= id < @nodes.size and @nodes[id].source == part
}

// Whether each name has the price that the costs give it.
pub spec fn Tree.has_costs(self, costs: Costs) -> Bool { are_priced(@names, costs) }

// Each name's price, by its number.
pub spec fn Tree.prices(self) -> [Price] { prices_in(@names) }

fn describe_names(nodes: [Node], texts: Map<Text, ()>, costs: Costs) -> Map<Text, Name> {
  proved require every node in nodes {
    if node.kind is :step(name) { node.source is :step(text) and texts.position(text) == name }
  }

  claim are_named(nodes, result) and are_priced(result, costs)

  steps = steps_by_name(nodes, texts.size)
  var names = Map<Text, Name>()
  for name in 0..texts.size {
    invariant names.size == name and are_priced(names, costs)
    invariant every done in 0..name {
      names.key_at(done) == texts.key_at(done) and names.value_at(done).steps == steps[done]
    }

    text = texts.key_at(name)
    names[text] = Name {
      skip_cost: costs.of_skipping(text),
      extra_cost: costs.of_extra(text),
      steps: steps[name],
      is_contested: is_contested(nodes, steps[name]),
    }
  }

  names
}

fn steps_by_name(nodes: [Node], names: Size) -> List<List<NodeId>> {
  claim result.size == names
  claim every id, node in nodes {
    if node.kind is :step(name) { name < names and result[name].has(id) }
  }

  var steps = List.filled(names, List<NodeId>())
  for id, node in nodes {
    if node.kind is :step(name) { steps[name].push(id) }
  }

  steps
}

// If any two of a name's steps are parallel, then two that are next to each other in its list are.
fn is_contested(nodes: [Node], steps: [NodeId]) -> Bool {
  any at in 1..steps.size { are_parallel(nodes, steps[at - 1], steps[at]) }
}

// Whether two steps are in different branches of a parallel part.
fn are_parallel(nodes: [Node], earlier: NodeId, later: NodeId) -> Bool {
  var around = later
  while around > earlier {
    around = nodes[around].parent else panic("the root comes first")
  }

  nodes[around].kind is :parallel
}

// Returns the cost of each node's cheapest run, given what a step of each name costs.
pub fn cheapest_runs(nodes: [Node], prices: [Price]) -> List<Int> {
  proved require is_numbered(nodes)
  claim are_cheapest(nodes, prices, result)

  var totals = List.filled(nodes.size, 0)
  for id, node in reverse nodes {
    invariant every later in id..nodes.size { is_cheapest(nodes[later], prices, totals, later) }

    totals[id] = match node.kind {
      :step(name) => prices[name].skip
      :sequence | :parallel => node.children.sum(child => totals[child])
      :choice => node.children.map(child => totals[child]).min() else panic("no choice is empty")
      :repeat => totals[node.children[0]]
    }
  }

  totals
}

fn leads(nodes: [Node], skip_costs: [Int]) -> List<Int> {
  proved require is_numbered(nodes) and skip_costs.size == nodes.size
  claim are_leads(nodes, skip_costs, result)

  var totals: List<Int> = [0]
  for id in 1..nodes.size {
    invariant totals.size == id and totals[0] == 0
    invariant every done in 1..id { is_lead(nodes, skip_costs, totals, done) }

    parent = nodes[id].parent else panic("only the root has no parent")
    at = nodes[parent].position_toward(id)
    if at > 0 and nodes[parent].kind is :sequence | :repeat {
      previous = nodes[parent].children[at - 1]
      totals.push(totals[previous] + skip_costs[previous])
    } else {
      totals.push(totals[parent])
    }
  }

  totals
}

pub fn Name.price(self) -> Price { Price { skip: u32(@skip_cost), extra: u32(@extra_cost) } }

pub fn Tree.name(self, name: NameId) -> read Name { @names.value_at(name) }

// Returns the position, among a node's children, of the one that is or holds `inner`.
pub fn Node.position_toward(self, inner: NodeId) -> Int {
  @children.partition_point(child => child <= inner) - 1
}

pub fn Tree.position_toward(self, id: NodeId, inner: NodeId) -> Int {
  @nodes[id].position_toward(inner)
}

// Returns the child of a node that is or holds `inner`.
pub fn Tree.child_toward(self, id: NodeId, inner: NodeId) -> NodeId {
  @nodes[id].children[@position_toward(id, inner)]
}

// Returns the position of each part that leads from the root to a node.
pub fn Tree.path_to(self, id: NodeId) -> List<Int> {
  claim leads_to(@nodes, root, result, id)

  path_in(@nodes, id)
}

pub spec fn leads_to(nodes: [Node], from: NodeId, path: [Int], goal: NodeId) -> Bool {
  from < nodes.size
    and goal < nodes.size
    and parts.found_at(nodes[from].source, path) == nodes[goal].source
    and from + parts.number_at(nodes[from].source, path) == goal
}

fn path_in(nodes: [Node], id: NodeId) -> List<Int> {
  proved require is_numbered(nodes)
  claim leads_to(nodes, root, result, id)

  var path = List<Int>(), at = id
  while nodes[at].parent is some(parent) {
    invariant if id < nodes.size { leads_to(nodes, at, path.reversed(), id) } else { at == id }

    proof is_a_child(nodes, root, at)
    path.push(nodes[parent].position_toward(at))
    at = parent
  }

  proof if at != root { is_a_child(nodes, root, at) }
  path.reversed()
}
