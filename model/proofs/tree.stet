// What's true of every Tree, and what follows from that.
part of tree

// Whether the nodes are those of one procedure.
pub spec fn is_numbered(nodes: [Node]) -> Bool {
  nodes.size > 0
    and nodes[0].parent is none
    and nodes[0].lane == 0
    and nodes[0].end == nodes.size
    and every id in 0..nodes.size { is_linked(nodes, id) }
}

// Whether a node agrees with its part, and with its children.
spec fn is_linked(nodes: [Node], id: Int) -> Bool {
  opaque

  node = nodes.get(id) else return false
  id < node.end <= nodes.size
    and node.end == id + size_of(node.source)
    and is_kind_of(node.kind, node.source)
    and node.children.size == children_of(node.source).size
    and every at in 0..node.children.size { is_child(nodes, id, node.source, node.children, at) }
}

pub spec fn is_kind_of(kind: Kind, part: Part) -> Bool {
  match part {
    :step(_) => kind is :step(_)
    :sequence(_) => kind is :sequence
    :choice(_) => kind is :choice
    :parallel(_) => kind is :parallel
    :repeat(_, _) => kind is :repeat
  }
}

// Whether the child at a position is right for a part, which is node `id`.
spec fn is_child(nodes: [Node], id: Int, part: Part, children: [NodeId], at: Int) -> Bool {
  inner = children_of(part)
  child = children.get(at) else return false
  node = nodes.get(child) else return false
  0 <= id < child
    and at < inner.size
    and child == id + 1 + size_before(inner, at)
    and node.source == inner[at]
    and node.parent is some(parent)
    and parent == id
    and node.lane == (if nodes[id].kind is :parallel { child } else { nodes[id].lane })
    and if node.twin is some(twin) {
      part is :parallel(_)
        and any other in 0..at { children[other] == twin and inner[other] == inner[at] }
    }
}

// Whether each step has its name's number, and is listed under that name.
spec fn are_named(nodes: [Node], names: Map<Text, Name>) -> Bool {
  every id, node in nodes {
    if node.kind is :step(name) {
      node.source is :step(text)
        and names.position(text) == name
        and names.value_at(name).steps.has(id)
    }
  }
}

spec fn are_priced(names: Map<Text, Name>, costs: Costs) -> Bool {
  every text, name in names {
    name.skip_cost == costs.of_skipping(text) and name.extra_cost == costs.of_extra(text)
  }
}

spec fn prices_in(names: Map<Text, Name>) -> [Price] {
  names.entry_list().map(entry => entry.value.price())
}

// Whether each node's total is the cost of its cheapest run, when all of its steps are skipped.
pub spec fn are_cheapest(nodes: [Node], prices: [Price], totals: [Int]) -> Bool {
  opaque

  totals.size == nodes.size and every id, node in nodes { is_cheapest(node, prices, totals, id) }
}

pub spec fn is_cheapest(node: Node, prices: [Price], totals: [Int], id: Int) -> Bool {
  total = totals.get(id) else return false
  total >= 0 and match node.kind {
    :step(name) => name < prices.size and total == prices[name].skip
    :sequence | :parallel => total == total_of(node.children, totals)
    :choice => every child in node.children { child < totals.size and total <= totals[child] }
      and any child in node.children { totals.get(child) == total }
    :repeat => node.children.first() is some(body) and totals.get(body) == total
  }
}

pub spec fn total_of(ids: [NodeId], totals: [Int]) -> Int { ids.sum(id => totals.get(id) else 0) }

spec fn are_leads(nodes: [Node], skip_costs: [Int], totals: [Int]) -> Bool {
  opaque

  totals.size == nodes.size
    and totals.first() == 0
    and every id in 1..nodes.size { is_lead(nodes, skip_costs, totals, id) }
}

spec fn is_lead(nodes: [Node], skip_costs: [Int], totals: [Int], id: NodeId) -> Bool {
  parent = nodes.get(id)?.parent else return false
  above = nodes.get(parent) else return false
  if not parent < id < totals.size { return false }
  if above.kind is :sequence | :repeat
      and above.children.get(above.position_toward(id) - 1) is some(previous) {
    previous < min(id, skip_costs.size) and totals[id] == totals[previous] + skip_costs[previous]
  } else {
    totals[id] == totals[parent]
  }
}

// A child lies inside its parent, and ends where the next one begins.
proof fn child_lies_inside(nodes: [Node], id: Int, at: Int) {
  require is_numbered(nodes), 0 <= id < nodes.size, 0 <= at < nodes[id].children.size

  spec children = nodes[id].children

  claim is_child(nodes, id, nodes[id].source, children, at)
  claim id < children[at] < nodes.size and children[at] < nodes[children[at]].end <= nodes[id].end
  claim nodes[children[at]].end == (children.get(at + 1) else nodes[id].end)

  prove is_linked(nodes, id)
}

proof fn children_are_in_order(nodes: [Node], id: Int, earlier: Int, later: Int) {
  require is_numbered(nodes), 0 <= id < nodes.size, 0 <= earlier < later < nodes[id].children.size
  decreases later

  spec children = nodes[id].children

  claim children[earlier] < nodes.size
    and children[earlier] < nodes[children[earlier]].end <= children[later]

  if earlier < later - 1 { children_are_in_order(nodes, id, earlier, later - 1) }
}

// Each node inside a part is one of its parent's children.
proof fn is_a_child(nodes: [Node], around: Int, id: NodeId) {
  require is_numbered(nodes), 0 <= around < nodes.size, around < id < nodes[around].end
  decreases id - around

  claim id < nodes.size
    and nodes[id].parent is some(parent)
    and parent < id
    and nodes[parent].children.get(nodes[parent].position_toward(id)) == id
    and is_child(
      nodes,
      parent,
      nodes[parent].source,
      nodes[parent].children,
      nodes[parent].position_toward(id),
    )

  at = nodes[around].position_toward(id)
  child_lies_inside(nodes, around, at)
  if nodes[around].children[at] != id { is_a_child(nodes, nodes[around].children[at], id) }
}

pub proof fn child_has_its_part(tree: Tree, id: Int, at: Int) {
  require 0 <= id < tree.nodes.size

  spec inner = children_of(tree.nodes[id].source)

  claim if tree.nodes[id].children.get(at) is some(child) {
    at < inner.size and child == id + 1 + size_before(inner, at) and tree.has_part(child, inner[at])
  }
}

pub proof fn node_has_its_shape(tree: Tree, id: Int) {
  require 0 <= id < tree.nodes.size

  spec node = tree.nodes[id]

  claim id < node.end <= tree.nodes.size and node.end == id + size_of(node.source)
  claim is_kind_of(node.kind, node.source) and node.children.size == children_of(node.source).size
}

pub proof fn path_leads_to_a_node(tree: Tree, from: Int, path: [Int]) {
  require 0 <= from < tree.nodes.size
  decreases path.size

  spec id = from + parts.number_at(tree.nodes[from].source, path)

  claim if parts.found_at(tree.nodes[from].source, path) is some(part) {
    tree.has_part(id, part) and is_kind_of(tree.nodes[id].kind, part)
  }

  if path.first() is some(at) and tree.nodes[from].children.get(at) is some(child) {
    path_leads_to_a_node(tree, child, path[1..])
  }
}

// Says where a child is, and how it's linked to its parent.
pub proof fn child_has_its_place(tree: Tree, id: Int, at: Int) {
  require 0 <= id < tree.nodes.size, 0 <= at < tree.nodes[id].children.size

  spec node = tree.nodes[id]
  spec child = node.children[at]

  claim id < child < tree.nodes.size and child < tree.nodes[child].end <= node.end
  claim tree.nodes[child].end == (node.children.get(at + 1) else node.end)
  claim tree.nodes[child].parent is some(parent) and parent == id
  claim tree.nodes[child].lane == if node.kind is :parallel { child } else { node.lane }
  claim if tree.nodes[child].twin is some(twin) {
    node.kind is :parallel
      and node.children[..at].has(twin)
      and tree.has_part(twin, tree.nodes[child].source)
  }

  child_lies_inside(tree.nodes, id, at)
}

// Whether a node is another, or holds it.
pub spec fn Tree.holds(self, id: Int, inner: Int) -> Bool {
  0 <= id < @nodes.size and id <= inner < @nodes[id].end
}

// What's in one child is in its parent, and in no other child.
pub proof fn child_holds_its_own(tree: Tree, id: Int, at: Int, inner: NodeId) {
  require 0 <= id < tree.nodes.size, 0 <= at < tree.nodes[id].children.size
  require tree.holds(tree.nodes[id].children[at], inner)

  claim tree.holds(id, inner) and inner != id and tree.nodes[id].position_toward(inner) == at

  child_has_its_place(tree, id, at)
}

pub proof fn siblings_are_apart(tree: Tree, id: Int, one: Int, other: Int) {
  require 0 <= id < tree.nodes.size

  spec children = tree.nodes[id].children

  require 0 <= one < children.size, 0 <= other < children.size

  claim tree.holds(children[one], children[one]) and tree.holds(children[other], children[other])
  claim if one < other { tree.nodes[children[one]].end <= children[other] }
  claim if other < one { tree.nodes[children[other]].end <= children[one] }

  if one != other {
    children_are_in_order(tree.nodes, id, min(one, other), max(one, other))
  }
}

pub proof fn step_has_its_name(tree: Tree, id: NodeId) {
  require id < tree.nodes.size

  claim if tree.nodes[id].kind is :step(name) {
    tree.nodes[id].source is :step(text)
      and tree.names.position(text) == name
      and tree.name(name).steps.has(id)
  }
}

pub spec fn Tree.skip_cost(self, id: NodeId) -> Int { @skip_costs.get(id) else 0 }

pub spec fn Tree.lead_cost(self, id: NodeId) -> Int { @lead_costs.get(id) else 0 }

pub proof fn root_holds_all(tree: Tree) {
  claim tree.nodes.first() is some(node)
    and node.end == tree.nodes.size
    and node.parent is none
    and node.lane == root
  claim tree.lead_cost(root) == 0 and are_cheapest(tree.nodes, tree.prices(), tree.skip_costs)
}

pub proof fn child_has_its_lead(tree: Tree, id: NodeId, at: Int) {
  require id < tree.nodes.size, 0 <= at < tree.nodes[id].children.size
  decreases at

  spec node = tree.nodes[id]

  claim tree.lead_cost(node.children[at])
    == tree.lead_cost(id)
      + if node.kind is :sequence | :repeat {
        total_of(node.children[..at], tree.skip_costs)
      } else {
        0
      }

  child_has_its_place(tree, id, at)
  child_holds_its_own(tree, id, at, node.children[at])
  if at > 0 { child_has_its_lead(tree, id, at - 1) }
}

pub proof fn node_has_a_parent(tree: Tree, id: NodeId) {
  require root < id < tree.nodes.size

  claim tree.nodes[id].parent is some(parent)
    and parent < id
    and tree.nodes[parent].children.get(tree.nodes[parent].position_toward(id)) == id

  is_a_child(tree.nodes, root, id)
}

// Two nodes for the same part only differ in where they are.
pub proof fn equal_parts_are_alike(tree: Tree, one: NodeId, other: NodeId) {
  require one < tree.nodes.size and tree.has_part(other, tree.nodes[one].source)

  spec node = tree.nodes[one]
  spec twin = tree.nodes[other]

  claim node.kind == twin.kind and node.end - one == twin.end - other
  claim node.children.size == twin.children.size and every at, child in node.children {
    child - one == twin.children[at] - other
      and child < tree.nodes.size
      and tree.has_part(twin.children[at], tree.nodes[child].source)
  }

  node_has_its_shape(tree, one)
}
