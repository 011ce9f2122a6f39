// Gives each part of a procedure a node, and each step name a number.
part of tree

type Numbering { nodes: List<Node> = [], texts: Map<Text, ()> = Map() }

fn Numbering.of(part: Part) -> Numbering {
  claim is_numbered(result.nodes) and result.nodes[root].source == part and result.is_named()

  var numbering = Numbering {}
  _ = numbering.add(part, none, none)
  numbering
}

// Adds a part and all that's in it, and returns its node.
// allow(deep-input): it goes only as deep as the parts are nested.
fn Numbering.add(edit self, part: Part, parent: NodeId?, twin: NodeId?) -> NodeId {
  proved require if parent is some(above) { above < @nodes.size }
  proved require @is_named()
  claim @extends(old self)
  claim result == old @nodes.size and @nodes.size == result + size_of(part)
  claim @nodes[result].source == part and @nodes[result].twin == twin
  claim @nodes[result].parent == parent and @nodes[result].lane == lane_of(@nodes, result, parent)

  id = @nodes.size
  kind: Kind = match part {
    :step(name) => :step(@texts.position_or_insert(name, ()))
    :sequence(_) => :sequence
    :choice(_) => :choice
    :parallel(_) => :parallel
    :repeat(_, _) => :repeat
  }

  @nodes.push(Node {
    source: proof_only(part),
    kind,
    parent,
    lane: lane_of(@nodes, id, parent),
    twin,
  })

  children = @add_children(id, part)
  @nodes[id].children = children
  @nodes[id].end = @nodes.size
  id
}

fn Numbering.add_children(edit self, id: NodeId, part: Part) -> List<NodeId> {
  proved require @nodes.size == id + 1 and @is_named()
  claim @extends(old self) and @nodes.size == id + size_of(part)
  claim result.size == children_of(part).size
  claim every at in 0..result.size { is_child(@nodes, id, part, result, at) }

  match part {
    :step(_) => []
    :sequence(inner) | :choice(inner) | :parallel(inner) => {
      twins = if part is :parallel(_) {
        twins_among(inner)
      } else {
        List<Size?>.filled(inner.size, none)
      }

      var children = List<NodeId>()
      for done, child in inner {
        invariant @extends(old self) and @nodes.size == id + 1 + size_before(inner, done)

        children.push(@add(child, id, twins[done].map(at => children[at])))
      }

      children
    }
    :repeat(body, redo) => {
      first = @add(body, id, none)
      second = @add(redo, id, none)
      [first, second]
    }
  }
}

// Whether this is an earlier numbering, with some whole parts added.
spec fn Numbering.extends(self, earlier: Numbering) -> Bool {
  @is_named()
    and earlier.nodes.size <= @nodes.size
    and every id in 0..earlier.nodes.size { identical(@nodes[id], earlier.nodes[id]) }
    and every id in earlier.nodes.size..@nodes.size { is_linked(@nodes, id) }
}

// Whether each step has its name's number.
spec fn Numbering.is_named(self) -> Bool {
  every node in @nodes {
    if node.kind is :step(name) { node.source is :step(text) and @texts.position(text) == name }
  }
}

fn lane_of(nodes: [Node], id: NodeId, parent: NodeId?) -> NodeId {
  if parent is some(at) and nodes.get(at) is some(above) and above.kind is not :parallel {
    above.lane
  } else {
    id
  }
}

// Returns, for each branch, the position of the nearest earlier one that's exactly like it.
fn twins_among(branches: [Part]) -> List<Size?> {
  claim result.size == branches.size
  claim every at, twin in result {
    if twin is some(other) { other < at and branches[other] == branches[at] }
  }

  var latest = Map<Part, Size>(), twins = List<Size?>()
  for done, branch in branches {
    invariant every part, at in latest { at < done and branches[at] == part }
    invariant twins.size == done

    twins.push(latest.put(branch, done))
  }

  twins
}
