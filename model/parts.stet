// The language that procedures are described in.

// A procedure, or a piece of one. Several steps may have the same name.
pub type Part =
  | step(Text)
  | sequence(List<Part>)  // Each part in turn. With no parts, there's nothing to do.
  | choice(List<Part>)    // Exactly one of the parts.
  | parallel(List<Part>)  // All of the parts, with their steps interleaved in any way.
  | repeat(Part, Part)    // The first part, and then any number of times the second and the first.

// A step of the procedure. Steps can share a name, so each also has a number, which is its position
// among all of the procedure's parts as they're written, with the whole procedure as 0.
pub data Step { name: Text, number: Size }

// Prints a part on one line, as in "sequence(pack, choice(post, collect))".
pub Part is Shown {
  fn text(self) -> Text {
    match self {
      :step(name) => name
      :sequence([]) => "nothing"
      :sequence(parts) => "sequence({listed(parts)})"
      :choice(parts) => "choice({listed(parts)})"
      :parallel(parts) => "parallel({listed(parts)})"
      :repeat(body, redo) => "repeat({body}, {redo})"
    }
  }
}

fn listed(parts: [Part]) -> Text { parts.map(part => part.text()).join(", ") }

// Returns the part that a path leads to. The path has to lead to one.
// allow(deep-input): it goes only as deep as the parts are nested.
pub fn part_at(part: Part, path: [Int]) -> Part {
  claim if found_at(part, path) is some(found) { result == found }

  [position, ..] = path else return part
  match part {
    :step(_) => panic("a step has no parts")
    :sequence(parts) | :choice(parts) | :parallel(parts) => part_at(parts[position], path[1..])
    :repeat(body, redo) => if position == 0 {
      part_at(body, path[1..])
    } else {
      part_at(redo, path[1..])
    }
  }
}

pub spec fn children_of(part: Part) -> [Part] {
  match part {
    :step(_) => []
    :sequence(parts) | :choice(parts) | :parallel(parts) => parts
    :repeat(body, redo) => [body, redo]
  }
}

// The number of parts in a part, counting itself.
pub spec fn size_of(part: Part) -> Int {
  claim result >= 1

  match part {
    :step(_) => 1
    :sequence(parts) | :choice(parts) | :parallel(parts) => 1 + parts.sum(inner => size_of(inner))
    :repeat(body, redo) => 1 + size_of(body) + size_of(redo)
  }
}

pub spec fn total_size(parts: [Part]) -> Int { parts.sum(part => size_of(part)) }

// The number of parts in the first `count` of these.
pub spec fn size_before(parts: [Part], count: Int) -> Int {
  claim result >= 0
  claim if 0 <= count <= parts.size { result == total_size(parts[..count]) }

  if 0 < count <= parts.size {
    size_before(parts, count - 1) + size_of(parts[count - 1])
  } else {
    0
  }
}

// The part that a path leads to, if it leads to one.
pub spec fn found_at(part: Part, path: [Int]) -> Part? {
  decreases path.size

  position = path.first() else return part
  found_at(try children_of(part).get(position), path[1..])
}

pub spec fn is_empty_choice_at(part: Part, path: [Int]) -> Bool {
  found_at(part, path) is some(:choice(options)) and options.is_empty()
}

// The number of the part that a path leads to, if the one that it starts from is 0.
pub spec fn number_at(part: Part, path: [Int]) -> Int {
  decreases path.size

  position = path.first() else return 0
  child = children_of(part).get(position) else return 0
  1 + size_before(children_of(part), position) + number_at(child, path[1..])
}
