// The language that procedures are described in.

// A procedure, or a piece of one. Several steps may have the same name.
pub type Part =
  | step(Text)
  | sequence(List<Part>)  // Each part in turn. With no parts, there's nothing to do.
  | choice(List<Part>)    // Exactly one of the parts.
  | parallel(List<Part>)  // All of the parts, with their steps interleaved in any way.
  | repeat(Part, Part)    // The first part, and then any number of times the second and the first.

// Prints a part on one line, as in "sequence(pack, choice(post, collect))".
pub Part is Shown {
  fn text(self) -> Text {
    match self {
      :step(name) => name
      :sequence([]) => "nothing"
      :sequence(parts) => "sequence({listed(parts)})"
      :choice(parts) => "choice({listed(parts)})"
      :parallel(parts) => "parallel({listed(parts)})"
      :repeat(body, redo) => "repeat({body}, {redo})"
    }
  }
}

fn listed(parts: [Part]) -> Text { parts.map(part => part.text()).join(", ") }

// Returns the part that a path leads to. The path has to lead to one.
// allow(deep-input): it goes only as deep as the parts are nested.
pub fn part_at(part: Part, path: [Int]) -> Part {
  [position, ..] = path else return part
  match part {
    :step(_) => panic("a step has no parts")
    :sequence(parts) | :choice(parts) | :parallel(parts) => part_at(parts[position], path[1..])
    :repeat(body, redo) => if position == 0 {
      part_at(body, path[1..])
    } else {
      part_at(redo, path[1..])
    }
  }
}
