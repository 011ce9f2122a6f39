import howfar { Alignment, Move, Part }

// Returns the events that are written with spaces between them.
pub fn events(line: Str) -> List<Text> { line.words().map(word => "{word}") }

// Returns the sequence of steps that are written with spaces between them.
pub fn chain(line: Str) -> Part { howfar.steps(events(line)) }

// Writes a skipped step as "-a", and an extra one as "+a".
pub fn brief(alignment: Alignment) -> Text { alignment.moves.map(brief_move).join(" ") }

fn brief_move(move: Move) -> Text {
  match move {
    :matched(step) => step.name
    :skipped(step) => "-{step.name}"
    :extra(name) => "+{name}"
  }
}
