import howfar { Alignment, Move, Part, Trace }
import ../model/tree { Tree }
import ../search/basics { Event }

// Returns the events that are written with spaces between them.
pub fn events(line: Str) -> List<Text> { line.words().map(word => "{word}") }

// The same, where "a*3" is "a a a", and "a:4..6" is "a4 a5 a6".
pub fn expanded(line: Str) -> List<Text> {
  events(line).flat_map(word => {
    if word.cut('*') is (name, some(times)) { return List<Text>.filled(number(times), name) }
    (name, some(range)) = word.cut(':') else return [word]
    (first, some(last)) = range.cut_text("..") else panic("a range has two ends")
    List.filled_by(number(last) - number(first) + 1, i => "{name}{number(first) + i}")
  })
}

fn number(digits: Str) -> Int { digits.to_int() else panic("it's a number") }

// Returns a trace as the searches take it. Each name has to be a step's.
pub fn events_in(tree: Tree, trace: [Text]) -> List<Event> {
  List.filled_by(trace.size, position => Event {
    position,
    name: tree.names.position(trace[position]) else panic("it's a step"),
  })
}

pub fn finished(line: Str) -> Trace { Trace { events: events(line) } }

pub fn open(line: Str) -> Trace { Trace { events: events(line), status: :open } }

// Returns the sequence of steps that are written with spaces between them.
pub fn chain(line: Str) -> Part { howfar.steps(events(line)) }

// Eight branches that go "open close0", "open close1" and so on.
pub fn opening_branches() -> List<Part> { List.filled_by(8, i => chain("open close{i}")) }

// A ninth branch may take any one of the closing events, so none of those shows for certain which
// branch was opened.
pub fn branches_with_a_decoy() -> Part {
  decoy = howfar.optional(:choice(List.filled_by(8, i => chain("close{i}"))))
  :parallel(opening_branches() + [decoy])
}

// A faultless beginning and a faultless run of those branches, which are hard to recognize. There
// are 70 ways to open four of eight, and the first pass keeps only 16. Unless the closing events
// guide it, it prefers the first branches, and these open the last. So with the decoy and no budget
// they're undecided.
pub const misleading_start = "open open open open close7 close6 close5 close4"
pub const misleading_run = "{misleading_start} open open open open close0 close1 close2 close3"

// Writes a skipped step as "-a", and an extra one as "+a".
pub fn brief(alignment: Alignment) -> Text { alignment.moves.map(brief_move).join(" ") }

fn brief_move(move: Move) -> Text {
  match move {
    :matched(step) => step.name
    :skipped(step) => "-{step.name}"
    :extra(name) => "+{name}"
  }
}

// README.md's procedure.
pub fn order_handling() -> Part {
  :sequence([
    :step("receive"),
    :parallel([chain("invoice payment"), :step("pack")]),
    howfar.optional(:step("gift_wrap")),
    :step("ship"),
  ])
}
