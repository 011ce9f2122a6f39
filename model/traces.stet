// What the caller knows about a case.

// An open trace's case is still under way, so more events may come.
pub type Status = finished | open

pub data Trace { events: List<Text>, status: Status = :finished }

// A Trace whose events are borrowed, so that a log isn't copied.
pub data Case { events: [Text], status: Status }
