// A purchase, and some traces of one. Each trace is written with spaces between its events.
import howfar { Part }

pub const faultless = "request approve order pay close"
pub const late = "request order pay approve close"
pub const never_approved = "request order pay close"
pub const approved_twice = "request approve approve order pay close"

pub fn purchase() -> Part { :sequence(faultless.words().map(name => Part.step(name))) }
