// Times a call under a limit, for the scripts in test/.
import tasks

// Returns the call's result, and how long it took by the clock. The limit is on processor time, so
// that a busy machine doesn't break it. It panics if the call is stopped, or fails.
pub fn timed_within<R: Copy + Owned, E: Copy>(
  limit: Duration,
  title: Str,
  call: concurrent fn() -> R fails E,
) -> (R, Duration) {
  start = Clock.monotonic()
  returned = tasks.isolated(limits: tasks.Limits { cpu: :total(limit) }, call) catch _ {
    panic("{title} took over {limit}, failed or panicked")
  }

  (returned, Clock.monotonic() - start)
}
