// The time limit that the scripts share. This file has no main, so it isn't run as one.

// Each timed run takes seconds. It would take many minutes, or hours, if each call went through all
// the findings, a list or the revisions.
pub fn keep_up(name: Str, started: MonotonicTime) {
  if Clock.monotonic() - started > 60s { panic("{name} took over a minute") }
}
