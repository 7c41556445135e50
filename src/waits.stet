// The waits for feedback on the paths to one other leaf, and the silences that follow them.
//
// Nothing has to happen at the moment that a wait runs out. Its end is stored when it starts, and
// whoever reads it later can tell that the time has passed.

import ./congestion { CongestionTable }
import ./paths { PathCount, PathSet }
import ./units { Interval, Nanos, PathId, max_paths }

// No Nanos is this late.
const not_waiting = Int.max_value()

// What has gone unanswered on a path since its latest feedback.
type Wait {
  ends_at: Int = not_waiting,  // The end of the latest wait, be that past or to come.
  silent_until: Int = 0,       // The end of the silence that the wait before it began.
}

// The times that a table is given must never go back.
pub type WaitTable {
  wait_ns: Interval,
  // How long a silence lasts, which is the time that the worst figure takes to fade.
  fade_ns: Nanos,
  waits: List<Wait>,

  // No path can be silent before this, so most packets needn't look at each one.
  calm_until: Int = not_waiting,
} where waits.size <= max_paths

pub fn WaitTable.new(paths: PathCount, wait_ns: Interval, fade_ns: Nanos) -> WaitTable {
  WaitTable { wait_ns, fade_ns, waits: List.filled(paths, Wait {}) }
}

pub fn WaitTable.size(self) -> Size { @waits.size }

// Starts a wait, unless one is running.
pub fn WaitTable.start(edit self, path: PathId, now: Nanos) {
  if @is_waiting(path, now) { return }
  @waits[path] = Wait { ends_at: now + @wait_ns, silent_until: @silent_until(path, now) }
  @calm_until = min(@calm_until, now + @wait_ns)
}

// Feedback ends a path's wait, and its silence.
pub fn WaitTable.answer(edit self, path: PathId) { @waits[path] = Wait {} }

pub fn WaitTable.is_waiting(self, path: PathId, now: Nanos) -> Bool {
  now < @waits[path].ends_at < not_waiting
}

// When the figure of the latest wait to have run out reaches zero.
pub fn WaitTable.silent_until(self, path: PathId, now: Nanos) -> Int {
  wait = @waits[path]
  if wait.ends_at <= now { wait.ends_at + @fade_ns } else { wait.silent_until }
}

pub fn WaitTable.is_silent(self, path: PathId, now: Nanos) -> Bool {
  now < @silent_until(path, now)
}

pub fn WaitTable.needs_probe(self, path: PathId, now: Nanos) -> Bool {
  @is_silent(path, now) and not @is_waiting(path, now)
}

pub fn WaitTable.is_calm(self, now: Nanos) -> Bool { now < @calm_until }

// Finds out how long the calm will last, now that feedback may have ended some waits.
pub fn WaitTable.renew_calm(edit self, now: Nanos) {
  if @is_calm(now) { return }
  var until = not_waiting
  for path, wait in @waits {
    if @is_silent(path, now) { return }
    if now < wait.ends_at { until = min(until, wait.ends_at) }
  }

  @calm_until = until
}

fn WaitTable.silent_paths(self, now: Nanos) -> PathSet {
  var silent = PathSet {}
  for path in 0..@waits.size {
    if @is_silent(path, now) { silent.add(path) }
  }

  silent
}

// Returns the candidates with the lowest congestion, counting their silences as well as their other
// two figures. A silent path loses a tie to one that isn't.
pub fn WaitTable.best(
  self,
  returned: CongestionTable,
  uplinks: CongestionTable,
  candidates: PathSet,
  now: Nanos,
) -> PathSet {
  require not candidates.is_empty()

  if @is_calm(now) { return returned.lowest(uplinks, candidates, now) }

  lowest = returned.lowest_by(candidates, now, path => {
    max(returned.both_clear_at(uplinks, path), @silent_until(path, now))
  })

  heard = lowest.without(@silent_paths(now))
  if heard.is_empty() { lowest } else { heard }
}
