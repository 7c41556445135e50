// A table of the latest congestion figure for each path to or from one other leaf.
//
// A figure loses one level in each fade step. The table stores only the time at which it reaches
// zero, so nothing has to sweep it, and the path that clears first is always among the lowest.

import ./paths { PathCount, PathSet }
import ./units { Congestion, Nanos, PathId }

// How many nanoseconds a figure takes to lose one level. Fifteen of these have to fit in a Nanos.
pub type FadeStep = Int where 1 <= it < 1 << 58

// The times that a table is given must never go back.
pub type CongestionTable { fade_step: FadeStep, clears_at: List<Int> }

pub fn CongestionTable.new(paths: PathCount, fade_step: FadeStep) -> CongestionTable {
  CongestionTable { fade_step, clears_at: List.filled(paths, 0) }
}

pub fn CongestionTable.record(edit self, path: PathId, congestion: Congestion, now: Nanos) {
  @clears_at[path] = now + congestion * @fade_step
}

pub fn CongestionTable.get(self, path: PathId, now: Nanos) -> Congestion {
  @steps_until(@clears_at[path], now)
}

// Returns those of the candidates whose congestion is the lowest among them.
pub fn CongestionTable.lowest(self, candidates: PathSet, now: Nanos) -> PathSet {
  require not candidates.is_empty()

  var earliest = Int.max_value()
  for path, clears_at in @clears_at {
    if candidates.has(path) { earliest = min(earliest, clears_at) }
  }

  // Paths that clear within the same step show the same figure.
  limit = now + @steps_until(earliest, now) * @fade_step
  var bits: u64 = 0
  for path, clears_at in @clears_at {
    bits |= if clears_at <= limit { u64(1) << path } else { 0 }
  }

  PathSet { bits: bits & candidates.bits }
}

fn CongestionTable.steps_until(self, time: Int, now: Nanos) -> Int {
  if time <= now { 0 } else { (time - now).ceil_div(@fade_step) }
}
