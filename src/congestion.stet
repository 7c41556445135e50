// A table of the latest congestion figure for each path to or from one other leaf, or for each of a
// leaf's own uplinks.
//
// A figure loses one level in each fade step. The table stores only the time at which it reaches
// zero, so nothing has to sweep it, and the path that clears first is always among the lowest.

import ./paths { PathCount, PathSet }
import ./units { Congestion, Nanos, PathId, max_congestion, max_paths }

// How many nanoseconds a figure takes to lose one level. Fifteen of these have to fit in a Nanos.
pub type FadeStep = Int where 1 <= it < 1 << 58

// The times that a table is given must never go back.
pub type CongestionTable { pub readonly fade_step: FadeStep, clears_at: List<Int> }
  where clears_at.size <= max_paths

pub fn CongestionTable.new(paths: PathCount, fade_step: FadeStep) -> CongestionTable {
  CongestionTable { fade_step, clears_at: List.filled(paths, 0) }
}

pub fn CongestionTable.path_count(self) -> Size { @clears_at.size }

pub fn CongestionTable.record(edit self, path: PathId, congestion: Congestion, now: Nanos) {
  claim every later: Nanos {
    if later >= now {
      @level(path, later) == max(congestion - (later - now) / @fade_step, 0)
    }
  }

  @clears_at[path] = now + congestion * @fade_step
}

pub fn CongestionTable.get(self, path: PathId, now: Nanos) -> Congestion {
  claim result == @level(path, now)

  steps_until(@clears_at[path], now, @fade_step)
}

// Returns those of the candidates whose congestion is the lowest among them, given the time at
// which each path's reaches zero. This is inline for the speed of each new flowlet.
pub inline fn CongestionTable.lowest(
  self,
  candidates: PathSet,
  now: Nanos,
  clears_at: fn(PathId) -> Int,
) -> PathSet {
  require not candidates.is_empty()
  claim every path: PathId {
    result.has(path)
      == (path < @clears_at.size and candidates.has(path) and every other in 0..@clears_at.size {
        if candidates.has(other) {
          level_until(clears_at(path), now, @fade_step)
            <= level_until(clears_at(other), now, @fade_step)
        }
      })
  }

  claim if candidates.is_below(@clears_at.size) { not result.is_empty() }

  var earliest = Int.max_value()
  for path in 0..@clears_at.size {
    invariant every seen in 0..path { not candidates.has(seen) or earliest <= clears_at(seen) }

    invariant (earliest == Int.max_value() and every seen in 0..path { not candidates.has(seen) })
      or any seen in 0..path { candidates.has(seen) and earliest == clears_at(seen) }

    time = clears_at(path)
    if candidates.has(path) { earliest = min(earliest, time) }
  }

  // Paths that clear within the same step show the same figure.
  limit = now + steps_until(earliest, now, @fade_step) * @fade_step
  var bits: u64 = 0
  for path in 0..@clears_at.size {
    invariant every bit in 0..64 {
      has_bit(bits, bit) == (bit < path and clears_at(bit) <= limit)
    }

    bits |= if clears_at(path) <= limit { u64(1) << path } else { 0 }
  }

  PathSet { bits: bits & candidates.bits }
}

// When the worse of a path's figures here and in `uplinks` reaches zero.
pub fn CongestionTable.both_clear_at(self, uplinks: CongestionTable, path: Int) -> Int {
  max(@clears_at[path], uplinks.clears_at[path])
}

// The level of a figure that reaches zero at this time.
pub fn steps_until(time: Int, now: Nanos, fade_step: FadeStep) -> Int {
  claim if time <= now + max_congestion * fade_step { 0 <= result <= max_congestion }

  if time <= now { 0 } else { (time - now).ceil_div(fade_step) }
}

// What's left now of a figure that reaches zero at this time.
pub spec fn level_until(time: Int, now: Int, fade_step: FadeStep) -> Int {
  max((time - now).ceil_div(fade_step), 0)
}

// A path's figure, as `get` returns it.
pub spec fn CongestionTable.level(self, path: Int, now: Int) -> Int {
  level_until(@clears_at.get(path) else 0, now, @fade_step)
}

pub spec fn CongestionTable.is_made_for(self, paths: Int, fade_step: Int) -> Bool {
  @clears_at.size == paths and @fade_step == fade_step
}

// Whether every figure is in range at this time, as it is from the latest `record` on.
pub spec fn CongestionTable.can_be_read_at(self, now: Int) -> Bool {
  every time in @clears_at { time <= now + max_congestion * @fade_step }
}
