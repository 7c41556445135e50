// The waits for feedback on the paths to one other leaf, and the silences that follow them.
//
// Nothing has to happen at the moment that a wait runs out. Its end is stored when it starts, and
// whoever reads it later can tell that the time has passed.

import ./congestion { CongestionTable, FadeStep, steps_until }
import ./paths { PathCount, PathSet }
import ./units { Congestion, Interval, Nanos, PathId, max_congestion, max_paths }

// No Nanos is this late.
pub const not_waiting = Int.max_value()

// What has gone unanswered on a path since its latest feedback.
pub data Wait {
  ends_at: Int = not_waiting,  // The end of the latest wait, be that past or to come.
  silent_until: Int = 0,       // The end of the silence that the wait before it began.
}

// The times that a table is given must never go back.
pub type WaitTable {
  pub readonly wait_ns: Interval,
  pub readonly fade_step: FadeStep,
  waits: List<Wait>,

  // No path can be silent before this, so most packets needn't look at each one.
  calm_until: Int = not_waiting,
} where waits.size <= max_paths

pub fn WaitTable.new(paths: PathCount, wait_ns: Interval, fade_step: FadeStep) -> WaitTable {
  WaitTable { wait_ns, fade_step, waits: List.filled(paths, Wait {}) }
}

// Starts a wait, unless one is running.
pub fn WaitTable.start(edit self, path: PathId, now: Nanos) {
  claim if (old self).can_be_read_at(now) { @can_be_read_at(now) }
  claim every other: PathId {
    @wait(other)
      == if other == path {
        (old self).wait(path).after_sending(now, @wait_ns, @fade_step)
      } else {
        (old self).wait(other)
      }
  }

  if @is_waiting(path, now) { return }
  @waits[path] = Wait { ends_at: now + @wait_ns, silent_until: @silent_until(path, now) }
  @calm_until = min(@calm_until, now + @wait_ns)
}

// Feedback ends a path's wait, and its silence.
pub fn WaitTable.answer(edit self, path: PathId) { @waits[path] = Wait {} }

// The figure of the latest wait to have run out, after fading.
pub fn WaitTable.get(self, path: PathId, now: Nanos) -> Congestion {
  claim result == @level(path, now)

  steps_until(@silent_until(path, now), now, @fade_step)
}

pub fn WaitTable.is_silent(self, path: PathId, now: Nanos) -> Bool {
  now < @silent_until(path, now)
}

pub fn WaitTable.without_silent(self, paths: PathSet, now: Nanos) -> PathSet {
  claim every path: PathId {
    if @can_be_read_at(now) {
      result.has(path) == (paths.has(path) and not @is_silent_at(path, now))
    }
  }

  if now < @calm_until { return paths }
  paths.without(PathSet.of(@waits.size, path => @is_silent(path, now)))
}

pub fn WaitTable.needs_probe(self, path: PathId, now: Nanos) -> Bool {
  @is_silent(path, now) and not @is_waiting(path, now)
}

// Returns those of the live paths that need a probe.
pub fn WaitTable.paths_to_probe(edit self, live: PathSet, now: Nanos) -> PathSet {
  proved require @can_be_read_at(now)
  claim @can_be_read_at(now)
  claim every path: PathId {
    result.has(path)
      == (live.has(path)
        and now < @wait(path).silence_end(now, @fade_step)
        and not @wait(path).is_running(now))
  }

  if now >= @calm_until { @calm_until = @next_silence(now) }
  if now < @calm_until { return PathSet {} }
  PathSet.of(@waits.size, path => live.has(path) and @needs_probe(path, now))
}

// Returns the candidates with the lowest congestion, counting their silences as well as their other
// two figures. A silent path loses a tie to one that isn't.
pub fn WaitTable.best(
  self,
  returned: CongestionTable,
  uplinks: CongestionTable,
  candidates: PathSet,
  now: Nanos,
) -> PathSet {
  require not candidates.is_empty()
  proved require @can_be_read_at(now) and @fits(returned, uplinks, candidates)
  proved require returned.can_be_read_at(now) and uplinks.can_be_read_at(now)
  claim not result.is_empty()
  claim every path: PathId {
    result.has(path) == @is_best(returned, uplinks, candidates, path, now)
  }

  if now < @calm_until { return returned.lowest(uplinks, candidates, now) }

  lowest = @lowest(returned, uplinks, candidates, now)
  heard = @without_silent(lowest, now)
  if heard.is_empty() { lowest } else { heard }
}

fn WaitTable.lowest(
  self,
  returned: CongestionTable,
  uplinks: CongestionTable,
  candidates: PathSet,
  now: Nanos,
) -> PathSet {
  require not candidates.is_empty()
  proved require @fits(returned, uplinks, candidates)
  claim not result.is_empty()
  claim every path: PathId {
    result.has(path)
      == (candidates.has(path) and every other: PathId {
        if candidates.has(other) {
          @worst_level(returned, uplinks, path, now) <= @worst_level(returned, uplinks, other, now)
        }
      })
  }

  prove every path in 0..@waits.size {
    @worst_level(returned, uplinks, path, now)
      == returned.level_until(@all_clear_at(returned, uplinks, path, now), now)
  }

  returned.lowest_by(candidates, now, path => @all_clear_at(returned, uplinks, path, now))
}

fn WaitTable.all_clear_at(
  self,
  returned: CongestionTable,
  uplinks: CongestionTable,
  path: PathId,
  now: Nanos,
) -> Int {
  max(returned.both_clear_at(uplinks, path), @silent_until(path, now))
}

fn WaitTable.is_waiting(self, path: PathId, now: Nanos) -> Bool {
  now < @waits[path].ends_at < not_waiting
}

// When the figure of the latest wait to have run out reaches zero.
fn WaitTable.silent_until(self, path: PathId, now: Nanos) -> Int {
  wait = @waits[path]
  if wait.ends_at <= now { wait.ends_at + max_congestion * @fade_step } else { wait.silent_until }
}

// The first time, from now on, at which a path is silent if no feedback comes.
fn WaitTable.next_silence(self, now: Nanos) -> Int {
  claim result == now or every wait in @waits {
    wait.silence_end(now, @fade_step) <= now and (wait.ends_at <= now or result <= wait.ends_at)
  }

  var first = not_waiting
  for path, wait in @waits {
    if @is_silent(path, now) { return now }
    if now < wait.ends_at { first = min(first, wait.ends_at) }
  }

  first
}

pub spec fn Wait.is_running(self, time: Int) -> Bool { time < @ends_at < not_waiting }

// When the silence that began at or before this time ends.
pub spec fn Wait.silence_end(self, time: Int, fade_step: Int) -> Int {
  if @ends_at <= time { @ends_at + 15 * fade_step } else { @silent_until }
}

pub spec fn Wait.after_sending(self, now: Nanos, wait_ns: Interval, fade_step: FadeStep) -> Wait {
  if @is_running(now) { return self }
  Wait { ends_at: now + wait_ns, silent_until: @silence_end(now, fade_step) }
}

pub spec fn WaitTable.wait(self, path: Int) -> Wait { @waits.get(path) else Wait {} }

pub spec fn WaitTable.is_silent_at(self, path: Int, now: Int) -> Bool {
  now < @wait(path).silence_end(now, @fade_step)
}

// A path's figure, as `get` returns it.
pub spec fn WaitTable.level(self, path: Int, now: Int) -> Int {
  claim (result > 0) == (now < @wait(path).silence_end(now, @fade_step))

  max((@wait(path).silence_end(now, @fade_step) - now).ceil_div(@fade_step), 0)
}

// Of a path's three figures, the one that clears last is the worst at any time.
spec fn WaitTable.worst_level(
  self,
  returned: CongestionTable,
  uplinks: CongestionTable,
  path: Int,
  now: Int,
) -> Int {
  claim if returned.is_made_for(@waits.size, @fade_step)
      and uplinks.is_made_for(@waits.size, @fade_step) {
    result == max(max(returned.level(path, now), uplinks.level(path, now)), @level(path, now))
  }

  clears_at = max(
    max(returned.clear_time(path), uplinks.clear_time(path)),
    @wait(path).silence_end(now, @fade_step),
  )
  max((clears_at - now).ceil_div(@fade_step), 0)
}

// Lower is better. A silence counts for half a level.
pub spec fn WaitTable.rank(
  self,
  returned: CongestionTable,
  uplinks: CongestionTable,
  path: Int,
  now: Int,
) -> Int {
  2 * @worst_level(returned, uplinks, path, now) + Int(@level(path, now) > 0)
}

pub spec fn WaitTable.is_best(
  self,
  returned: CongestionTable,
  uplinks: CongestionTable,
  candidates: PathSet,
  path: PathId,
  now: Int,
) -> Bool {
  candidates.has(path) and every other: PathId {
    if candidates.has(other) {
      @rank(returned, uplinks, path, now) <= @rank(returned, uplinks, other, now)
    }
  }
}

pub spec fn WaitTable.is_made_for(self, paths: Int, wait_ns: Int?, fade_step: Int) -> Bool {
  @waits.size == paths and wait_ns == @wait_ns and @fade_step == fade_step
}

// Whether these are all about the same paths, and fade at the same rate.
pub spec fn WaitTable.fits(
  self,
  returned: CongestionTable,
  uplinks: CongestionTable,
  paths: PathSet,
) -> Bool {
  returned.is_made_for(@waits.size, @fade_step)
    and uplinks.is_made_for(@waits.size, @fade_step)
    and paths.is_below(@waits.size)
}

// Whether no wait began after this time, and any calm is real, as holds from the latest edit on.
pub spec fn WaitTable.can_be_read_at(self, now: Int) -> Bool {
  every wait in @waits {
    (wait.ends_at == not_waiting or 0 <= wait.ends_at <= now + @wait_ns)
      and 0 <= wait.silent_until <= now + max_congestion * @fade_step
      and (@calm_until <= now
        or (wait.silence_end(now, @fade_step) <= now
          and (wait.ends_at <= now or @calm_until <= wait.ends_at)))
  }
}
