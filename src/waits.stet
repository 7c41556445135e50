// The waits for feedback on the paths to one other leaf, and the silences that follow them.
//
// Nothing has to happen at the moment that a wait runs out. Its end is stored when it starts, and
// whoever reads it later can tell that the time has passed.

import ./congestion { FadeStep, level_until, steps_until }
import ./paths { PathCount, PathSet }
import ./units { Congestion, Interval, Nanos, PathId, max_congestion, max_paths }

// No Nanos is this late.
pub const not_waiting = Int.max_value()

// What has gone unanswered on a path since its latest feedback.
pub data Wait {
  ends_at: Int = not_waiting,  // The end of the latest wait, be that past or to come.
  silent_until: Int = 0,       // The end of the silence that the wait before it began.
}

// The times that a table is given must never go back.
pub type WaitTable {
  pub readonly wait_ns: Interval,
  pub readonly fade_step: FadeStep,
  waits: List<Wait>,

  // No path can be silent before this, so most packets needn't look at each one.
  calm_until: Int = not_waiting,
} where waits.size <= max_paths

pub fn WaitTable.new(paths: PathCount, wait_ns: Interval, fade_step: FadeStep) -> WaitTable {
  WaitTable { wait_ns, fade_step, waits: List.filled(paths, Wait {}) }
}

// Starts a wait, unless one is running.
pub fn WaitTable.start(edit self, path: PathId, now: Nanos) {
  claim if (old self).can_be_read_at(now) { @can_be_read_at(now) }
  claim every other: PathId {
    @wait(other)
      == if other == path {
        (old self).wait(path).after_sending(now, @wait_ns, @fade_step)
      } else {
        (old self).wait(other)
      }
  }

  if @is_waiting(path, now) { return }
  @waits[path] = Wait { ends_at: now + @wait_ns, silent_until: @silent_until(path, now) }
  @calm_until = min(@calm_until, now + @wait_ns)
}

// Feedback ends a path's wait, and its silence.
pub fn WaitTable.answer(edit self, path: PathId) { @waits[path] = Wait {} }

// The figure of the latest wait to have run out, after fading.
pub fn WaitTable.get(self, path: PathId, now: Nanos) -> Congestion {
  claim result == @level(path, now)

  steps_until(@silent_until(path, now), now, @fade_step)
}

pub fn WaitTable.is_silent(self, path: PathId, now: Nanos) -> Bool {
  now < @silent_until(path, now)
}

// If this is false, no path is silent.
pub fn WaitTable.may_have_silence(self, now: Nanos) -> Bool { now >= @calm_until }

pub fn WaitTable.silent(self, now: Nanos) -> PathSet {
  claim every path: PathId { result.has(path) == @is_silent_at(path, now) }

  PathSet.of(@waits.size, path => @is_silent(path, now))
}

pub fn WaitTable.needs_probe(self, path: PathId, now: Nanos) -> Bool {
  @is_silent(path, now) and not @is_waiting(path, now)
}

// Returns those of the live paths that need a probe.
pub fn WaitTable.paths_to_probe(edit self, live: PathSet, now: Nanos) -> PathSet {
  proved require @can_be_read_at(now)
  claim @can_be_read_at(now)
  claim every path: PathId {
    result.has(path)
      == (live.has(path)
        and now < @wait(path).silence_end(now, @fade_step)
        and not @wait(path).is_running(now))
  }

  if now >= @calm_until { @calm_until = @next_silence(now) }
  if now < @calm_until { return PathSet {} }
  PathSet.of(@waits.size, path => live.has(path) and @needs_probe(path, now))
}

fn WaitTable.is_waiting(self, path: PathId, now: Nanos) -> Bool {
  now < @waits[path].ends_at < not_waiting
}

// When the figure of the latest wait to have run out reaches zero.
pub fn WaitTable.silent_until(self, path: PathId, now: Nanos) -> Int {
  wait = @waits[path]
  if wait.ends_at <= now { wait.ends_at + max_congestion * @fade_step } else { wait.silent_until }
}

// The first time, from now on, at which a path is silent if no feedback comes.
fn WaitTable.next_silence(self, now: Nanos) -> Int {
  claim result == now or every wait in @waits {
    wait.silence_end(now, @fade_step) <= now and (wait.ends_at <= now or result <= wait.ends_at)
  }

  var first = not_waiting
  for path, wait in @waits {
    if @is_silent(path, now) { return now }
    if now < wait.ends_at { first = min(first, wait.ends_at) }
  }

  first
}

pub spec fn Wait.is_running(self, time: Int) -> Bool { time < @ends_at < not_waiting }

// When the silence that began at or before this time ends.
pub spec fn Wait.silence_end(self, time: Int, fade_step: Int) -> Int {
  if @ends_at <= time { @ends_at + 15 * fade_step } else { @silent_until }
}

pub spec fn Wait.after_sending(self, now: Nanos, wait_ns: Interval, fade_step: FadeStep) -> Wait {
  if @is_running(now) { return self }
  Wait { ends_at: now + wait_ns, silent_until: @silence_end(now, fade_step) }
}

pub spec fn WaitTable.wait(self, path: Int) -> Wait { @waits.get(path) else Wait {} }

pub spec fn WaitTable.is_silent_at(self, path: Int, now: Int) -> Bool {
  now < @wait(path).silence_end(now, @fade_step)
}

// A path's figure, as `get` returns it.
pub spec fn WaitTable.level(self, path: Int, now: Int) -> Int {
  claim (result > 0) == (now < @wait(path).silence_end(now, @fade_step))

  level_until(@wait(path).silence_end(now, @fade_step), now, @fade_step)
}

pub spec fn WaitTable.is_made_for(self, paths: Int, wait_ns: Int?, fade_step: Int) -> Bool {
  @waits.size == paths and wait_ns == @wait_ns and @fade_step == fade_step
}

// Whether no wait began after this time, and any calm is real, as holds from the latest edit on.
pub spec fn WaitTable.can_be_read_at(self, now: Int) -> Bool {
  every wait in @waits {
    (wait.ends_at == not_waiting or 0 <= wait.ends_at <= now + @wait_ns)
      and 0 <= wait.silent_until <= now + max_congestion * @fade_step
      and (@calm_until <= now
        or (wait.silence_end(now, @fade_step) <= now
          and (wait.ends_at <= now or @calm_until <= wait.ends_at)))
  }
}
