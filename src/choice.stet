// What a leaf knows of its paths to one other leaf, and how it chooses among them for a flowlet.

import ./congestion { CongestionTable, FadeStep, level_until }
import ./paths { PathCount, PathSet }
import ./units { Congestion, Interval, Nanos, PathId }
import ./waits { Wait, WaitTable }

pub data PathTable {
  live: PathSet,
  drained: PathSet = PathSet {},  // These can be live or dead.
  returned: CongestionTable,      // The figures that the other leaf has sent back.
  waits: WaitTable?,              // With no silence time, there are none.
}

pub fn PathTable.new(paths: PathCount, fade_step: FadeStep, silence_ns: Interval?) -> PathTable {
  PathTable {
    live: PathSet.first(paths),
    returned: CongestionTable.new(paths, fade_step),
    waits: silence_ns.map(wait_ns => WaitTable.new(paths, wait_ns, fade_step)),
  }
}

// Returns the paths that tie as the best for a flowlet that's starting or failing over.
pub inline fn PathTable.best(self, uplinks: CongestionTable, now: Nanos) -> PathSet {
  require uplinks.path_count() == @returned.path_count()  // This spares the loops a check each.
  proved require @fits(uplinks) and not @live.is_empty()
  proved require @can_be_read_at(now) and uplinks.can_be_read_at(now)
  claim not result.is_empty()
  claim every path: PathId {
    result.has(path) == @is_best(uplinks, @candidates(@silent(now)), path, now)
  }

  claim terminates

  proof last_to_clear_is_worst(self, uplinks, now)
  if @waits is some(waits) and waits.may_have_silence(now) {
    silent = waits.silent(now)

    // A path's congestion is the worst of its figures, which is the one that clears last.
    lowest = @returned.lowest(@candidates(silent), now, path => {
      max(@returned.both_clear_at(uplinks, path), waits.silent_until(path, now))
    })

    // A silent path loses a tie to one that isn't.
    heard = lowest.without(silent)
    return if heard.is_empty() { lowest } else { heard }
  }

  // With no path silent, the steps above come to this. That's nearly always so, and it's written
  // out for speed, since it reads no wait.
  @returned.lowest(@candidates(PathSet {}), now, path => @returned.both_clear_at(uplinks, path))
}

// The paths that a flowlet may start on. proofs/choice.stet checks this against the rule.
pub fn PathTable.candidates(self, silent: PathSet) -> PathSet {
  claim result.is_empty() == @live.is_empty()
  claim every path: PathId {
    if result.has(path) { @live.has(path) }
  }

  undrained = @live.without(@drained)
  if not undrained.without(silent).is_empty() { return undrained }

  // If every live path is drained, one is still better than none. They compete as if none were
  // drained, so a silent one isn't ruled out.
  if undrained.is_empty() { return @live }

  // The drains leave only silent paths, so drained ones that aren't silent are better.
  standbys = @live.without(silent)
  if standbys.is_empty() { undrained } else { standbys }
}

// The worst of a path's figures.
pub fn PathTable.congestion(
  self,
  uplinks: CongestionTable,
  path: PathId,
  now: Nanos,
) -> Congestion {
  heard = max(uplinks.get(path, now), @returned.get(path, now))
  waits = @waits else return heard

  // Feedback ends a silence, so a silence's figure is newer than any feedback, and can't be lower.
  max(heard, waits.get(path, now))
}

pub fn PathTable.is_silent(self, path: PathId, now: Nanos) -> Bool {
  @waits is some(waits) and waits.is_silent(path, now)
}

// Feedback replaces a path's returned figure, and ends its wait and its silence.
pub fn PathTable.record(edit self, path: PathId, congestion: Congestion, now: Nanos) {
  @returned.record(path, congestion, now)
  if edit @waits is some(waits) { waits.answer(path) }
}

pub spec fn PathTable.silent(self, now: Nanos) -> PathSet {
  if @waits is some(waits) { waits.silent(now) } else { PathSet {} }
}

pub spec fn PathTable.wait(self, path: Int) -> Wait {
  if @waits is some(waits) { waits.wait(path) } else { Wait {} }
}

// The figure of a path's latest wait to have run out, after fading.
pub spec fn PathTable.silence(self, path: Int, now: Int) -> Int {
  if @waits is some(waits) { waits.level(path, now) } else { 0 }
}

spec fn PathTable.worst_level(self, uplinks: CongestionTable, path: Int, now: Int) -> Int {
  max(max(uplinks.level(path, now), @returned.level(path, now)), @silence(path, now))
}

// Lower is better. A silence counts for half a level.
pub spec fn PathTable.rank(self, uplinks: CongestionTable, path: Int, now: Int) -> Int {
  2 * @worst_level(uplinks, path, now) + Int(@silence(path, now) > 0)
}

pub spec fn PathTable.is_best(
  self,
  uplinks: CongestionTable,
  candidates: PathSet,
  path: PathId,
  now: Int,
) -> Bool {
  candidates.has(path) and every other: PathId {
    if candidates.has(other) { @rank(uplinks, path, now) <= @rank(uplinks, other, now) }
  }
}

pub spec fn PathTable.is_made_for(self, paths: Int, fade_step: Int, silence_ns: Int?) -> Bool {
  @live.is_below(paths)
    and @returned.is_made_for(paths, fade_step)
    and if @waits is some(waits) {
      waits.is_made_for(paths, silence_ns, fade_step)
    } else {
      silence_ns is none
    }
}

// Whether all of these tables are about the same paths, and fade at the same rate.
pub spec fn PathTable.fits(self, uplinks: CongestionTable) -> Bool {
  @is_made_for(uplinks.path_count(), uplinks.fade_step, @waits?.wait_ns)
}

pub spec fn PathTable.can_be_read_at(self, now: Int) -> Bool {
  @returned.can_be_read_at(now)
    and if @waits is some(waits) { waits.can_be_read_at(now) } else { true }
}

// The time at which a path's last figure clears gives its worst level. In a calm, that's never a
// silence's.
proof fn last_to_clear_is_worst(table: PathTable, uplinks: CongestionTable, now: Nanos) {
  require table.fits(uplinks), table.can_be_read_at(now)
  claim every path: PathId {
    table.silent(now).has(path) == (table.silence(path, now) > 0)
  }

  claim every path in 0..uplinks.path_count() {
    heard_until = table.returned.both_clear_at(uplinks, path)
    if table.waits is some(waits) and waits.may_have_silence(now) {
      table.worst_level(uplinks, path, now)
        == level_until(max(heard_until, waits.silent_until(path, now)), now, uplinks.fade_step)
    } else {
      table.worst_level(uplinks, path, now) == level_until(heard_until, now, uplinks.fade_step)
    }
  }

  claim (table.waits is some(waits) and waits.may_have_silence(now)) or table.silent(now).is_empty()
}
