// Sets of paths, and taking their members in turn.

import masks

import ./units { PathId, max_paths }

pub type PathCount = Int where 1 <= it <= max_paths

pub data PathSet { bits: u64 = 0 }

// The paths from 0 up to, but not including, count.
pub fn PathSet.first(count: PathCount) -> PathSet {
  claim every path in 0..64 { result.has(path) == (path < count) }

  PathSet { bits: u64.max_value() >> (max_paths - count) }
}

// Those of the first `count` paths that pass a test.
pub inline fn PathSet.of(count: Size, passes: fn(PathId) -> Bool) -> PathSet {
  require count <= max_paths

  var set = PathSet {}
  for path in 0..count {
    invariant every other in 0..64 { set.has(other) == (other < path and passes(other)) }

    if passes(path) { set.add(path) }
  }

  set
}

pub fn PathSet.is_empty(self) -> Bool {
  claim result == every path in 0..64 { not @has(path) }

  @bits == 0
}

pub fn PathSet.has(self, path: PathId) -> Bool { ((@bits >> path) & 1) == 1 }

// The member with the lowest number.
pub fn PathSet.least(self) -> PathId? {
  claim if result is some(path) { @has(path) } else { @is_empty() }
  claim every other in 0..64 {
    if result is some(path) and @has(other) { path <= other }
  }

  if @is_empty() { none } else { masks.first_set_bit(@bits) }
}

pub fn PathSet.add(edit self, path: PathId) {
  claim every other in 0..64 { @has(other) == ((old self).has(other) or other == path) }

  @bits |= u64(1) << path
}

pub fn PathSet.remove(edit self, path: PathId) {
  claim every other in 0..64 { @has(other) == ((old self).has(other) and other != path) }

  @bits &= ~(u64(1) << path)
}

pub fn PathSet.without(self, others: PathSet) -> PathSet {
  claim every path in 0..64 { result.has(path) == (@has(path) and not others.has(path)) }

  PathSet { bits: @bits & ~others.bits }
}

pub spec fn PathSet.is_below(self, count: Int) -> Bool {
  every path: PathId { path < count or not @has(path) }
}

// A round robin. A path that stays among the candidates is picked before any other is picked twice.
pub data Rotation { next: PathId = 0 }

pub fn Rotation.pick(edit self, candidates: PathSet) -> PathId {
  require not candidates.is_empty()
  claim candidates.has(result)

  // Each candidate that's passed over moves up the line.
  claim every path: PathId, count: PathCount {
    if candidates.has(path) and path != result and result < count {
      @ahead_of(path, count) < (old self).ahead_of(path, count)
    }
  }

  ahead = candidates.bits & (u64.max_value() <<% @next)
  path = masks.first_set_bit(if ahead != 0 { ahead } else { candidates.bits })
  @next = (path + 1) % max_paths
  path
}

// How many of the first `count` paths have their turn before this one.
pub spec fn Rotation.ahead_of(self, path: Int, count: Int) -> Int {
  if path >= @next { path - @next } else { max(count - @next, 0) + path }
}
