// A line of the paths, to any leaf, that each have something to be sent.
//
// Every path has a place of its own, which is linked to those ahead of it and behind it. So a path
// can join, leave from anywhere or be found at the front in a few steps, with no allocation.

import ./paths { PathSet }
import ./units { LeafId, PathId, max_paths }

// One of the paths to one other leaf.
pub data Lane { leaf: u16, path: u8 where it < max_paths }

pub fn Lane.new(leaf: LeafId, path: PathId) -> Lane { Lane { leaf: u16(leaf), path: u8(path) } }

// Turns count up, so they show that the links run in the order of joining.
spec data Turn { number: Int }
spec data Turns { given: SpecMap<Lane, Turn>, next: Turn }

type Place { is_taken: Bool = false, due: Int = 0, ahead: Lane? = none, behind: Lane? = none }

pub type LaneQueue {
  places: List<List<Place>>,  // Indexed by leaf, and then by path.
  front: Lane? = none,
  back: Lane? = none,
  turns: ProofOnly<Turns> = proof_only(Turns { given: SpecMap(), next: Turn { number: 0 } }),
}
  claim every lane: Lane {
    if @has(lane) {
      @turn(lane) < @turns.next.number
        and @are_neighbors(@place(lane).ahead, lane)
        and @are_neighbors(lane, @place(lane).behind)
    }
  }
  claim @are_neighbors(none, @front) and @are_neighbors(@back, none)
  claim every a: Lane, b: Lane {
    if @has(a) and @has(b) and @turn(a) == @turn(b) { a == b }
  }
  claim every a: Lane, b: Lane {
    if @has(a) and @has(b) and @turn(a) < @turn(b) { @due(a) <= @due(b) }
  }

// Only proofs have the turns, so they can't be compared.
pub LaneQueue is Equal {
  fn equals(self, other: LaneQueue) -> Bool {
    @places == other.places and @front == other.front and @back == other.back
  }
}

pub fn LaneQueue.new(leaves: Size, paths: Size) -> LaneQueue {
  claim result.is_made_for(leaves, paths)
  claim every lane: Lane { not result.has(lane) }

  LaneQueue { places: List.filled(leaves, List.filled(paths, Place {})) }
}

// Puts a lane at the back. One that's in line already keeps its place and its time.
pub fn LaneQueue.join(edit self, lane: Lane, due: Int) {
  proved require @has_room_for(lane) and @is_all_due_by(due)
  claim @has(lane)
  claim if (old self).has(lane) {
    identical(self, old self)
  } else {
    @due(lane) == due and every other: Lane {
      if (old self).has(other) { @turn(other) < @turn(lane) }
    }
  }

  claim @keeps_all_but(lane, old self)

  edit place = @places[lane.leaf][lane.path]
  if place.is_taken { return }
  place = Place { is_taken: true, due, ahead: @back }
  if @back is some(back) { @places[back.leaf][back.path].behind = lane } else { @front = lane }
  @back = lane
  @turns = proof_only(
    Turns {
      given: @turns.given.with_entry(lane, @turns.next),
      next: Turn { number: @turns.next.number + 1 },
    }
  )
}

// Puts these paths to one leaf in line, the lowest first.
pub fn LaneQueue.join_all(edit self, leaf: LeafId, paths: PathSet, due: Int) {
  proved require @is_all_due_by(due)
  proved require every path: PathId {
    if paths.has(path) { @has_room_for(Lane.new(leaf, path)) }
  }

  claim @is_all_due_by(due) and @is_as_large_as(old self)
  claim every lane: Lane {
    @has(lane) == ((old self).has(lane) or (lane.leaf == leaf and paths.has(lane.path)))
  }

  var left = paths
  while left.least() is some(path) {
    decreases left.bits
    invariant every other: PathId {
      if left.has(other) { paths.has(other) }
    }

    invariant every lane: Lane {
      @has(lane)
        == ((old self).has(lane)
          or (lane.leaf == leaf and paths.has(lane.path) and not left.has(lane.path)))
    }

    left.remove(path)
    @join(Lane.new(leaf, path), due)
  }
}

// Takes a lane out of line, if it's there.
pub fn LaneQueue.leave(edit self, lane: Lane) {
  proved require @has_room_for(lane)
  claim not @has(lane) and @keeps_all_but(lane, old self)

  Place { is_taken, ahead, behind, .. } = @places[lane.leaf][lane.path]
  if not is_taken { return }
  @places[lane.leaf][lane.path].is_taken = false
  if ahead is some(other) {
    @places[other.leaf][other.path].behind = behind
  } else {
    @front = behind
  }

  if behind is some(other) { @places[other.leaf][other.path].ahead = ahead } else { @back = ahead }

  prove @keeps_all_but(lane, old self)
  prove @are_neighbors(ahead, behind)
  prove every a: Lane?, b: Lane? {
    if (old self).are_neighbors(a, b) and a != lane and b != lane { @are_neighbors(a, b) }
  }
}

// Takes out the lane at the front, if it's due.
pub fn LaneQueue.take_due(edit self, now: Int) -> Lane? {
  claim if result is some(lane) {
    (old self).has(lane)
      and (old self).due(lane) <= now
      and not @has(lane)
      and @keeps_all_but(lane, old self)
  } else {
    identical(self, old self) and every lane: Lane {
      if @has(lane) { @due(lane) > now }
    }
  }

  claim every other: Lane {
    if result is some(lane) and @has(other) { @turn(lane) < @turn(other) }
  }

  if (try @front_due()) > now { return none }
  lane = try @front
  @leave(lane)
  lane
}

// When the lane at the front is due.
pub fn LaneQueue.front_due(self) -> Int? {
  lane = try @front
  @places[lane.leaf][lane.path].due
}

pub spec fn LaneQueue.is_made_for(self, leaves: Int, paths: Int) -> Bool {
  @places.size == leaves and every row in @places { row.size == paths }
}

pub spec fn LaneQueue.has_room_for(self, lane: Lane) -> Bool {
  lane.leaf < @places.size and lane.path < @places[lane.leaf].size
}

spec fn LaneQueue.place(self, lane: Lane) -> Place {
  if @has_room_for(lane) { @places[lane.leaf][lane.path] } else { Place {} }
}

pub spec fn LaneQueue.has(self, lane: Lane) -> Bool { @place(lane).is_taken }

pub spec fn LaneQueue.due(self, lane: Lane) -> Int { @place(lane).due }

pub spec fn LaneQueue.is_all_due_by(self, time: Int) -> Bool {
  every lane: Lane {
    if @has(lane) { @due(lane) <= time }
  }
}

// Of two lanes in line, the one that joined first has the lower turn.
pub spec fn LaneQueue.turn(self, lane: Lane) -> Int { @turns.given.get(lane)?.number else 0 }

pub spec fn LaneQueue.is_as_large_as(self, other: LaneQueue) -> Bool {
  @places.size == other.places.size
    and every leaf, row in @places { row.size == other.places[leaf].size }
}

pub spec fn LaneQueue.keeps_all_but(self, lane: Lane, before: LaneQueue) -> Bool {
  @is_as_large_as(before) and every other: Lane {
    other == lane
      or (@has(other) == before.has(other)
        and @due(other) == before.due(other)
        and @turn(other) == before.turn(other))
  }
}

// Whether these are linked both ways, with no lane between them. An end of the line is none.
spec fn LaneQueue.are_neighbors(self, ahead: Lane?, behind: Lane?) -> Bool {
  (if ahead is some(a) { @has(a) and @place(a).behind == behind } else { @front == behind })
    and (if behind is some(b) { @has(b) and @place(b).ahead == ahead } else { @back == ahead })
    and (if ahead is some(a) and behind is some(b) { @turn(a) < @turn(b) } else { true })
    and every lane: Lane {
      not @has(lane)
        or (ahead is some(a) and @turn(lane) <= @turn(a))
        or (behind is some(b) and @turn(b) <= @turn(lane))
    }
}
