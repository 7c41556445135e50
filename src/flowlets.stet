// A fixed table of the flowlets that are under way to one other leaf.
//
// A flow hashes to a bucket, which has seven slots that each name a flow, and one shared slot that
// stands for all the flows it doesn't name. A slot is never reused before its flowlet has ended,
// since a forgotten flow could be moved in the middle of a burst.

import ./paths { PathSet }
import ./units { FlowId, Interval, Nanos, PathId, max_paths }

// With seven, a bucket is 128 bytes.
const named_slots = 7
const shared_slot = named_slots

type Slot = Int where 0 <= it <= shared_slot

pub type BucketCount = Size where it >= 1

// Why a packet takes its path.
pub type Reason =
  | new_flowlet  // The flow is new or has paused, and takes a least congested path.
  | continued    // The flow is in a burst, and keeps its path.
  | failed_over  // The flowlet's path has failed, and it moves to a least congested one.
  | shared       // The flow's bucket has overflowed, and it keeps to the path of the overflow.

pub data Route { path: PathId, reason: Reason }

// A slot's flowlet ends one pause after its latest packet.
type Bucket {
  flows: [FlowId; named_slots] = [0; named_slots],
  paths: [u8; named_slots + 1] = [0; named_slots + 1],
  ends: [Int; named_slots + 1] = [0; named_slots + 1],
}
  claim every path in @paths { path < max_paths }

// The times that a table is given must never go back.
pub type FlowletTable { pub readonly pause: Interval, buckets: List<Bucket> }
  where buckets.size >= 1

pub fn FlowletTable.new(buckets: BucketCount, pause: Interval) -> FlowletTable {
  FlowletTable { pause, buckets: List.filled(buckets, Bucket {}) }
}

// Records a packet, and returns its route. It calls choose only if the flow is free to move.
pub fn FlowletTable.route(
  edit self,
  flow: FlowId,
  now: Nanos,
  live: PathSet,
  choose: fn() -> PathId,
) -> Route {
  // The flow keeps a live path that it's held to, and is then held for another pause.
  claim every path: PathId {
    if (old self).holds(flow, path, now) and live.has(path) { result.path == path }
  }

  claim @holds(flow, result.path, now + @pause - 1)

  // No flow is let go early, or moved off a live path.
  claim every other: FlowId, path: PathId, time: Int {
    if (old self).holds(other, path, time) and live.has(path) and now <= time < now + @pause {
      @holds(other, path, time)
    }
  }

  edit bucket = @buckets[bucket_index(flow, @buckets.size)]
  slot = bucket.slot_of(flow)
  held = bucket.paths[slot]
  route = if bucket.ends[slot] <= now {
    Route { path: choose(), reason: :new_flowlet }
  } else if not live.has(held) {
    Route { path: choose(), reason: :failed_over }
  } else {
    Route { path: held, reason: if slot == shared_slot { :shared } else { :continued } }
  }

  bucket.hold(flow, slot, route.path, now, until: now + @pause)
  route
}

// Fibonacci hashing, which spreads out flows that are numbered in a row.
fn bucket_index(flow: FlowId, buckets: BucketCount) -> Size {
  Int((flow *% 0x9e37_79b9_7f4a_7c15).mul_high(u64(buckets)))
}

// A new bucket names flow 0 in every slot. That's harmless, since those flowlets have ended, and
// only the first match is ever used.
fn Bucket.slot_of(self, flow: FlowId) -> Slot {
  claim result == shared_slot or @flows[result] == flow
  claim every slot in 0..result { @flows[slot] != flow }

  first_named_slot(slot => @flows[slot] == flow)
}

// Holds a flow to a path. A flow leaves the shared slot as soon as another is free, taking its path
// along, so that the shared flowlet ends when the crowd has gone.
fn Bucket.hold(edit self, flow: FlowId, slot: Slot, path: PathId, now: Nanos, until: Int) {
  proved require slot == @slot_of(flow)
  claim @holds(flow, path, until - 1)
  claim every other: FlowId, held: PathId, time: Int {
    if (old self).holds(other, held, time) and now <= time < until {
      @holds(other, held, time) or (held != path and (old self).holds(flow, held, now))
    }
  }

  var kept_in = slot
  if slot == shared_slot {
    kept_in = first_named_slot(named => @ends[named] <= now)
    if kept_in != shared_slot { @flows[kept_in] = flow }
  }

  @paths[kept_in] = u8(path)
  @ends[kept_in] = until
}

// Returns the first named slot that matches, or else the shared one. It tests them all, which is
// faster than stopping at a place that the processor can't predict.
fn first_named_slot(matches: fn(Int) -> Bool) -> Slot {
  var found: Slot = shared_slot
  for slot in reverse 0..named_slots {
    found = if matches(slot) { slot } else { found }
  }

  found
}

// Whether a packet of this flow at this time would be part of a flowlet on this path.
pub spec fn FlowletTable.holds(self, flow: FlowId, path: Int, time: Int) -> Bool {
  @buckets[bucket_index(flow, @buckets.size)].holds(flow, path, time)
}

spec fn Bucket.holds(self, flow: FlowId, path: Int, time: Int) -> Bool {
  @paths[@slot_of(flow)] == path and time < @ends[@slot_of(flow)]
}
