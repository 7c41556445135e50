// A fixed table of the flowlets that are under way to one other leaf.
//
// A flow hashes to a bucket, which has seven slots that each name a flow, and one shared slot that
// stands for all the flows it doesn't name. A slot is never reused before its flowlet has ended,
// since a forgotten flow could be moved in the middle of a burst.

import splitmix

import ./paths { PathSet }
import ./units { FlowId, Interval, Nanos, PathId, max_paths }

// With seven, a bucket is 128 bytes.
const named_slots = 7
const shared_slot = named_slots

type Slot = Int where 0 <= it <= shared_slot

pub type BucketCount = Size where it >= 1

// Why a packet takes its path. A flowlet that starts or fails over takes the least congested of its
// candidates. Those are the live paths that aren't drained. Drained ones stand in if no other is
// live, or if the others are all silent and they aren't. A drain moves no flowlet under way.
pub type Reason =
  | new_flowlet  // The flow is new or has paused, and takes a least congested candidate.
  | continued    // The flow is in a burst, and keeps its path.
  | failed_over  // The flowlet's path has failed, and it moves to a least congested candidate.
  | shared       // The flow's bucket has overflowed, and it keeps to the path of the overflow.

pub data Route { path: PathId, reason: Reason }

// A slot's flowlet ends one pause after its latest packet.
type Bucket {
  flows: [FlowId; named_slots] = [0; named_slots],
  paths: [u8; named_slots + 1] = [0; named_slots + 1],
  ends: [Int; named_slots + 1] = [0; named_slots + 1],
}
  claim every path in @paths { path < max_paths }

  // A slot that has been used is the first that names its flow.
  claim every slot in 0..named_slots, earlier in 0..slot {
    @ends[slot] == 0 or @flows[earlier] != @flows[slot]
  }

// The times that a table is given must never go back.
pub type FlowletTable { pub readonly pause: Interval, buckets: List<Bucket> }
  where buckets.size >= 1
  claim every index, bucket in @buckets {
    every slot, flow in bucket.flows {
      bucket.ends[slot] == 0 or bucket_index(flow, @buckets.size) == index
    }
  }

pub fn FlowletTable.new(buckets: BucketCount, pause: Interval) -> FlowletTable {
  FlowletTable { pause, buckets: List.filled(buckets, Bucket {}) }
}

// Records a packet, and returns its route. It calls choose only if the flow is free to move.
pub fn FlowletTable.route(
  edit self,
  flow: FlowId,
  now: Nanos,
  live: PathSet,
  choose: fn() -> PathId,
) -> Route {
  // The flow keeps a live path that it's held to, and is then held for another pause.
  claim every path: PathId {
    if (old self).holds(flow, path, now) and live.has(path) { result.path == path }
  }

  claim @holds(flow, result.path, now + @pause - 1)

  // No flow is let go early, or moved off a live path.
  claim every other: FlowId, path: PathId, time: Int {
    if (old self).holds(other, path, time) and live.has(path) and now <= time < now + @pause {
      @holds(other, path, time)
    }
  }

  // A flow is only given a slot by its own packet, and only for a pause.
  claim every other: FlowId, time: Nanos {
    if @has_slot(other, time) and not (old self).has_slot(other, time) {
      other == flow and time < now + @pause
    }
  }

  // A bucket only overflows when a packet finds it full, and only for a pause.
  claim every other: FlowId, time: Nanos {
    if @overflows(other, time) and not (old self).overflows(other, time) {
      share_bucket(other, flow, @buckets.size)
        and (old self).is_full_for(flow, now)
        and time < now + @pause
    }
  }

  // Seven slots in use name seven different flows.
  prove if every slot in 0..named_slots {
    @bucket_of(flow).flows[slot] != flow and now < @bucket_of(flow).ends[slot]
  } {
    @is_full_for(flow, now)
  }

  edit bucket = @buckets[bucket_index(flow, @buckets.size)]
  slot = bucket.slot_of(flow)
  held = bucket.paths[slot]
  route = if bucket.ends[slot] <= now {
    Route { path: choose(), reason: :new_flowlet }
  } else if not live.has(held) {
    Route { path: choose(), reason: :failed_over }
  } else {
    Route { path: held, reason: if slot == shared_slot { :shared } else { :continued } }
  }

  bucket.hold(flow, slot, route.path, now, until: now + @pause)
  route
}

// The id is scrambled in full. One multiplication would pile up ids with certain spacings.
fn bucket_index(flow: FlowId, buckets: BucketCount) -> Size {
  claim result < buckets

  Int(splitmix.mix(flow).mul_high(u64(buckets)))
}

// A new bucket names flow 0 in every slot. That's harmless, since those flowlets have ended, and
// only the first match is ever used.
fn Bucket.slot_of(self, flow: FlowId) -> Slot {
  claim result == shared_slot or @flows[result] == flow
  claim every slot in 0..result { @flows[slot] != flow }

  first_named_slot(slot => @flows[slot] == flow)
}

// Holds a flow to a path. A flow leaves the shared slot as soon as another is free, taking its path
// along, so that the shared flowlet ends when the crowd has gone.
fn Bucket.hold(edit self, flow: FlowId, slot: Slot, path: PathId, now: Nanos, until: Int) {
  proved require slot == @slot_of(flow)
  claim @holds(flow, path, until - 1)
  claim every other: FlowId, held: PathId, time: Int {
    if (old self).holds(other, held, time) and now <= time < until {
      @holds(other, held, time) or (held != path and (old self).holds(flow, held, now))
    }
  }

  var kept_in = slot
  if slot == shared_slot {
    kept_in = first_named_slot(named => @ends[named] <= now)
    if kept_in != shared_slot { @flows[kept_in] = flow }
  }

  @paths[kept_in] = u8(path)
  @ends[kept_in] = until
}

// Returns the first named slot that matches, or else the shared one. It tests them all, which is
// faster than stopping at a place that the processor can't predict.
fn first_named_slot(matches: fn(Int) -> Bool) -> Slot {
  var found: Slot = shared_slot
  for slot in reverse 0..named_slots {
    found = if matches(slot) { slot } else { found }
  }

  found
}

// Whether a packet of this flow at this time would be part of a flowlet on this path.
pub spec fn FlowletTable.holds(self, flow: FlowId, path: Int, time: Int) -> Bool {
  @bucket_of(flow).holds(flow, path, time)
}

spec fn Bucket.holds(self, flow: FlowId, path: Int, time: Int) -> Bool {
  @paths[@slot_of(flow)] == path and time < @ends[@slot_of(flow)]
}

// Whether this flow has a flowlet of its own under way.
pub spec fn FlowletTable.has_slot(self, flow: FlowId, time: Int) -> Bool {
  bucket = @bucket_of(flow)
  any slot in 0..named_slots { bucket.flows[slot] == flow and time < bucket.ends[slot] }
}

// Whether this flow's bucket has a shared flowlet under way.
pub spec fn FlowletTable.overflows(self, flow: FlowId, time: Int) -> Bool {
  time < @bucket_of(flow).ends[shared_slot]
}

// Whether seven other flows of this flow's bucket have flowlets under way.
pub spec fn FlowletTable.is_full_for(self, flow: FlowId, time: Int) -> Bool {
  crowd_out(@named_beside(flow), flow, @buckets.size)
    and every other in @named_beside(flow) { @has_slot(other, time) }
}

pub spec fn FlowletTable.named_beside(self, flow: FlowId) -> [FlowId; 7] { @bucket_of(flow).flows }

pub spec fn FlowletTable.is_made_for(self, buckets: Int, pause: Int) -> Bool {
  @buckets.size == buckets and @pause == pause
}

spec fn FlowletTable.bucket_of(self, flow: FlowId) -> Bucket {
  @buckets[bucket_index(flow, @buckets.size)]
}

// Whether these are eight different flows of one bucket.
pub spec fn crowd_out(seven: [FlowId; 7], eighth: FlowId, buckets: BucketCount) -> Bool {
  every index in 0..7 {
    share_bucket(seven[index], eighth, buckets)
      and seven[index] != eighth
      and every earlier in 0..index { seven[earlier] != seven[index] }
  }
}

pub spec fn share_bucket(a: FlowId, b: FlowId, buckets: BucketCount) -> Bool {
  bucket_index(a, buckets) == bucket_index(b, buckets)
}
