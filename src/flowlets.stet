// A fixed table of the flowlets that are under way to one other leaf.
//
// A flow hashes to a bucket, which has seven slots that each name a flow, and one shared slot that
// stands for all the flows it doesn't name. A slot is never reused before its flowlet has ended,
// since a forgotten flow could be moved in the middle of a burst.

import ./paths { PathSet }
import ./units { FlowId, Interval, Nanos, PathId }

// With seven, a bucket is 128 bytes.
const named_slots = 7
const shared_slot = named_slots

type Slot = Int where 0 <= it <= shared_slot

pub type BucketCount = Size where it >= 1

// Why a packet takes its path.
pub type Reason =
  | new_flowlet  // The flow is new or has paused, and takes a least congested path.
  | continued    // The flow is in a burst, and keeps its path.
  | failed_over  // The flowlet's path has failed, and it moves to a least congested one.
  | shared       // The flow's bucket has overflowed, and it keeps to the path of the overflow.

pub data Route { path: PathId, reason: Reason }

// A slot's flowlet ends one pause after its latest packet.
type Bucket {
  flows: [FlowId; named_slots] = [0; named_slots],
  paths: [u8; named_slots + 1] = [0; named_slots + 1],
  ends: [Int; named_slots + 1] = [0; named_slots + 1],
}

// The times that a table is given must never go back.
pub type FlowletTable { pause: Interval, buckets: List<Bucket> } where buckets.size >= 1

pub fn FlowletTable.new(buckets: BucketCount, pause: Interval) -> FlowletTable {
  FlowletTable { pause, buckets: List.filled(buckets, Bucket {}) }
}

// Records a packet, and returns its route. It calls choose only if the flow is free to move.
pub fn FlowletTable.route(
  edit self,
  flow: FlowId,
  now: Nanos,
  live: PathSet,
  choose: fn() -> PathId,
) -> Route {
  edit bucket = @buckets[bucket_index(flow, @buckets.size)]
  slot = bucket.slot_of(flow)
  held = bucket.paths[slot]
  route = if bucket.ends[slot] <= now {
    Route { path: choose(), reason: :new_flowlet }
  } else if not live.has(held) {
    Route { path: choose(), reason: :failed_over }
  } else {
    Route { path: held, reason: if slot == shared_slot { :shared } else { :continued } }
  }

  // A flow leaves the shared slot as soon as it can, taking its path along, so that the shared
  // flowlet ends when the crowd has gone.
  kept_in = if slot == shared_slot { bucket.admit(flow, now) } else { slot }
  bucket.paths[kept_in] = u8(route.path)
  bucket.ends[kept_in] = now + @pause
  route
}

// Fibonacci hashing, which spreads out flows that are numbered in a row.
fn bucket_index(flow: FlowId, buckets: BucketCount) -> Size {
  Int((flow *% 0x9e37_79b9_7f4a_7c15).mul_high(u64(buckets)))
}

// A new bucket names flow 0 in every slot. That's harmless, since those flowlets have ended, and
// only the first match is ever used.
fn Bucket.slot_of(self, flow: FlowId) -> Slot { first_named_slot(slot => @flows[slot] == flow) }

// Gives a flow a slot whose flowlet has ended, or returns the shared slot if there's none.
fn Bucket.admit(edit self, flow: FlowId, now: Nanos) -> Slot {
  free = first_named_slot(slot => @ends[slot] <= now)
  if free != shared_slot { @flows[free] = flow }
  free
}

// Returns the first named slot that matches, or else the shared one. It tests them all, which is
// faster than stopping at a place that the processor can't predict.
fn first_named_slot(matches: fn(Int) -> Bool) -> Slot {
  var found: Slot = shared_slot
  for slot in reverse 0..named_slots {
    found = if matches(slot) { slot } else { found }
  }

  found
}
