const pause = 100
const all_paths = PathSet.first(64)

// Routes a packet at a time when `best` is the path that a new flowlet should take.
fn FlowletTable.offer(edit self, flow: FlowId, now: Nanos, best: PathId) -> (Int, Reason) {
  route = @route(flow, now, all_paths, () => best)
  (route.path, route.reason)
}

// One bucket, in which each of flows 1 to 7 began on the path of its own number at time 0.
fn full_table() -> FlowletTable {
  var table = FlowletTable.new(1, pause)
  for flow in 1..=7 { _ = table.offer(u64(flow), now: 0, best: flow) }
  table
}

test "a flow moves after exactly the pause, counted from its latest packet" {
  var table = FlowletTable.new(4, pause)
  flow = each(u64(0), 1, u64.max_value())
  expect table.offer(flow, now: 0, best: 1) == (1, :new_flowlet)
  expect table.offer(flow, now: 99, best: 2) == (1, :continued)
  expect table.offer(flow, now: 198, best: 2) == (1, :continued)
  expect table.offer(flow, now: 298, best: 2) == (2, :new_flowlet)
}

test "a flow leaves a dead path at once, and doesn't go back when it's repaired" {
  var table = full_table(), live = all_paths
  live.remove(3)
  expect table.route(3, 1, live, () => 9) == Route { path: 9, reason: :failed_over }
  expect table.route(4, 1, live, () => 9) == Route { path: 4, reason: :continued }
  expect table.offer(3, now: 2, best: 3) == (9, :continued)
}

test "flows that overflow a bucket share a path, and push no other flow out" {
  var table = full_table()
  expect table.offer(8, now: 1, best: 20) == (20, :new_flowlet)
  expect table.offer(9, now: 2, best: 21) == (20, :shared)
  for flow in 1..=7 {
    expect table.offer(u64(flow), now: 3, best: 22) == (flow, :continued)
  }
}

test "a flow keeps its path as it leaves the shared slot, and then the sharing ends" {
  var table = full_table()
  _ = table.offer(8, now: 50, best: 20)
  expect table.offer(8, now: 120, best: 21) == (20, :shared)
  expect table.offer(8, now: 140, best: 21) == (20, :continued)
  expect table.offer(9, now: 150, best: 21) == (21, :new_flowlet)
}

test "flows that are numbered in a row fill most of a table before many have to share" {
  var table = FlowletTable.new(128, pause), shared = 0
  for flow in 0..384 {
    expect table.offer(u64(flow), now: 0, best: 0) == (0, :new_flowlet)
  }

  for flow in 384..640 {
    if table.offer(u64(flow), now: 0, best: 0) != (0, :new_flowlet) { shared += 1 }
  }

  expect shared <= 20
}

test "no flow moves in a burst, however crowded its bucket is" (packets: [(u8, u8); 200]) {
  var table = FlowletTable.new(1, pause), latest = Map<FlowId, (Int, Int)>(), now = 0
  for index, (number, wait) in packets {
    flow = u64(number % 20)
    now += wait % 16
    (path, _) = table.offer(flow, now, best: index % 64)
    if latest.get(flow) is some((sent_at, old_path)) and now - sent_at < pause {
      expect path == old_path
    }

    latest[flow] = (now, path)
  }
}

test "flows whose ids differ in one bit are different flows" {
  var table = FlowletTable.new(1, pause)
  _ = table.offer(0, now: 0, best: 1)
  expect table.offer(u64(1) << each(0..64), now: 0, best: 2) == (2, :new_flowlet)
}

// The proofs take the hash as it is, so they'd allow one that put every flow in one bucket.
test "flows whose ids differ in any one byte are spread over the buckets" {
  var table = FlowletTable.new(128, pause)
  shift = 8 * each(0..8)
  for byte in 0..256 {
    expect table.offer(u64(byte) << shift, now: 0, best: 0) == (0, :new_flowlet)
  }
}

// Starts 400 flows at once, in a table that has 896 slots. If their ids were random, about one
// would have to share.
fn count_shared(id_of: fn(u64) -> FlowId) -> Int {
  var table = FlowletTable.new(128, pause), shared = 0
  for number in 0..400 {
    if table.offer(id_of(u64(number)), now: 0, best: 0) is (_, :shared) { shared += 1 }
  }

  shared
}

test "flows whose ids are 136 or 323 apart don't overflow a half-empty table" {
  stride = each(u64(136), 323)
  expect count_shared(number => number * stride) <= 20
}

test "evenly spaced ids spread over the buckets, whatever the spacing" (first: u64, step: u32) {
  stride = (1 + u64(step)) << each(0, 8, 16, 22)
  expect count_shared(number => first +% number * stride) <= 20
}
