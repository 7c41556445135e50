// Times one leaf of a 64-leaf fabric under several loads. Build it first, since only a build is
// optimized.

import flowlet { Feedback, Header, Leaf, LinkMeter, PathCount, Reason, Settings }
import random

const packets = 20_000_000
const leaves = 64

// Each packet is from one of the flows at random, and follows the last by gap_ns.
fn time_send(title: Str, paths: PathCount, flows: Int, gap_ns: Int) {
  var leaf = Leaf.new(0, Settings { leaves, paths }), rng = random.new(1)
  var counts = List.filled(Reason.all.size, 0)
  start = Clock.monotonic()
  for packet in 0..packets {
    now = packet * gap_ns
    flow = rng.below(flows)
    to = 1 + flow % (leaves - 1)
    decision = leaf.send(to, scrambled(flow), now)
    counts[Int(decision.reason)] += 1

    // One packet in eight gets a reply, which keeps the figures changing.
    if packet % 8 == 0 {
      path = decision.header.path
      feedback = Feedback { path, congestion: rng.below(16) }
      leaf.receive(Header { source: to, destination: 0, path, feedback }, now)
    }
  }

  shares = [Reason.new_flowlet, :shared].map(reason => {
    "{(100.0 * F64(counts[Int(reason)]) / F64(packets)).to_fixed(2)}% {reason.name}"
  })

  report("{title}, {paths} paths", start, shares.join(", "))
}

// Makes ids that collide in the table as often as hashes of real addresses would.
fn scrambled(flow: Int) -> u64 {
  product = u64(flow) *% 0xbf58_476d_1ce4_e5b9
  product ^ (product >> 31)
}

// Each packet gets a reply at once, so no path goes silent.
fn time_watched(paths: PathCount, gap_ns: Int) {
  settings = Settings { leaves, paths, report_ns: 100_000, silence_ns: 1_000_000 }
  var leaf = Leaf.new(0, settings), rng = random.new(1), reports = 0
  start = Clock.monotonic()
  for packet in 0..packets {
    now = packet * gap_ns
    flow = rng.below(10_000)
    to = 1 + flow % (leaves - 1)
    path = leaf.send(to, scrambled(flow), now).header.path
    feedback = Feedback { path, congestion: rng.below(16) }
    leaf.receive(Header { source: to, destination: 0, path, feedback }, now)
    while leaf.next_due(now) is not none { reports += 1 }
  }

  report("both times on, {paths} paths", start, "with a reply and an ask, {reports} reports")
}

fn time_stamp() {
  var meter = LinkMeter.new(400_000), total = 0
  var frames = List.filled_by(64, path => Header { source: 0, destination: 1, path }.encode())
  start = Clock.monotonic()
  for packet in 0..packets {
    edit frame = frames[packet % 64]
    var header = Header.decode(frame) else panic("encode wrote it")
    header.stamp(meter.record(1500, packet * 50))
    frame = header.encode()
    total += header.congestion
  }

  report("decode, stamp and encode", start, "mean mark {total / packets}")
}

fn report(title: Str, start: MonotonicTime, detail: Str) {
  nanos = (Clock.monotonic() - start).float_seconds() * 1e9 / F64(packets)
  Console.print("{title.pad_end(32)}{nanos.to_fixed(1).pad_start(6)} ns a packet  ({detail})")
}

fn main() {
  time_send("10,000 busy flows", paths: 16, flows: 10_000, gap_ns: 10)
  time_send("10,000 sparse flows", paths: 4, flows: 10_000, gap_ns: 2000)
  time_send("10,000 sparse flows", paths: 16, flows: 10_000, gap_ns: 2000)
  time_send("10,000 sparse flows", paths: 64, flows: 10_000, gap_ns: 2000)
  time_send("10 million flows", paths: 16, flows: 10_000_000, gap_ns: 30)
  time_send("a flood of flows", paths: 16, flows: 10_000_000, gap_ns: 2)
  time_watched(paths: 16, gap_ns: 10)
  time_watched(paths: 64, gap_ns: 2000)
  time_stamp()
}
