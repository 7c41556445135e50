// Many leaves send short flows to one, at a load that plain hashing carries with no loss.

import flowlet { PathCount, Settings }
import random

import ../fabric { Cable, Fabric, Packet }

const flow_packets = 10
const packet_gap_ns = 3000

data Departure { at: Int, packet: Packet }

data Tally { lost: Int = 0, out_of_order: Int = 0, highest_tags: List<Int> }

// Each flow starts at a random time and leaf, and goes to the last leaf.
fn traffic(seed: u64, senders: Int, flows: Int, span_ns: Int) -> List<Departure> {
  var rng = random.new(seed), departures = List<Departure>()
  for flow in 0..flows {
    start = rng.below(span_ns)
    from = rng.below(senders)
    for tag in 0..flow_packets {
      packet = Packet { from, to: senders, flow: u64(flow), tag }
      departures.push(Departure { at: start + tag * packet_gap_ns, packet })
    }
  }

  departures.sort_by_int(departure => departure.at)
  departures
}

// Counts the flows' packets, and replies to each one that arrives.
fn serve(edit fabric: Fabric, edit tally: Tally, until: Int?) {
  while fabric.next_outcome(until) is some(outcome) {
    Packet { from, to, flow, tag, .. } = outcome.packet
    if to < from { continue }
    if outcome.fate is :lost(_) {
      tally.lost += 1
      continue
    }

    edit highest = tally.highest_tags[Int(flow)]
    if tag < highest { tally.out_of_order += 1 } else { highest = tag }
    fabric.send(Packet { from: to, to: from, flow, bytes: 64 })
  }
}

fn expect_little_loss(seed: u64, senders: Int, paths: PathCount, flows: Int, span_ns: Int) {
  var fabric = Fabric.new(Settings { leaves: senders + 1, paths }, (_, _) => Cable {})
  var tally = Tally { highest_tags: List.filled(flows, 0) }
  for departure in traffic(seed, senders, flows, span_ns) {
    serve(edit fabric, edit tally, departure.at)
    fabric.send(departure.packet)
  }

  serve(edit fabric, edit tally, none)
  expect tally.lost < flows * flow_packets / 100
  expect tally.out_of_order == 0
}

test "with the defaults, 16 leaves at 70% load over 64 paths lose under 1%" {
  set_time_limit(120s)
  expect_little_loss(seed: 1, senders: 16, paths: 64, flows: 112_000, span_ns: 30_000_000)
}

test "that load loses under 1% with any number of paths" (seed: u64, paths: PathCount) {
  set_time_limit(120s)

  // In 10 ms, 583 flows fill 70% of a path.
  expect_little_loss(seed, senders: 16, paths, flows: 583 * paths, span_ns: 10_000_000)
}
