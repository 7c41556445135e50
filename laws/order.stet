// A flow doesn't move in a burst, so its packets stay in order.

part of proved

// Two packets of one flow, and the calls that come between them.
pub data TwoPackets {
  to: LeafId,
  flow: FlowId,
  first_at: Nanos,
  between: List<Call>,
  second_at: Nanos,
}

// Sends them through a leaf in any state, and returns their paths.
pub fn send_both(edit leaf: Leaf, packets: TwoPackets) -> (PathId, PathId) {
  // A flow changes path only after the pause, or a failure of its own path.
  claim if succeeds and result.0 != result.1 {
    packets.second_at - packets.first_at >= old leaf.settings.pause_ns
      or packets.between.has(:set_live(packets.to, result.0, false))
  }

  claim if succeeds { packets.first_at <= packets.second_at }

  TwoPackets { to, flow, first_at, between, second_at } = packets
  spec pause = leaf.settings.pause_ns
  path = leaf.send(to, flow, first_at).header.path
  for index, call in between {
    invariant leaf.settings.pause_ns == pause and leaf.latest_time >= first_at
    invariant if leaf.latest_time <= second_at < first_at + pause {
      between[..index].has(:set_live(to, path, false))
        or is_held_live(leaf, to, flow, path, second_at)
    }

    make(edit leaf, call)
  }

  (path, leaf.send(to, flow, second_at).header.path)
}

// Returns the times at which the two packets arrive, given each path's delay.
pub fn arrivals(edit leaf: Leaf, packets: TwoPackets, delays: [Nanos; 64]) -> (Int, Int) {
  // Without failures, they stay in order whenever the delays differ by less than the pause.
  spec are_close = every a: PathId, b: PathId { delays[a] - delays[b] < old leaf.settings.pause_ns }

  claim if succeeds and are_close and not packets.has_failure() {
    result.0 < result.1 or (result.0 == result.1 and packets.first_at == packets.second_at)
  }

  (first_path, second_path) = send_both(edit leaf, packets)
  (packets.first_at + delays[first_path], packets.second_at + delays[second_path])
}

// The same, but each packet has a delay of its own, as it does behind a queue.
pub fn is_overtaken_on_another_path(
  edit leaf: Leaf,
  packets: TwoPackets,
  delays: (Nanos, Nanos),
) -> Bool {
  claim if succeeds
      and delays.0 - delays.1 < old leaf.settings.pause_ns
      and not packets.has_failure() {
    not result
  }

  (first_path, second_path) = send_both(edit leaf, packets)
  first_path != second_path and packets.second_at + delays.1 <= packets.first_at + delays.0
}

spec fn TwoPackets.has_failure(self) -> Bool {
  any call in @between { call is :set_live(_, _, false) }
}

spec fn is_held_live(leaf: Leaf, to: LeafId, flow: FlowId, path: PathId, time: Int) -> Bool {
  leaf.is_live(to, path) and leaf.holds(to, flow, path, time)
}
