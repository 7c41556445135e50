// A flow that's new or has paused starts a flowlet on a least congested path, among those that
// the drains leave it.
//
// This is stated by the packets that a leaf was given, and not by what its table says of them.

part of proved

// A packet, and every call that its leaf had before it.
pub data History { calls: List<Call>, to: LeafId, flow: FlowId, now: Nanos }

// Replays it on a new leaf. Returns the leaf, and its decision for the packet.
pub fn replay(id: LeafId, settings: Settings, history: History) -> (Leaf, Decision) {
  require id < settings.leaves

  spec pause = settings.pause_ns
  spec has_paused = not was_sent(history.calls, history.to, history.flow, history.now - pause)
  spec has_room = not was_crowded(
    history.calls,
    settings.buckets,
    history.to,
    history.flow,
    history.now - 2 * pause,
  )

  claim if succeeds and has_paused and has_room and result is (leaf, decision) {
    decision.reason == :new_flowlet
      and leaf.is_least_congested(history.to, decision.header.path, history.now)
  }

  claim if succeeds and has_room { result.1.reason != :shared }

  History { calls, to, flow, now } = history
  var leaf = Leaf.new(id, settings)
  for call in calls {
    invariant leaf.settings == settings and slots_come_from(calls, leaf, to)
    invariant if leaf.overflows(to, flow, now) { not has_room }

    proof only_crowds_fill(leaf, calls, call, flow, now - 2 * pause)
    make(edit leaf, call)
  }

  decision = leaf.send(to, flow, now)
  (leaf, decision)
}

spec fn was_sent(calls: [Call], to: LeafId, flow: FlowId, after: Int) -> Bool {
  any call in calls {
    call is :send(leaf, sent, at) and leaf == to and sent == flow and at > after
  }
}

// Whether eight different flows of this flow's bucket were sent after a time.
spec fn was_crowded(
  calls: [Call],
  buckets: BucketCount,
  to: LeafId,
  flow: FlowId,
  after: Int,
) -> Bool {
  any eighth: FlowId, seven: [FlowId; 7] {
    share_bucket(flow, eighth, buckets)
      and crowd_out(seven, eighth, buckets)
      and was_sent(calls, to, eighth, after)
      and every other in seven { was_sent(calls, to, other, after) }
  }
}

// Whether each flow that has a slot was sent less than a pause before.
spec fn slots_come_from(calls: [Call], leaf: Leaf, to: LeafId) -> Bool {
  every flow: FlowId, time: Nanos {
    if leaf.has_slot(to, flow, time) { was_sent(calls, to, flow, time - leaf.settings.pause_ns) }
  }
}

proof fn only_crowds_fill(leaf: Leaf, calls: [Call], call: Call, flow: FlowId, after: Int) {
  require calls.has(call)
  claim if call is :send(to, eighth, at)
      and slots_come_from(calls, leaf, to)
      and leaf.is_full_for(to, eighth, at)
      and share_bucket(flow, eighth, leaf.settings.buckets)
      and at - leaf.settings.pause_ns >= after {
    was_crowded(calls, leaf.settings.buckets, to, flow, after)
  }
}
