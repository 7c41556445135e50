// The rules that span several calls. This module is only here for its proofs.

part laws/bursts, laws/fading, laws/marks, laws/order

import ./flowlet {
  BucketCount, Congestion, Decision, FlowId, Header, Leaf, LeafId, Nanos, PathId, Settings,
}
import ./src/flowlets { crowd_out, share_bucket }

// Every call that can change a leaf.
pub type Call =
  | send(LeafId, FlowId, Nanos)
  | receive(Header, Nanos)
  | record_uplink(PathId, Congestion, Nanos)
  | set_live(LeafId, PathId, Bool)

// Returns the decision if a packet was sent. The laws hold whether or not a call is refused.
fn make(edit leaf: Leaf, call: Call) -> ignorable Decision? {
  // Only a failure of its path frees a flow before its time.
  claim every to: LeafId, flow: FlowId, path: PathId, time: Int {
    if is_held_live(old leaf, to, flow, path, time)
        and leaf.latest_time <= time < old leaf.latest_time + leaf.settings.pause_ns {
      is_held_live(leaf, to, flow, path, time) or call == :set_live(to, path, false)
    }
  }

  claim leaf.settings == old leaf.settings and leaf.latest_time >= old leaf.latest_time

  match call {
    :send(to, flow, now) => return leaf.send(to, flow, now) catch _ { none }
    :receive(header, now) => leaf.receive(header, now) catch _ {}
    :record_uplink(path, congestion, now) => leaf.record_uplink(path, congestion, now) catch _ {}
    :set_live(to, path, is_live) => leaf.set_live(to, path, is_live) catch _ {}
  }

  none
}

fn make_all(edit leaf: Leaf, calls: [Call]) {
  claim is_same_switch(old leaf, leaf)
  claim keeps_figures(old leaf, leaf, calls) and keeps_marks(old leaf, leaf, calls)
  claim keeps_uplinks(old leaf, leaf, calls)

  for index, call in calls {
    invariant keeps_figures(old leaf, leaf, calls[..index])
    invariant keeps_marks(old leaf, leaf, calls[..index])

    make(edit leaf, call)
  }
}

spec fn is_same_switch(before: Leaf, after: Leaf) -> Bool {
  after.id == before.id
    and after.settings == before.settings
    and after.latest_time >= before.latest_time
}
