// The rules that span several calls. This module is only here for its proofs.

part laws/fading, laws/order

import ./flowlet { Congestion, FlowId, Header, Leaf, LeafId, Nanos, PathId }

// Every call that can change a leaf.
pub type Call =
  | send(LeafId, FlowId, Nanos)
  | receive(Header, Nanos)
  | set_live(LeafId, PathId, Bool)

fn make(edit leaf: Leaf, call: Call) {
  // Only a failure of its path frees a flow before its time.
  claim every to: LeafId, flow: FlowId, path: PathId, time: Int {
    if is_held_live(old leaf, to, flow, path, time)
        and leaf.latest_time <= time < old leaf.latest_time + leaf.settings.pause_ns {
      is_held_live(leaf, to, flow, path, time) or call == :set_live(to, path, false)
    }
  }

  claim leaf.settings == old leaf.settings and leaf.latest_time >= old leaf.latest_time

  match call {
    :send(to, flow, now) => _ = leaf.send(to, flow, now)
    :receive(header, now) => leaf.receive(header, now)
    :set_live(to, path, is_live) => leaf.set_live(to, path, is_live)
  }
}
