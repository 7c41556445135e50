// The rules that span several calls. This module is only here for its proofs.

part laws/bursts, laws/drains, laws/fading, laws/marks, laws/order, laws/silence

import ./flowlet {
  BucketCount, Congestion, Decision, FlowId, Header, Leaf, LeafId, Nanos, PathId, Settings,
}
import ./src/flowlets { crowd_out, share_bucket }
import ./src/waits { Wait, not_waiting }

// Every call that can change a leaf.
pub type Call =
  | send(LeafId, FlowId, Nanos)
  | receive(Header, Nanos)
  | record_uplink(PathId, Congestion, Nanos)
  | set_live(LeafId, PathId, Bool)
  | set_drained(LeafId, PathId, Bool)
  | next_due(Nanos)

// What came of a call.
type Answer = refused | done | sent(Decision) | gave(Header)

// The header of any packet, report or probe that left the leaf.
fn Answer.header(self) -> Header? {
  match self {
    :sent(decision) => decision.header
    :gave(header) => header
    :refused | :done => none
  }
}

// Whether a packet or a probe left by this path.
fn Answer.tries(self, to: LeafId, path: PathId) -> Bool {
  @header() is some(header)
    and header.destination == to
    and header.path == path
    and header.kind != :report
}

// The laws hold whether or not a call is refused.
fn make(edit leaf: Leaf, call: Call) -> ignorable Answer {
  // Only a failure of its path frees a flow before its time.
  claim every to: LeafId, flow: FlowId, path: PathId, time: Int {
    if is_held_live(old leaf, to, flow, path, time)
        and leaf.latest_time <= time < old leaf.latest_time + leaf.settings.pause_ns {
      is_held_live(leaf, to, flow, path, time) or call == :set_live(to, path, false)
    }
  }

  claim leaf.settings == old leaf.settings and leaf.latest_time >= old leaf.latest_time

  match call {
    :send(to, flow, now) => return :sent(leaf.send(to, flow, now) catch _ { return :refused })
    :receive(header, now) => leaf.receive(header, now) catch _ { return :refused }
    :record_uplink(path, congestion, now) => leaf.record_uplink(path, congestion, now) catch _ {
      return :refused
    }
    :set_live(to, path, is_live) => leaf.set_live(to, path, is_live) catch _ { return :refused }
    :set_drained(to, path, is_drained) => leaf.set_drained(to, path, is_drained) catch _ {
      return :refused
    }
    :next_due(now) => {
      due = leaf.next_due(now) catch _ { return :refused }
      if due is some(header) { return :gave(header) }
    }
  }

  :done
}

fn make_all(edit leaf: Leaf, calls: [Call]) {
  claim is_same_switch(old leaf, leaf)
  claim keeps_figures(old leaf, leaf, calls) and keeps_marks(old leaf, leaf, calls)
  claim keeps_uplinks(old leaf, leaf, calls)

  for index, call in calls {
    invariant keeps_figures(old leaf, leaf, calls[..index])

    make(edit leaf, call)
  }
}

spec fn is_same_switch(before: Leaf, after: Leaf) -> Bool {
  after.id == before.id
    and after.settings == before.settings
    and after.latest_time >= before.latest_time
}
