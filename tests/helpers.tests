// The settings and the steps that several test files share. tests/model.tests uses none of them.

import flowlet {
  Congestion, Feedback, FlowId, Header, Leaf, LeafId, Nanos, PathId, Reason, Settings,
}

// The defaults, with neither time and with both.
pub const plain = Settings { leaves: 2, paths: 2 }
pub const watchful = Settings { ..plain, report_ns: 100_000, silence_ns: 1_000_000 }

// Short times and a table that's easily filled.
pub const small = Settings { leaves: 3, paths: 3, pause_ns: 100, fade_step_ns: 1000, buckets: 2 }

// Sends a packet to leaf 1, and returns its path and the reason for it.
pub fn route(edit leaf: Leaf, flow: FlowId, now: Nanos) -> (Int, Reason) {
  decision = leaf.send(1, flow, now)
  (decision.header.path, decision.reason)
}

// A reply from leaf 1 to leaf 0, which arrives by path 0 with a figure for this path.
pub fn news_of(path: PathId, congestion: Congestion) -> Header {
  Header { source: 1, destination: 0, path: 0, feedback: Feedback { path, congestion } }
}

pub fn report(from: LeafId, to: LeafId, on: PathId, about: PathId, mark: Congestion) -> Header {
  feedback = Feedback { path: about, congestion: mark }
  Header { source: from, destination: to, path: on, feedback, kind: :report }
}

// A probe from leaf 0.
pub fn probe(to: LeafId, path: PathId) -> Header {
  Header { source: 0, destination: to, path, kind: :probe }
}

// Receives a header that has crossed the wire as bytes.
pub fn deliver(edit leaf: Leaf, header: Header?, now: Nanos) {
  sent = header else panic("there's nothing to deliver")
  leaf.receive(Header.decode(sent.encode()) else panic("a header reads back"), now)
}

// Receives a packet that has a mark and no feedback.
pub fn arrive(edit leaf: Leaf, from: LeafId, path: PathId, mark: Congestion, now: Nanos) {
  deliver(edit leaf, Header { source: from, destination: leaf.id, path, congestion: mark }, now)
}
