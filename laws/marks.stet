// The worst congestion that a packet met is what comes back to its sender, for that path. It comes
// back in time, and only once.

part of proved

// A packet and a reply to it.
pub data RoundTrip {
  flow: FlowId,
  sent_at: Nanos,
  links: List<Congestion>,  // What the switches on the packet's way stamp it with.
  arrived_at: Nanos,
  between: List<Call>,  // What the receiver does before it replies.
  replied_at: Nanos,
  links_back: List<Congestion>,
  returned_at: Nanos,
}

// Makes the trip between two leaves in any state. Returns the packet's path, and what the sender
// then has recorded for it, if the reply was about that path.
pub fn learned_from(
  edit sender: Leaf,
  edit receiver: Leaf,
  trip: RoundTrip,
) -> (PathId, Congestion?) {
  spec worst = trip.links.max() else 0
  spec steps_waited = (trip.replied_at - trip.arrived_at) / old receiver.settings.fade_step_ns

  claim if succeeds and result is (path, some(learned)) {
    returned = sender.returned(receiver.id, path, trip.returned_at)
    (has_mark(trip.between, sender.id, path) or returned == max(worst - steps_waited, 0))
      and learned == max(returned, (old sender).uplink(path, trip.returned_at))
  }

  packet = across(trip.links, sender.send(receiver.id, trip.flow, trip.sent_at).header)
  receiver.receive(packet, trip.arrived_at)
  prove if trip.replied_at >= trip.arrived_at {
    receiver.mark(sender.id, packet.path, trip.replied_at) == max(worst - steps_waited, 0)
  }

  make_all(edit receiver, trip.between)

  reply = across(trip.links_back, receiver.send(sender.id, trip.flow, trip.replied_at).header)
  sender.receive(reply, trip.returned_at)
  if reply.feedback?.path != packet.path { return (packet.path, none) }

  // The feedback has ended any silence.
  prove sender.wait(receiver.id, packet.path) == Wait {}
  prove sender.silence(receiver.id, packet.path, trip.returned_at) == 0
  (packet.path, sender.congestion(receiver.id, packet.path, trip.returned_at))
}

// How many packets went back to a mark's source, and how many packets and reports carried
// feedback about its path. With a report time, a packet on a silent path isn't counted.
pub data Replies { sent: Size = 0, with_feedback: Size = 0 }

// Gives a leaf a header and then makes other calls.
pub fn replies_to(edit leaf: Leaf, header: Header, arrived_at: Nanos, calls: [Call]) -> Replies {
  // No path's news waits for more than one reply for each path.
  claim if succeeds and header.kind != :report and result.sent >= leaf.settings.paths {
    result.with_feedback >= 1
  }

  Header { source, path, .. } = header
  leaf.receive(header, arrived_at)
  var replies = Replies {}
  for call in calls {
    invariant if replies.with_feedback == 0 {
      header.kind == :report
        or (leaf.owes(source, path)
          and replies.sent + leaf.replies_ahead(source, path) < leaf.settings.paths)
    }

    spec before = leaf
    sent = make(edit leaf, call).header() else continue
    if sent.destination != source { continue }
    if sent.kind == :packet {
      is_silent = leaf.is_silent(source, sent.path, leaf.latest_time)
      prove leaf.wait(source, sent.path)
        == before.wait_after_sending(source, sent.path, leaf.latest_time)
      if leaf.settings.report_ns is none or not is_silent { replies.sent += 1 }
    }

    if sent.feedback?.path == path { replies.with_feedback += 1 }
  }

  replies
}

// Gives a leaf a header, makes other calls, and then asks for all that's due. Returns how many
// packets and reports carried feedback about the header's path back to its source.
pub fn times_sent_back(
  edit leaf: Leaf,
  header: Header,
  arrived_at: Nanos,
  calls: [Call],
  asked_at: Nanos,
  way_back: PathId,
) -> Size {
  // If any one path stays live, the mark has gone by the end of the report time, and only once.
  spec stays_live = (old leaf).is_live(header.source, way_back)
    and not calls.has(:set_live(header.source, way_back, false))
  spec must_go = header.kind != :report and stays_live and is_due(old leaf, arrived_at, asked_at)

  claim if succeeds and must_go { result >= 1 }
  claim if succeeds and not has_mark(calls, header.source, header.path) { result <= 1 }

  Header { source, path, .. } = header
  leaf.receive(header, arrived_at)
  var times: Size = 0
  for index, call in calls {
    invariant if must_go and times == 0 {
      leaf.is_live(source, way_back) and is_due_by(leaf, source, path, asked_at)
    }

    invariant times == 0
      or has_mark(calls[..index], source, path)
      or (times == 1 and not leaf.owes(source, path))

    if make(edit leaf, call).header() is some(sent) and tells_of(sent, source, path) { times += 1 }
  }

  while leaf.next_due(asked_at) is some(sent) {
    invariant if must_go and times == 0 {
      leaf.is_live(source, way_back) and is_due_by(leaf, source, path, asked_at)
    }

    invariant times == 0
      or has_mark(calls, source, path)
      or (times == 1 and not leaf.owes(source, path))

    if tells_of(sent, source, path) { times += 1 }
  }

  times
}

fn tells_of(header: Header, to: LeafId, path: PathId) -> Bool {
  header.destination == to and header.feedback?.path == path
}

// Takes a header through switches that each read it from the wire and stamp it.
fn across(links: [Congestion], header: Header) -> Header {
  claim result == Header { ..header, congestion: max(header.congestion, links.max() else 0) }

  var carried = header
  for index, congestion in links {
    // Only the mark has changed, and it's the worst so far.
    invariant carried
      == Header { ..header, congestion: max(header.congestion, links[..index].max() else 0) }

    carried = Header.decode(carried.encode()) else panic("a header reads back")
    carried.stamp(congestion)
  }

  carried
}

// Whether any of these calls brings a newer mark for this path.
spec fn has_mark(calls: [Call], from: LeafId, path: PathId) -> Bool {
  any call in calls {
    call is :receive(header, _)
      and header.source == from
      and header.path == path
      and header.kind != :report
  }
}

spec fn keeps_marks(before: Leaf, after: Leaf, calls: [Call]) -> Bool {
  every from: LeafId, path: PathId, time: Nanos {
    has_mark(calls, from, path) or after.mark(from, path, time) == before.mark(from, path, time)
  }
}

// Whether a leaf has a report time, and it has passed between these two.
spec fn is_due(leaf: Leaf, arrived_at: Nanos, asked_at: Nanos) -> Bool {
  leaf.settings.report_ns is some(report_ns) and asked_at >= arrived_at + report_ns
}

spec fn is_due_by(leaf: Leaf, to: LeafId, path: PathId, time: Nanos) -> Bool {
  leaf.report_time(to, path) is some(due) and due <= time
}
