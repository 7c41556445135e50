// README.md's first example.

import flowlet { Congestion, Header, Leaf, LinkMeter, Nanos, Settings }

// Each switch stamps a packet as it joins the queue of the link that it leaves by. wait_ns is how
// long that link will take to send what's ahead of it.
fn stamp(
  edit header: Header,
  edit meter: LinkMeter,
  bytes: Size,
  wait_ns: Nanos,
  now: Nanos,
) -> Congestion {
  congestion = meter.record_queued(bytes, wait_ns, now)
  header.stamp(congestion)
  congestion
}

fn main() {
  settings = Settings { leaves: 2, paths: 2, pause_ns: 500_000 }
  var shop = Leaf.new(0, settings), checkout = Leaf.new(1, settings)

  // The sender's leaf picks a path. Times are nanoseconds on any clock that doesn't go back.
  var header = shop.send(to: 1, flow: 42, now: 20_000).header

  // Its first link is still sending an earlier burst, so the packet has to wait 172 us.
  var meter = LinkMeter.new(mbps: 10_000)
  _ = meter.record(bytes: 240_000, now: 0)
  congestion = stamp(edit header, edit meter, 1500, 172_000, now: 20_000)

  // That link is the sender's own uplink, so its leaf needn't wait for a reply to learn of it.
  shop.record_uplink(header.path, congestion, now: 20_000)

  // The header crosses the wire as 8 bytes, and a reply carries its mark back.
  arrived = Header.decode(header.encode()) else return
  checkout.receive(arrived, now: 197_000)
  shop.receive(checkout.send(to: 0, flow: 42, now: 198_000).header, now: 200_000)

  // The flow stays on path 1 while its burst lasts, and moves to path 0 after a pause.
  for now in [205_000, 705_000] {
    decision = shop.send(to: 1, flow: 42, now: now)
    Console.print("path {decision.header.path}: {decision.reason.name}")
  }
}
