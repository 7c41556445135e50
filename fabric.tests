import ./tests/helpers { plain, watchful }

const packet = Packet { from: 0, to: 1, flow: 7, bytes: 1250 }

// Each link takes a microsecond to send that packet, and another to carry it.
fn with_spines(paths: Int) -> Fabric {
  Fabric.new(Settings { leaves: 3, paths, buckets: 4 }, (_, _) => Cable {})
}

// Sends an empty packet up leaf 0's idle uplink, so that only a returned figure is left to read.
fn Fabric.clear_uplink_figure(edit self) {
  @send(Packet { ..packet, to: 2, bytes: 0 })
  _ = @next_outcome()
}

// Runs the fabric until it's empty.
fn Fabric.endings(edit self) -> List<(Fate, Int)> {
  var endings = List<(Fate, Int)>()
  while @next_outcome() is some(outcome) { endings.push((outcome.fate, outcome.ended_at)) }
  endings
}

// Runs the fabric until it's empty, and returns the marks that its packets arrived with.
fn Fabric.marks(edit self) -> List<Int> {
  var marks = List<Int>()
  while @next_outcome() is some(outcome) {
    expect outcome.fate == :delivered
    marks.push(outcome.header.congestion)
  }

  marks
}

// The leaves between which a path is drained. It has to be the same both ways.
fn Fabric.drained_pairs(self, path: PathId) -> List<(Int, Int)> {
  var pairs = List<(Int, Int)>()
  for (a, b) in [(0, 1), (0, 2), (1, 2)] {
    expect @leaves[a].is_drained(b, path) == @leaves[b].is_drained(a, path)
    if @leaves[a].is_drained(b, path) { pairs.push((a, b)) }
  }

  pairs
}

// ## Delivery and queues

test "a packet crosses two links, and isn't reported before it arrives" {
  var fabric = with_spines(2)
  fabric.send(packet)
  expect fabric.next_outcome(3999) is none and fabric.now == 3999
  expect fabric.next_outcome(5) is none and fabric.now == 3999
  expect fabric.next_outcome(4000) is some(Outcome { fate: :delivered, ended_at: 4000, .. })
  expect fabric.next_outcome() is none and fabric.now == 4000
}

test "a packet has to go between two different leaves of the fabric" {
  var fabric = with_spines(1)
  expect fabric.send(Packet { ..packet, from: 3 }) fails :not_a_peer(3)
  expect fabric.send(Packet { ..packet, to: 4 }) fails :not_a_peer(4)
  expect fabric.send(Packet { ..packet, to: 0 }) fails :not_a_peer(0)
  expect fabric.next_outcome() is none
}

test "a packet that finds a queue full is reported as lost" {
  var fabric = with_spines(1)
  for tag in 0..=201 { fabric.send(Packet { ..packet, tag }) }
  outcome = fabric.next_outcome()
  expect outcome?.packet.tag == 201 and outcome?.fate == :lost(:queue_full)
}

test "each direction of each cable has a queue of its own" {
  spines = each(1, 2, 4)
  var fabric = with_spines(spines)
  for from in 0..3 {
    for flow in 0..3 * spines {
      fabric.send(Packet { ..packet, from, to: (from + 1) % 3, flow: u64(flow) })
    }
  }

  // The third packet is being sent up each cable as the first is sent down it.
  expect fabric.endings()
    == [4000, 5000, 6000].flat_map(time => List.filled(3 * spines, (Fate.delivered, time)))
}

test "a packet that can't arrive before the clock ends is lost" {
  last_time = (1 << 62) - 1
  (sent_at, delay_ns) = each((last_time, 0), (0, last_time), (0, last_time / 2))
  var fabric = Fabric.new(Settings { leaves: 2, paths: 1 }, (_, _) => Cable { delay_ns })
  _ = fabric.next_outcome(sent_at)
  fabric.send(packet)
  expect fabric.endings() is [(:lost(:out_of_time), _)]
}

// ## Stamps, and the replies that take them back

test "a reply tells the sender about a jam on either link of the path" {
  var fabric = with_spines(1)
  rival = each(Packet { ..packet, to: 2 }, Packet { ..packet, from: 2 })
  for _ in 0..180 { fabric.send(rival) }
  for step in 1..=600 {
    fabric.send(rival)
    while fabric.next_outcome(step * 1000) is not none {}
  }

  fabric.send(packet)
  while fabric.next_outcome() is some(outcome) { expect outcome.fate == :delivered }
  fabric.clear_uplink_figure()
  expect fabric.leaves[0].congestion(1, 0, fabric.now) == 0

  fabric.send(Packet { ..packet, from: 1, to: 0 })
  _ = fabric.next_outcome()
  expect fabric.leaves[0].congestion(1, 0, fabric.now) == 15
}

test "a path that's still jammed by an earlier burst isn't reported as quiet" {
  // The burst takes 190 us to send, and the packet joins it after 20.
  var fabric = with_spines(1)
  for _ in 0..190 { fabric.send(Packet { ..packet, to: 2 }) }
  while fabric.next_outcome(20_000) is not none {}
  fabric.send(packet)
  expect fabric.endings().last() == (Fate.delivered, 194_000)
  fabric.clear_uplink_figure()
  expect fabric.leaves[0].congestion(1, 0, fabric.now) == 0

  fabric.send(Packet { ..packet, from: 1, to: 0 })
  _ = fabric.next_outcome()
  expect fabric.leaves[0].congestion(1, 0, fabric.now) == 15
}

test "a wait on a slow link is measured against that link's longer window" {
  var fabric = Fabric.new(Settings { leaves: 2, paths: 1 }, (_, _) => Cable { mbps: 100 })
  for _ in 0..2 { fabric.send(Packet { ..packet, bytes: 1500 }) }
  expect fabric.marks() == [1, 2]
}

test "the share of a window that a packet waits is rounded down" {
  var fabric = Fabric.new(Settings { leaves: 2, paths: 1 }, (leaf, _) => Cable {
    mbps: if leaf == 0 { 10_000 } else { 400_000 },
  })

  // The second packet waits 3,000 ns for its uplink, which is 2.25 levels.
  fabric.send(Packet { ..packet, bytes: 30_000 })
  expect fabric.next_outcome(21_000) is none
  fabric.send(Packet { ..packet, bytes: 64 })
  expect fabric.marks() == [15, 2]
}

// ## What a leaf learns of its own uplinks

test "a leaf keeps new flows off an uplink that it has just jammed" {
  var fabric = Fabric.new(plain, (_, _) => Cable {})
  full_size = Packet { ..packet, bytes: 1500 }
  for _ in 0..20 {
    expect fabric.send(Packet { ..full_size, flow: 1 }).header.path == 1
  }

  for flow in [u64(2), 3] {
    expect fabric.send(Packet { ..full_size, flow }).header.path == 0
  }

  expect fabric.leaves[0].congestion(1, 0, now: 0) == 2
  expect fabric.leaves[0].congestion(1, 1, now: 0) == 15
}

test "a packet that a full uplink drops still gives its leaf the stamp" {
  var fabric = Fabric.new(Settings { leaves: 3, paths: 1 }, (_, _) => Cable { max_wait_ns: 0 })
  fabric.send(packet)
  expect fabric.leaves[0].congestion(2, 0, now: 0) == 1
  fabric.send(Packet { ..packet, bytes: 10_000 })
  expect fabric.leaves[0].congestion(2, 0, now: 0) == 7
  expect fabric.next_outcome()?.fate == :lost(:queue_full)
}

test "a reply gives its leaf the uplink's stamp, and not the figure that it carries" {
  var fabric = with_spines(1)
  fabric.send(Packet { ..packet, bytes: 20_000 })
  expect fabric.marks() == [12]
  reply = fabric.send(Packet { ..packet, from: 1, to: 0, bytes: 5000 })
  expect reply.header.feedback?.congestion == 12 and reply.header.congestion == 0
  expect fabric.leaves[1].congestion(each(0, 2), 0, fabric.now) == 3
}

test "a lower stamp replaces an uplink's figure" {
  var fabric = with_spines(1)
  fabric.send(Packet { ..packet, bytes: 20_000 })
  expect fabric.marks() == [12] and fabric.leaves[0].congestion(1, 0, fabric.now) == 12
  fabric.send(packet)
  expect fabric.leaves[0].congestion(1, 0, fabric.now) == 1
}

test "a link from a spine to a leaf tells nobody" {
  var fabric = Fabric.new(Settings { leaves: 3, paths: 1 }, (leaf, _) => Cable {
    mbps: if leaf == 0 { 400_000 } else { 10_000 },
  })

  fabric.send(Packet { ..packet, bytes: 30_000 })
  expect fabric.marks() == [15]
  expect fabric.leaves[0].congestion(1, 0, fabric.now) == 0
  expect fabric.leaves[1].congestion(0, 0, fabric.now) == 0
}

test "with no replies, a slow uplink gets no more than it can carry" {
  var fabric = Fabric.new(Settings { leaves: 3, paths: 4 }, (leaf, spine) => Cable {
    mbps: if (leaf, spine) == (0, 0) { 2000 } else { 10_000 },
  })

  // Short flows to two leaves add up to 20 Gb/s, so an even share would be 5 Gb/s.
  for number in 0..5000 {
    flow = number / 10
    while fabric.next_outcome(number * 500) is some(outcome) { expect outcome.fate == :delivered }
    fabric.send(Packet { ..packet, to: 1 + flow % 2, flow: u64(flow) })
  }

  expect fabric.endings().all(((fate, _)) => fate == :delivered)
}

// ## Reports and probes

test "with no reply, a report takes the mark back, and has no outcome" {
  var fabric =
    Fabric.new(watchful, (leaf, _) => Cable { mbps: if leaf == 0 { 400_000 } else { 10_000 } })
  expect fabric.send(Packet { ..packet, bytes: 25_000 }).header.path == 1
  outcome = fabric.next_outcome()
  expect outcome is some(Outcome { fate: :delivered, ended_at: 22_500, .. })
  expect outcome?.header.congestion == 15
  for (now, figure) in [(124_553, 0), (124_554, 15)] {
    expect fabric.next_outcome(now) is none and fabric.leaves[0].congestion(1, 1, now) == figure
  }

  expect fabric.next_outcome() is none
  expect fabric.reports_sent == 1 and fabric.probes_sent == 0
}

test "a report is sent at its time, and a run with no deadline sees it arrive" {
  var fabric = Fabric.new(watchful, (_, _) => Cable {})
  fabric.send(packet)
  expect fabric.next_outcome()?.ended_at == 4000
  expect fabric.next_outcome(103_999) is none and fabric.reports_sent == 0
  if each(false, true) {
    expect fabric.next_outcome(104_000) is none and fabric.reports_sent == 1
  }

  expect fabric.next_outcome() is none and fabric.now == 106_104
}

test "a mark that has gone back already doesn't keep the fabric running" {
  var fabric = Fabric.new(watchful, (_, _) => Cable {})
  for _ in 0..10 { fabric.send(packet) }
  expect fabric.endings().size == 10
  expect fabric.reports_sent == 1 and fabric.now == 106_104
}

test "a report goes before a packet that arrives in the same nanosecond" {
  var fabric = Fabric.new(watchful, (_, _) => Cable {})
  fabric.send(packet)
  while fabric.next_outcome(100_000) is not none {}
  fabric.send(packet)
  expect fabric.endings() == [(:delivered, 104_000)] and fabric.reports_sent == 2
}

test "with a report time of 0, a reply straight after the outcome still takes the mark" {
  var fabric = Fabric.new(Settings { ..plain, report_ns: 0 }, (_, _) => Cable {})
  fabric.send(Packet { ..packet, bytes: 1500 })
  outcome = fabric.next_outcome()
  expect outcome is some(Outcome { fate: :delivered, ended_at: 4400, .. })
  expect outcome?.header.path == 1

  has_reply = each(true, false)
  if has_reply {
    feedback = fabric.send(Packet { ..packet, from: 1, to: 0 }).header.feedback
    expect feedback?.path == 1 and feedback?.congestion == 1
  }

  expect fabric.next_outcome(4400) is none
  expect fabric.reports_sent == if has_reply { 0 } else { 1 }
}

test "a report waits in its uplink's queue, and gives its leaf the stamp" {
  var fabric = Fabric.new(Settings { ..watchful, leaves: 3, paths: 1 }, (_, _) => Cable {})
  fabric.send(Packet { ..packet, bytes: 5000 })
  while fabric.next_outcome(100_000) is not none {}

  // This leaves the uplink at 120,000, and the report joins its queue at 110,000.
  fabric.send(Packet { from: 1, to: 2, flow: 7, bytes: 25_000 })
  expect fabric.next_outcome(110_000) is none and fabric.leaves[1].congestion(0, 0, 110_000) == 8
  expect fabric.next_outcome(122_103) is none and fabric.leaves[0].is_silent(1, 0, 1_000_000)
  expect fabric.next_outcome(122_104) is none and not fabric.leaves[0].is_silent(1, 0, 1_000_000)
}

test "a report that would fall due after the clock ends isn't sent" {
  var fabric = Fabric.new(Settings { ..watchful, report_ns: (1 << 62) - 1 }, (_, _) => Cable {})
  fabric.send(packet)
  expect fabric.endings() == [(:delivered, 4000)] and fabric.reports_sent == 0
}

test "a probe follows the packet that made it due, and a run ends even if none is answered" {
  var fabric = Fabric.new(Settings { ..watchful, report_ns: none }, (_, _) => Cable {})
  fabric.send(packet)
  while fabric.next_outcome(1_000_000) is not none {}
  expect fabric.probes_sent == 0
  expect fabric.send(packet).header.path == 0 and fabric.probes_sent == 1
  expect fabric.endings() == [(:delivered, 1_004_000)]
  expect fabric.reports_sent == 0 and fabric.probes_sent == 1
}

// ## Cuts that every leaf is told of

test "a cut loses the packet on the cable, even if it's repaired at once" {
  var fabric = with_spines(1)
  fabric.send(packet)
  (leaf, time) = each((0, 1000), (1, 3000))
  _ = fabric.next_outcome(time)
  fabric.set_cable_up(leaf, 0, false)
  fabric.set_cable_up(leaf, 0, true)
  expect fabric.next_outcome()?.fate == :lost(:link_failed)
}

test "a packet on a cut cable is lost when it would have come off, and one that meets a cut at once" {
  var fabric = with_spines(1)
  fabric.send(packet)
  (leaf, cut_at, lost_at) = each((0, 500, 2000), (1, 2500, 4000), (1, 500, 2000))
  _ = fabric.next_outcome(cut_at)
  fabric.set_cable_up(leaf, 0, false)
  receiver = copy fabric.leaves[1]
  expect fabric.endings() == [(:lost(:link_failed), lost_at)]
  expect fabric.leaves[1] == receiver
}

test "a flow goes around a cut further along its path" {
  var fabric = with_spines(2)
  path = fabric.send(packet).header.path
  fabric.set_cable_up(1, path, false)
  expect fabric.send(packet).reason == :failed_over
  expect fabric.next_outcome()?.fate == :lost(:link_failed)
  expect fabric.next_outcome()?.fate == :delivered
}

test "a path is live only when both of its cables are up" {
  var fabric = with_spines(1)
  for leaf in [0, 1] { fabric.set_cable_up(leaf, 0, false) }
  fabric.set_cable_up(0, 0, true)
  expect fabric.send(packet) fails :no_live_path(1)
  expect fabric.leaves[0].is_live(2, 0) and fabric.leaves[2].is_live(0, 0)
  fabric.set_cable_up(1, 0, true)
  expect fabric.leaves[0].is_live(1, 0) and fabric.leaves[1].is_live(0, 0)
}

test "repairing a cable that's up, or cutting another, disturbs no packet" {
  var fabric = with_spines(1)
  fabric.send(packet)
  fabric.set_cable_up(2, 0, false)
  _ = fabric.next_outcome(3000)
  fabric.set_cable_up(1, 0, true)
  expect fabric.endings() == [(:delivered, 4000)]
}

// ## Silent cuts

test "a silent cut loses the packet on the cable" {
  var fabric = with_spines(1)
  fabric.send(packet)
  (leaf, cut_at, lost_at) = each((0, 500, 2000), (1, 2500, 4000))
  _ = fabric.next_outcome(cut_at)
  fabric.cut_silently(leaf, 0)
  expect fabric.endings() == [(:lost(:link_failed), lost_at)] and fabric.leaves[0].is_live(1, 0)
}

test "a cable that's cut both ways is known to be down, whichever came first" {
  var fabric = with_spines(1)
  is_silent_first = each(false, true)
  if is_silent_first { fabric.cut_silently(0, 0) }
  fabric.set_cable_up(0, 0, false)
  if not is_silent_first { fabric.cut_silently(0, 0) }
  fabric.set_cable_up(1, 0, true)
  expect fabric.send(packet) fails :no_live_path(1)
}

test "a silently cut uplink gives no figure, and another cable's repair doesn't give it away" {
  var fabric = Fabric.new(watchful, (_, _) => Cable {})
  expect fabric.send(Packet { from: 0, to: 1, flow: 1, bytes: 25_000 }).header.path == 1
  while fabric.next_outcome(100_000) is not none {}
  fabric.cut_silently(0, 1)
  expect fabric.next_outcome(200_000) is none and fabric.reports_sent == 1

  decision = fabric.send(Packet { from: 0, to: 1, flow: 1 })
  expect decision.header.path == 1 and decision.reason == :continued
  expect fabric.next_outcome(200_000)?.fate == :lost(:link_failed)
  expect fabric.leaves[0].congestion(1, 1, now: 200_000) == 15

  fabric.set_cable_up(1, 1, false)
  expect not fabric.leaves[0].is_live(1, 1)
  fabric.set_cable_up(1, 1, true)
  expect fabric.leaves[0].is_live(1, 1) and fabric.leaves[1].is_live(0, 1)

  // The report never came, so the first packet's wait runs out.
  expect fabric.leaves[0].is_silent(1, 1, now: 1_000_000)
}

test "new flows keep off a silently cut path until a probe finds it repaired" {
  var fabric = Fabric.new(watchful, (_, _) => Cable {}), outcomes = List<Outcome>()
  var probe_times = List<Int>()
  fabric.cut_silently(1, 1)
  for now in 0..=3_200_000 by 100_000 {
    while fabric.next_outcome(now) is some(outcome) { outcomes.push(outcome) }
    if now == 2_500_000 { fabric.set_cable_up(1, 1, true) }
    if now % 200_000 == 0 { fabric.send(Packet { from: 0, to: 1, flow: u64(now) }) }
    probe_times.grow_to(fabric.probes_sent, now)
  }

  while fabric.next_outcome() is some(outcome) { outcomes.push(outcome) }
  lost = Fate.lost(:link_failed)
  expect outcomes.filter(it => it.header.path == 1).map(it => (it.sent_at, it.fate))
    == [(0, lost), (400_000, lost), (800_000, lost), (3_200_000, :delivered)]
  expect outcomes.size == 17 and outcomes.count(it => it.fate == :delivered) == 14
  expect probe_times == [1_000_000, 2_000_000, 3_000_000]
  expect fabric.probes_sent == 3 and fabric.reports_sent == 15
}

// ## Drains

test "a path is drained while either of its cables is" {
  var fabric = Fabric.new(Settings { leaves: 3, paths: 2 }, (_, _) => Cable {})
  for _ in 0..each(1, 2) { fabric.set_cable_drained(1, 1, true) }
  expect fabric.drained_pairs(1) == [(0, 1), (1, 2)]
  fabric.set_cable_drained(2, 1, true)
  fabric.set_cable_drained(1, 1, false)
  expect fabric.drained_pairs(1) == [(0, 2), (1, 2)] and fabric.drained_pairs(0).is_empty()

  for flow in 0..4 {
    fabric.send(Packet { from: 0, to: 2, flow: u64(flow), bytes: 1500 })
  }

  for _ in 0..4 {
    outcome = fabric.next_outcome()
    expect outcome?.fate == :delivered and outcome?.header.path == 0
  }
}

test "a path with both cables drained stays drained until the second drain ends" {
  var fabric = Fabric.new(plain, (_, _) => Cable {})
  for leaf in [0, 1] { fabric.set_cable_drained(leaf, 1, true) }
  for (leaf, is_drained) in [(0, true), (1, false)] {
    fabric.set_cable_drained(leaf, 1, false)
    expect fabric.leaves[0].is_drained(1, 1) == is_drained
    expect fabric.leaves[1].is_drained(0, 1) == is_drained
  }
}

test "a drained cable delivers the packet that's on it, and any that has no other way" {
  var fabric = with_spines(1)
  fabric.send(packet)
  fabric.set_cable_drained(each(0, 1), 0, true)
  fabric.send(Packet { ..packet, flow: 8 })
  expect fabric.endings() == [(:delivered, 4000), (:delivered, 5000)]
}

test "neither a cut nor a repair ends a cable's drain, and its end repairs nothing" {
  var fabric = with_spines(1)
  fabric.set_cable_drained(1, 0, true)
  for is_up in [false, true, false] {
    fabric.set_cable_up(1, 0, is_up)
    expect fabric.drained_pairs(0) == [(0, 1), (1, 2)]
  }

  fabric.set_cable_drained(1, 0, false)
  expect fabric.drained_pairs(0).is_empty()
  expect fabric.send(packet) fails :no_live_path(1)
}

test "a silent cut during a drain loses flows for just one silence time" {
  var fabric = Fabric.new(watchful, (_, _) => Cable {}), outcomes = List<Outcome>()
  fabric.set_cable_drained(1, 1, true)
  fabric.cut_silently(1, 0)
  for tag in 0..10_000 {
    fabric.send(Packet { from: 0, to: 1, flow: u64(tag), tag })
    while fabric.next_outcome((tag + 1) * 10_000) is some(outcome) { outcomes.push(outcome) }
  }

  expect outcomes.count(it => it.packet.tag < 100 and it.fate == :lost(:link_failed)) == 100
  expect outcomes.count(it => it.header.path == 1 and it.fate == :delivered) == 9900
}
