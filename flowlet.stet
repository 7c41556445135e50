// A data center forwarding layer that moves flows to less congested paths during their natural
// pauses. It learns about congestion from marks that returning traffic carries, and from the
// figures that a leaf is given for its own uplinks. With the two times in Settings on, it also
// reports marks that get no reply, and notices a path that has gone silent.
//
// The sender's Leaf gives each packet a Header, every switch on the way stamps it, and the
// receiver's Leaf reads it. Nothing here reads a clock or touches a network.
//
// This file has the settings, then the calls with their claims, and last the terms that those
// claims use. src/choice.stet has the choice of a path.

pub module

part proofs/choice

import ./src/choice { PathTable }
import ./src/congestion { CongestionTable }
import ./src/flowlets { FlowletTable }
import ./src/header as wire
import ./src/meter
import ./src/paths { Rotation }
import ./src/peer as peers { Peer }
import ./src/queue { Lane, LaneQueue }
import ./src/units
import ./src/waits as waiting { Wait }

// ## Types and settings

pub type BucketCount = flowlets.BucketCount
pub type Congestion = units.Congestion
pub type FadeStep = congestion.FadeStep
pub type Feedback = wire.Feedback
pub type FlowId = units.FlowId
pub type Header = wire.Header
pub type Interval = units.Interval
pub type Kind = wire.Kind
pub type LeafId = units.LeafId
pub type LinkMeter = meter.LinkMeter
pub type Mbps = meter.Mbps
pub type Nanos = units.Nanos
pub type PathCount = paths.PathCount
pub type PathId = units.PathId
pub type Reason = flowlets.Reason

pub const header_size = wire.header_size

pub type LeafCount = Int where 2 <= it <= units.max_leaves

pub data Settings {
  leaves: LeafCount,

  // The number of parallel paths between any two leaves.
  paths: PathCount,

  // How long a flow has to be idle before it may move. To keep packets in order, make this longer
  // than the greatest difference between two paths' delays, counting their queues.
  pause_ns: Interval = 500_000,

  // How long a recorded figure takes to lose one level. README.md says how to choose it.
  fade_step_ns: FadeStep = 500_000,

  // The size of the flowlet table for each other leaf. A bucket holds 7 flowlets in 128 bytes.
  buckets: BucketCount = 128,

  // How long a mark waits for a reply before it's sent back in a report. With none, it only waits.
  report_ns: Nanos? = none,

  // How long a path may go without feedback before it counts as silent. With none, it never does.
  // Make this longer than the other leaves' report time plus a round trip, counting queues.
  silence_ns: Interval? = none,
}

// The packet leaves by header.path.
pub data Decision { header: Header, reason: Reason }

// A call that's refused changes nothing.
pub type Refusal =
  | no_live_path(LeafId)
  | not_a_peer(LeafId)
  | unknown_path(PathId)
  | wrong_destination(LeafId)
  | time_went_back

pub Refusal is Shown {
  fn text(self) -> LogLine {
    match self {
      :no_live_path(leaf) => "every path to leaf {leaf} is down"
      :not_a_peer(leaf) => "leaf {leaf} isn't one of the fabric's other leaves"
      :unknown_path(path) => "the fabric has no path {path}"
      :wrong_destination(leaf) => "the packet is for leaf {leaf}, and not for this one"
      :time_went_back => "the time is earlier than one that the leaf was given before"
    }
  }
}

// ## A leaf and its calls

// The forwarding state of one leaf switch. It takes all its memory when it's made.
pub type Leaf {
  pub readonly id: LeafId,
  pub readonly settings: Settings,
  peers: List<Peer>,         // Indexed by LeafId. The leaf's own entry is unused.
  uplinks: CongestionTable,  // The first link of each path, which is the same for every peer.
  due_reports: LaneQueue,    // The owed marks, but for those whose reports were skipped.
  due_probes: LaneQueue,
  pub readonly latest_time: Nanos = 0,
}
  claim @peers.size == @settings.leaves
  claim every peer in @peers {
    peer.flowlets.is_made_for(@settings.buckets, @settings.pause_ns)
      and peer.paths.is_made_for(@settings.paths, @settings.fade_step_ns, @settings.silence_ns)
      and peer.marks.is_made_for(@settings.paths, @settings.fade_step_ns)
      and peer.owed.is_below(@settings.paths)
  }
  claim every peer in @peers {
    peer.paths.can_be_read_at(@latest_time) and peer.marks.can_be_read_at(@latest_time)
  }
  claim @uplinks.is_made_for(@settings.paths, @settings.fade_step_ns)
  claim @uplinks.can_be_read_at(@latest_time)
  claim @due_reports.is_made_for(
    if @settings.report_ns is none { 0 } else { @settings.leaves },
    @settings.paths,
  )
  claim @due_reports.is_all_due_by(@latest_time + (@settings.report_ns else 0))
  claim every lane: Lane {
    if @due_reports.has(lane) { @owes(lane.leaf, lane.path) }
  }
  claim @due_probes.is_made_for(
    if @settings.silence_ns is none { 0 } else { @settings.leaves },
    @settings.paths,
  )
  claim @due_probes.is_all_due_by(@latest_time)
  claim every lane: Lane {
    if @due_probes.has(lane) { @has_peer(lane.leaf) }
  }

  // What each call leaves alone. These also cover a method that's added later.
  claim every method {
    if fails { identical(self, old self) }
  }
  claim every method { @id == old @id and @settings == old @settings }
  claim every method { @latest_time >= old @latest_time }
  claim every method except [set_live] {
    every to: LeafId, path: PathId { @is_live(to, path) == (old self).is_live(to, path) }
  }
  claim every method except [set_drained] {
    every to: LeafId, path: PathId { @is_drained(to, path) == (old self).is_drained(to, path) }
  }
  claim every method except [receive] {
    every to: LeafId, path: PathId, time: Nanos {
      @returned(to, path, time) == (old self).returned(to, path, time)
        and @mark(to, path, time) == (old self).mark(to, path, time)
    }
  }
  claim every method except [record_uplink] {
    every path: PathId, time: Nanos { @uplink(path, time) == (old self).uplink(path, time) }
  }
  claim every method except [send] {
    every to: LeafId, path: PathId {
      @replies_ahead(to, path) == (old self).replies_ahead(to, path)
        and @ties_ahead(to, path) == (old self).ties_ahead(to, path)
    }
  }
  claim every method except [send] {
    every to in 0..@peers.size {
      identical(@peers[to].flowlets, (old self).peers[to].flowlets)
    }
  }
  claim every method except [send, receive, next_due] {
    every to: LeafId, path: PathId {
      @owes(to, path) == (old self).owes(to, path)
        and @report_time(to, path) == (old self).report_time(to, path)
        and @wait(to, path) == (old self).wait(to, path)
    }
  }
  claim every method except [send, next_due] {
    every to: LeafId, path: PathId {
      @has_probe_due(to, path) == (old self).has_probe_due(to, path)
    }
  }

// Makes a leaf whose paths are all live, undrained and idle.
pub fn Leaf.new(id: LeafId, settings: Settings) -> Leaf {
  require id < settings.leaves
  claim result.id == id and result.settings == settings and result.latest_time == 0
  claim every to: LeafId, path: PathId { result.is_live(to, path) == result.has_path(to, path) }
  claim every to: LeafId, path: PathId { not result.is_drained(to, path) }
  claim every to: LeafId, path: PathId, time: Nanos { result.recorded(to, path, time) == 0 }
  claim every to: LeafId, path: PathId {
    not result.owes(to, path)
      and result.wait(to, path) == Wait {}
      and not result.has_probe_due(to, path)
  }

  claim every to: LeafId, flow: FlowId, time: Nanos {
    not result.has_slot(to, flow, time) and not result.overflows(to, flow, time)
  }

  peers = List.filled_by(settings.leaves, peer => Peer {
    paths: PathTable.new(settings.paths, settings.fade_step_ns, settings.silence_ns),
    flowlets: FlowletTable.new(settings.buckets, settings.pause_ns),
    marks: CongestionTable.new(settings.paths, settings.fade_step_ns),
    // If these all began at 0, so would the first flowlet between every pair of leaves.
    ties: Rotation { next: (id + peer) % settings.paths },
  })

  Leaf {
    id,
    settings,
    peers,
    uplinks: CongestionTable.new(settings.paths, settings.fade_step_ns),
    due_reports: LaneQueue.new(
      if settings.report_ns is none { 0 } else { settings.leaves },
      settings.paths,
    ),
    due_probes: LaneQueue.new(
      if settings.silence_ns is none { 0 } else { settings.leaves },
      settings.paths,
    ),
  }
}

// Chooses the path for a packet that's entering the fabric, and makes its header.
pub fn Leaf.send(edit self, to: LeafId, flow: FlowId, now: Nanos) -> Decision fails Refusal {
  // A packet is sent whenever there's a live path, and only on a live path.
  spec is_reachable = any path: PathId { (old self).is_live(to, path) }

  claim succeeds == (is_reachable and now >= old @latest_time)
  claim if succeeds { (old self).is_live(to, result.header.path) }
  claim if succeeds { @latest_time == now }
  claim if succeeds {
    result.header.source == @id
      and result.header.destination == to
      and result.header.kind == :packet
  }

  // A flow keeps a live path that it's held to. Otherwise it takes a least congested candidate.
  claim every path: PathId {
    if succeeds and (old self).holds(to, flow, path, now) and (old self).is_live(to, path) {
      result.header.path == path
    }
  }

  claim if succeeds {
    match result.reason {
      :continued | :shared => (old self).holds(to, flow, result.header.path, now)
      :new_flowlet | :failed_over => {
        (old self).is_least_congested(to, result.header.path, now)
          and not (old self).loses_tie(to, result.header.path, now)
      }
    }
  }

  // So no flowlet starts on a drained path while a live one is neither drained nor silent.
  claim every path: PathId {
    if succeeds and result.reason is :new_flowlet | :failed_over {
      if @is_live(to, path)
          and not @is_drained(to, path)
          and not (old self).is_silent_at(to, path, now) {
        not @is_drained(to, result.header.path)
      }
    }
  }

  // A drain doesn't keep flowlets on silent paths when the drained one isn't silent.
  claim every path: PathId {
    if succeeds
        and result.reason is :new_flowlet | :failed_over
        and (old self).has_only_silent_undrained(to, now)
        and @is_live(to, path)
        and not (old self).is_silent_at(to, path, now) {
      not (old self).is_silent_at(to, result.header.path, now)
    }
  }

  // The reason hides no overflow or failure, and makes no failure up.
  claim if succeeds and result.reason == :continued { (old self).has_slot(to, flow, now) }
  claim if succeeds {
    (result.reason == :failed_over) == any path: PathId {
      (old self).holds(to, flow, path, now) and not (old self).is_live(to, path)
    }
  }

  // The flow is then held for a pause, and no other is let go early.
  claim if succeeds {
    @holds(to, flow, result.header.path, now + @settings.pause_ns - 1)
  }

  claim every leaf: LeafId, other: FlowId, path: PathId, time: Int {
    if (old self).holds(leaf, other, path, time) and now <= time < now + @settings.pause_ns {
      @holds(leaf, other, path, time) or not (old self).is_live(leaf, path)
    }
  }

  // Only a slot or an overflow holds a flow. Each takes a packet, and ends a pause after it.
  claim if succeeds and not (old self).overflows(to, flow, now) {
    result.reason != :shared
      and (result.reason == :new_flowlet) != (old self).has_slot(to, flow, now)
  }

  claim every leaf: LeafId, other: FlowId, time: Nanos {
    if @has_slot(leaf, other, time) and not (old self).has_slot(leaf, other, time) {
      leaf == to and other == flow and time < now + @settings.pause_ns
    }
  }

  claim every leaf: LeafId, other: FlowId, time: Nanos {
    if @overflows(leaf, other, time) and not (old self).overflows(leaf, other, time) {
      leaf == to
        and flowlets.share_bucket(other, flow, @settings.buckets)
        and (old self).is_full_for(to, flow, now)
        and time < now + @settings.pause_ns
    }
  }

  // A least congested candidate that's passed over moves up the line, unless it lost for silence.
  claim every leaf: LeafId, path: PathId {
    if succeeds and leaf == to and result.reason is :new_flowlet | :failed_over {
      if path != result.header.path
          and (old self).is_least_congested(to, path, now)
          and not (old self).loses_tie(to, path, now) {
        @ties_ahead(to, path) < (old self).ties_ahead(to, path)
      }
    } else {
      @ties_ahead(leaf, path) == (old self).ties_ahead(leaf, path)
    }
  }

  // The packet starts with no mark of its own, and takes back one that's owed, if there is one.
  // But on a silent path, with a report time, it takes none.
  claim if succeeds { result.header.congestion == 0 }
  claim if succeeds {
    if (old self).keeps_marks_off(to, result.header.path, now) {
      result.header.feedback is none
    } else if result.header.feedback is some(Feedback { path, congestion }) {
      (old self).owes(to, path) and congestion == (old self).mark(to, path, now)
    } else {
      every path: PathId { not (old self).owes(to, path) }
    }
  }

  claim every leaf: LeafId, path: PathId {
    if succeeds and leaf == to and result.header.feedback?.path == path {
      not @owes(leaf, path) and @report_time(leaf, path) is none
    } else {
      @owes(leaf, path) == (old self).owes(leaf, path)
        and @report_time(leaf, path) == (old self).report_time(leaf, path)
    }
  }

  // If it takes a mark, each that it leaves behind moves up the line. If not, all keep their turns.
  claim every leaf: LeafId, path: PathId {
    if succeeds and leaf == to and result.header.feedback is not none {
      not @owes(to, path) or @replies_ahead(to, path) < (old self).replies_ahead(to, path)
    } else {
      @replies_ahead(leaf, path) == (old self).replies_ahead(leaf, path)
    }
  }

  // It starts a wait on its own path alone, and then a probe is due wherever one is needed.
  claim every leaf: LeafId, path: PathId {
    @wait(leaf, path)
      == if succeeds and leaf == to and path == result.header.path {
        (old self).wait_after_sending(leaf, path, now)
      } else {
        (old self).wait(leaf, path)
      }
  }

  claim every leaf: LeafId, path: PathId {
    @has_probe_due(leaf, path)
      == ((old self).has_probe_due(leaf, path)
        or (succeeds and leaf == to and @needs_probe(to, path, now)))
  }

  // A new wait changes no figure yet.
  claim every path: PathId { @silence(to, path, now) == (old self).silence(to, path, now) }

  claim never allocates
  claim never panics

  @check_peer(to)
  @check_time(now)
  proof tables_choose_well(self, to, now)
  edit peer = @peers[to]
  if peer.paths.live.is_empty() { fail :no_live_path(to) }

  @latest_time = now
  route = peer.route(@uplinks, flow, now)
  var keeps_marks = false
  if edit peer.paths.waits is some(waits) {
    waits.start(route.path, now)
    @due_probes.join_all(to, waits.paths_to_probe(peer.paths.live, now), due: now)

    // A mark would likely be lost on a silent path, so it's kept if a report can take it instead.
    keeps_marks = @settings.report_ns is not none and waits.is_silent(route.path, now)
  }

  feedback = if keeps_marks { none } else { peer.next_feedback(now) }
  if feedback is some(taken) and @settings.report_ns is not none {
    @due_reports.leave(Lane.new(to, taken.path))
  }

  header = Header { source: @id, destination: to, path: route.path, feedback }
  Decision { header, reason: route.reason }
}

// Learns from the header of a packet that's leaving the fabric here. Its mark is kept to be sent
// back, unless it's a report's, and its feedback steers later flowlets.
pub fn Leaf.receive(edit self, header: Header, now: Nanos) fails Refusal {
  // It accepts just the headers that another leaf of this fabric could have sent here.
  claim succeeds
    == (header.destination == @id
      and @has_path(header.source, header.path)
      and (header.feedback?.path else 0) < @settings.paths
      and now >= old @latest_time)
  claim if succeeds { @latest_time == now }

  // Feedback becomes its path's returned figure, and loses a level in each step until it's 0.
  claim every later: Nanos {
    if succeeds and later >= now and header.feedback is some(feedback) {
      @returned(header.source, feedback.path, later) == @faded(feedback.congestion, later - now)
    }
  }

  // No other path's figure changes.
  claim every to: LeafId, path: PathId, time: Nanos {
    (to == header.source and header.feedback?.path == path)
      or @returned(to, path, time) == (old self).returned(to, path, time)
  }

  // Feedback ends its own path's wait and silence, and no other's.
  claim every to: LeafId, path: PathId {
    @wait(to, path)
      == if succeeds and to == header.source and header.feedback?.path == path {
        Wait {}
      } else {
        (old self).wait(to, path)
      }
  }

  // Unless it's a report, the header's mark is owed to its source, and fades in the same way. It
  // doesn't put off a report that's to come. No other mark changes.
  claim every from: LeafId, path: PathId, time: Nanos {
    if succeeds and from == header.source and path == header.path and header.kind != :report {
      @owes(from, path)
        and (@settings.report_ns is none
          or @report_time(from, path)
            == ((old self).report_time(from, path) else now + (@settings.report_ns else 0)))
        and (time < now or @mark(from, path, time) == @faded(header.congestion, time - now))
    } else {
      @owes(from, path) == (old self).owes(from, path)
        and @report_time(from, path) == (old self).report_time(from, path)
        and @mark(from, path, time) == (old self).mark(from, path, time)
    }
  }

  claim never allocates
  claim never panics

  if header.destination != @id { fail :wrong_destination(header.destination) }
  @check_peer(header.source)
  @check_path(header.path)
  if header.feedback is some(feedback) { @check_path(feedback.path) }
  @check_time(now)

  @latest_time = now
  edit peer = @peers[header.source]
  if header.kind is not :report {
    peer.keep_mark(header.path, header.congestion, now)
    if @settings.report_ns is some(report_ns) {
      @due_reports.join(Lane.new(header.source, header.path), due: now + report_ns)
    }
  }

  if header.feedback is some(feedback) {
    peer.paths.record(feedback.path, feedback.congestion, now)
  }
}

// Returns the oldest report that's due, to any leaf, or else the oldest probe. Send it by its path,
// with no payload, and call this again until it returns none.
pub fn Leaf.next_due(edit self, now: Nanos) -> Header? fails Refusal {
  claim succeeds == (now >= old @latest_time)
  claim if succeeds { @latest_time == now }

  // What it gives is unmarked, goes by a live path, and was due.
  claim if succeeds and result is some(header) {
    header.source == @id and header.congestion == 0 and @is_live(header.destination, header.path)
  }

  claim if succeeds and result is some(Header { destination: to, path, feedback, kind, .. }) {
    if feedback is some(Feedback { path: about, congestion }) {
      kind == :report
        and (old self).can_report(to, about, now)
        and (old self).owes(to, about)
        and congestion == (old self).mark(to, about, now)
        and (path == about
          or (not @is_live(to, about) and every other in 0..path { not @is_live(to, other) }))
    } else {
      kind == :probe and (old self).can_probe(to, path, now)
    }
  }

  // It only gives a probe if no report can go, and only gives nothing if no probe can either.
  claim every to: LeafId, path: PathId {
    if succeeds and (old self).can_report(to, path, now) { result?.kind == :report }
  }

  claim every to: LeafId, path: PathId {
    if succeeds and (old self).can_probe(to, path, now) { result is not none }
  }

  // A report uses its mark up. Any other mark stays, and only loses its report if no path is live.
  claim every to: LeafId, path: PathId {
    if succeeds
        and result is some(header)
        and header.destination == to
        and header.feedback?.path == path {
      not @owes(to, path) and @report_time(to, path) is none
    } else {
      @owes(to, path) == (old self).owes(to, path)
        and @keeps_or_skips_report(old self, to, path, now)
    }
  }

  // Asking makes no probe due.
  claim every to: LeafId, path: PathId {
    if @has_probe_due(to, path) { (old self).has_probe_due(to, path) }
  }

  // A probe starts a wait on its own path. Any other that could go is still due.
  claim every to: LeafId, path: PathId {
    if succeeds and result == Header { source: @id, destination: to, path, kind: :probe } {
      @wait(to, path) == (old self).wait_after_sending(to, path, now)
        and not @has_probe_due(to, path)
    } else {
      @wait(to, path) == (old self).wait(to, path)
        and @can_probe(to, path, now) == (old self).can_probe(to, path, now)
    }
  }

  claim never allocates
  claim never panics

  @check_time(now)

  @latest_time = now
  while @due_reports.take_due(now) is some(lane) {
    invariant every other: Lane {
      if @due_reports.has(other) {
        (old @due_reports).has(other) and @due_reports.due(other) == (old @due_reports).due(other)
      } else {
        not (old @due_reports).has(other)
          or ((old @due_reports).due(other) <= now and @peers[other.leaf].paths.live.is_empty())
      }
    }

    live = @peers[lane.leaf].paths.live
    path: PathId = if live.has(lane.path) { lane.path } else { live.least() else continue }
    feedback = @peers[lane.leaf].take_mark(lane.path, now)
    return Header { source: @id, destination: lane.leaf, path, feedback, kind: :report }
  }

  while @due_probes.take_due(now) is some(lane) {
    invariant every other: Lane {
      if @due_probes.has(other) {
        (old @due_probes).has(other) and @due_probes.due(other) <= now
      } else {
        not (old self).can_probe(other.leaf, other.path, now)
      }
    }

    edit table = @peers[lane.leaf].paths
    if table.live.has(lane.path)
        and edit table.waits is some(waits)
        and waits.needs_probe(lane.path, now) {
      waits.start(lane.path, now)
      return Header { source: @id, destination: lane.leaf, path: lane.path, kind: :probe }
    }
  }

  none
}

// Gives a figure for the first link of a path, which is the same link for every destination. It
// steers later flowlets, and is never sent to another leaf.
pub fn Leaf.record_uplink(edit self, path: PathId, congestion: Congestion, now: Nanos)
    fails Refusal {
  claim succeeds == (path < @settings.paths and now >= old @latest_time)
  claim if succeeds { @latest_time == now }

  // It replaces that uplink's figure, and loses a level in each step until it's 0.
  claim every later: Nanos {
    if succeeds and later >= now { @uplink(path, later) == @faded(congestion, later - now) }
  }

  // No other uplink's figure changes.
  claim every other: PathId, time: Nanos {
    other == path or @uplink(other, time) == (old self).uplink(other, time)
  }

  claim never allocates
  claim never panics

  @check_path(path)
  @check_time(now)

  @latest_time = now
  @uplinks.record(path, congestion, now)
}

// Says whether a path to another leaf works. Each flow on a dead path moves at its next packet.
pub fn Leaf.set_live(edit self, to: LeafId, path: PathId, is_live: Bool) fails Refusal {
  claim succeeds == @has_path(to, path)
  claim if succeeds { @is_live(to, path) == is_live }
  claim every leaf: LeafId, other: PathId {
    (leaf, other) == (to, path) or @is_live(leaf, other) == (old self).is_live(leaf, other)
  }

  claim @latest_time == old @latest_time
  claim never allocates
  claim never panics

  @check_peer(to)
  @check_path(path)
  if is_live { @peers[to].paths.live.add(path) } else { @peers[to].paths.live.remove(path) }
}

pub fn Leaf.is_live(self, to: LeafId, path: PathId) -> Bool {
  @has_peer(to) and @peers[to].paths.live.has(path)
}

// Drains a path to another leaf, or ends its drain. Each flow on a drained path moves at its next
// pause, unless every live path is drained or silent. This doesn't change whether the path is live.
pub fn Leaf.set_drained(edit self, to: LeafId, path: PathId, is_drained: Bool) fails Refusal {
  claim succeeds == @has_path(to, path)
  claim if succeeds { @is_drained(to, path) == is_drained }
  claim every leaf: LeafId, other: PathId {
    (leaf, other) == (to, path) or @is_drained(leaf, other) == (old self).is_drained(leaf, other)
  }

  claim every leaf: LeafId, other: PathId, time: Nanos {
    @recorded(leaf, other, time) == (old self).recorded(leaf, other, time)
  }

  claim @latest_time == old @latest_time
  claim never allocates
  claim never panics

  @check_peer(to)
  @check_path(path)
  if is_drained {
    @peers[to].paths.drained.add(path)
  } else {
    @peers[to].paths.drained.remove(path)
  }
}

pub fn Leaf.is_drained(self, to: LeafId, path: PathId) -> Bool {
  @has_peer(to) and @peers[to].paths.drained.has(path)
}

// The recorded congestion of a path to another leaf: the worse of its uplink's figure and its
// returned one, after fading. That's the latest to come back, or 15 from when a wait last ran out.
pub fn Leaf.congestion(self, to: LeafId, path: PathId, now: Nanos) -> Congestion fails Refusal {
  claim succeeds == (@has_path(to, path) and now >= @latest_time)
  claim if succeeds { result == @recorded(to, path, now) }
  claim never panics

  @check_peer(to)
  @check_path(path)
  @check_time(now)
  @peers[to].paths.congestion(@uplinks, path, now)
}

// Whether a wait for feedback about this path has run out, and its figure has neither faded nor
// been replaced. A silent path stays live.
pub fn Leaf.is_silent(self, to: LeafId, path: PathId, now: Nanos) -> Bool fails Refusal {
  claim succeeds == (@has_path(to, path) and now >= @latest_time)
  claim if succeeds { result == @is_silent_at(to, path, now) }
  claim never panics

  @check_peer(to)
  @check_path(path)
  @check_time(now)
  @peers[to].paths.is_silent(path, now)
}

// ## Helpers

// Lets the simulator look ahead without moving the leaf's time on.
internal fn Leaf.is_report_due(self, now: Nanos) -> Bool {
  @due_reports.front_due() is some(due) and due <= now
}

fn Leaf.has_peer(self, leaf: LeafId) -> Bool { leaf < @peers.size and leaf != @id }

fn Leaf.check_peer(self, leaf: LeafId) {
  if not @has_peer(leaf) { fail Refusal.not_a_peer(leaf) }
}

fn Leaf.check_path(self, path: PathId) {
  if path >= @settings.paths { fail Refusal.unknown_path(path) }
}

// A packet with an earlier time would cut its flowlet short, and let the flow move too soon.
fn Leaf.check_time(self, now: Nanos) {
  if now < @latest_time { fail Refusal.time_went_back }
}

// ## Terms for paths
//
// The claims are written in the terms from here on, which are never compiled.

// Whether the fabric has this path from here, be it live or dead.
pub spec fn Leaf.has_path(self, to: LeafId, path: PathId) -> Bool {
  to < @settings.leaves and to != @id and path < @settings.paths
}

// Whether any path to this leaf is live.
pub spec fn Leaf.can_reach(self, to: LeafId) -> Bool {
  any path: PathId { @is_live(to, path) }
}

// ## Terms for flowlets

// Whether a packet of this flow at this time would be part of a flowlet on this path.
pub spec fn Leaf.holds(self, to: LeafId, flow: FlowId, path: PathId, time: Int) -> Bool {
  @has_peer(to) and @peers[to].flowlets.holds(flow, path, time)
}

// Whether this flow has a flowlet of its own under way.
pub spec fn Leaf.has_slot(self, to: LeafId, flow: FlowId, time: Nanos) -> Bool {
  @has_peer(to) and @peers[to].flowlets.has_slot(flow, time)
}

// Whether this flow's bucket has a shared flowlet under way.
pub spec fn Leaf.overflows(self, to: LeafId, flow: FlowId, time: Nanos) -> Bool {
  @has_peer(to) and @peers[to].flowlets.overflows(flow, time)
}

// Whether seven other flows of this flow's bucket have flowlets under way.
pub spec fn Leaf.is_full_for(self, to: LeafId, flow: FlowId, time: Nanos) -> Bool {
  any seven: [FlowId; 7] {
    flowlets.crowd_out(seven, flow, @settings.buckets)
      and every other in seven { @has_slot(to, other, time) }
  }
}

// ## Terms for a path's figures

// What's left of a figure after this many nanoseconds.
pub spec fn Leaf.faded(self, figure: Int, age: Int) -> Int {
  max(figure - age / @settings.fade_step_ns, 0)
}

// The latest figure that was given for a path's first link, after fading.
pub spec fn Leaf.uplink(self, path: PathId, now: Nanos) -> Int { @uplinks.level(path, now) }

// The latest figure that a leaf has sent back for this path to it, after fading.
pub spec fn Leaf.returned(self, to: LeafId, path: PathId, now: Nanos) -> Int {
  if @has_peer(to) { @peers[to].paths.returned.level(path, now) } else { 0 }
}

// The 15 from this path's latest wait to have run out, after fading, or 0 if feedback has come
// since.
pub spec fn Leaf.silence(self, to: LeafId, path: PathId, now: Nanos) -> Int {
  if @has_peer(to) { @peers[to].paths.silence(path, now) } else { 0 }
}

// A path's recorded congestion, which is the worst of those three.
pub spec fn Leaf.recorded(self, to: LeafId, path: PathId, now: Nanos) -> Int {
  max(max(@uplink(path, now), @returned(to, path, now)), @silence(to, path, now))
}

// ## Terms for the choice of a path

// Whether some live paths aren't drained, and all of those are silent.
pub spec fn Leaf.has_only_silent_undrained(self, to: LeafId, now: Nanos) -> Bool {
  (any path: PathId { @is_live(to, path) and not @is_drained(to, path) }) and every path: PathId {
    if @is_live(to, path) and not @is_drained(to, path) { @is_silent_at(to, path, now) }
  }
}

// A standby is a live, drained path that isn't silent.
pub spec fn Leaf.is_standby(self, to: LeafId, path: PathId, now: Nanos) -> Bool {
  @is_live(to, path) and @is_drained(to, path) and not @is_silent_at(to, path, now)
}

// Whether a flowlet may start on this path. If the drains leave only silent paths and there's a
// standby, it's a standby. Otherwise it's live, and is only drained if all live ones are.
pub spec fn Leaf.is_candidate(self, to: LeafId, path: PathId, now: Nanos) -> Bool {
  if @has_only_silent_undrained(to, now) and any other: PathId { @is_standby(to, other, now) } {
    return @is_standby(to, path, now)
  }

  @is_live(to, path)
    and (not @is_drained(to, path) or every other: PathId {
      if @is_live(to, other) { @is_drained(to, other) }
    })
}

// Whether this path is a candidate, and no other is less congested.
pub spec fn Leaf.is_least_congested(self, to: LeafId, path: PathId, now: Nanos) -> Bool {
  @is_candidate(to, path, now) and every other: PathId {
    if @is_candidate(to, other, now) { @recorded(to, path, now) <= @recorded(to, other, now) }
  }
}

// Whether this path is silent, and a candidate that's no more congested isn't.
pub spec fn Leaf.loses_tie(self, to: LeafId, path: PathId, now: Nanos) -> Bool {
  @is_silent_at(to, path, now) and any other: PathId {
    @is_candidate(to, other, now)
      and not @is_silent_at(to, other, now)
      and @recorded(to, other, now) <= @recorded(to, path, now)
  }
}

// How many other paths can win a tie before this one does.
pub spec fn Leaf.ties_ahead(self, to: LeafId, path: PathId) -> Int {
  if @has_peer(to) { @peers[to].ties.ahead_of(path, @settings.paths) } else { 0 }
}

// ## Terms for marks and replies

// The mark on the latest packet to come from a leaf by this path, after fading.
pub spec fn Leaf.mark(self, from: LeafId, path: PathId, now: Nanos) -> Int {
  if @has_peer(from) { @peers[from].marks.level(path, now) } else { 0 }
}

// Whether that mark has yet to be sent back.
pub spec fn Leaf.owes(self, to: LeafId, path: PathId) -> Bool {
  @has_peer(to) and @peers[to].owed.has(path)
}

// How many other paths' marks can be taken back by replies before this one's.
pub spec fn Leaf.replies_ahead(self, to: LeafId, path: PathId) -> Int {
  if @has_peer(to) { @peers[to].replies.ahead_of(path, @settings.paths) } else { 0 }
}

// Whether a packet on this path has to go without feedback.
pub spec fn Leaf.keeps_marks_off(self, to: LeafId, path: PathId, now: Nanos) -> Bool {
  @settings.report_ns is not none and @is_silent_at(to, path, now)
}

// ## Terms for reports

// When the report of this path's mark falls due, if it's to have one.
pub spec fn Leaf.report_time(self, to: LeafId, path: PathId) -> Int? {
  lane = Lane.new(to, path)
  if @due_reports.has(lane) { @due_reports.due(lane) } else { none }
}

// Whether that report is due, and has a live path to take.
pub spec fn Leaf.can_report(self, to: LeafId, path: PathId, now: Nanos) -> Bool {
  @report_time(to, path) is some(time) and time <= now and @can_reach(to)
}

// Whether that report's time is as it was before, or it was due and had no live path to take.
pub spec fn Leaf.keeps_or_skips_report(
  self,
  before: Leaf,
  to: LeafId,
  path: PathId,
  now: Nanos,
) -> Bool {
  @report_time(to, path) == before.report_time(to, path)
    or (@report_time(to, path) is none
      and not @can_reach(to)
      and before.report_time(to, path) is some(time)
      and time <= now)
}

// ## Terms for waits, silence and probes

// What has gone unanswered on this path since its latest feedback.
internal spec fn Leaf.wait(self, to: LeafId, path: PathId) -> Wait {
  if @has_peer(to) { @peers[to].paths.wait(path) } else { Wait {} }
}

// The same, once a packet or a probe has been sent on it.
internal spec fn Leaf.wait_after_sending(self, to: LeafId, path: PathId, now: Nanos) -> Wait {
  wait = @wait(to, path)
  silence_ns = @settings.silence_ns else return wait
  wait.after_sending(now, silence_ns, @settings.fade_step_ns)
}

// Whether a wait has run out, and neither feedback nor fading has ended the silence since.
pub spec fn Leaf.is_silent_at(self, to: LeafId, path: PathId, now: Nanos) -> Bool {
  now < @wait(to, path).silence_end(now, @settings.fade_step_ns)
}

// Whether this path is live and silent, with no wait running.
pub spec fn Leaf.needs_probe(self, to: LeafId, path: PathId, now: Nanos) -> Bool {
  @is_live(to, path) and @is_silent_at(to, path, now) and not @wait(to, path).is_running(now)
}

// Whether a probe of this path is in line, even if it's no longer needed.
pub spec fn Leaf.has_probe_due(self, to: LeafId, path: PathId) -> Bool {
  @due_probes.has(Lane.new(to, path))
}

// Whether one is in line and is still needed.
pub spec fn Leaf.can_probe(self, to: LeafId, path: PathId, now: Nanos) -> Bool {
  @has_probe_due(to, path) and @needs_probe(to, path, now)
}
