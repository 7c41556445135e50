// A simulated data center, in which a cable joins every leaf switch to every spine switch. Path n
// between two leaves is the one through spine n.
//
// The leaves are the package's real ones. The caller plays the servers: it sends packets, lets time
// pass, and sends the replies that carry feedback. The leaves' own reports and probes go as they
// fall due. The same calls always give the same run.

pub module

import ./flowlet { Decision, FlowId, Header, Leaf, LeafId, Nanos, PathId, Refusal, Settings }
import ./src/link as links { Link }

pub type Cable = links.Cable
pub type Loss = links.Loss

// The fabric doesn't read the tag, which can be a sequence number or an index into your own data.
pub data Packet { from: LeafId, to: LeafId, flow: FlowId, bytes: u32 = 1500, tag: Int = 0 }

pub type Fate = delivered | lost(Loss)

// What became of a packet. Each one that `send` accepts has exactly one outcome.
pub data Outcome { packet: Packet, fate: Fate, header: Header, sent_at: Nanos, ended_at: Nanos }

type Direction = to_spine | to_leaf

// A packet's next event: it comes off a link, or it's reported as having failed to get on one.
type Stage = crossing(Direction) | dropped(Loss)

// A report or a probe has no packet of the caller's.
type Trip { number: Int, packet: Packet?, header: Header, sent_at: Nanos }

const report_or_probe_bytes: u32 = 64

// A time at which a leaf may have a report to send.
type Alarm { due: Nanos, leaf: LeafId }

type Event { due: Nanos, stage: Stage, link_failures: Int, trip: Trip }

// What the leaves can be told of a cable. A path is in a condition while either of its cables is.
type Condition = down | drained

pub type Fabric {
  pub readonly settings: Settings,
  pub readonly leaves: List<Leaf>,
  pub readonly now: Nanos = 0,
  pub readonly reports_sent: Int = 0,
  pub readonly probes_sent: Int = 0,
  links: List<Link>,
  known: List<[Bool; 2]>,  // Which conditions the leaves have been told that each cable is in.
  events: Heap<Event> = Heap(),
  alarms: Deque<Alarm> = Deque(),  // All are set for the same time ahead, so they stay in order.
  trips_begun: Int = 0,  // Numbers the trips, to order the events that share a nanosecond.
}

// Calls cable_between with each leaf and spine, so that cables can differ.
pub fn Fabric.new(settings: Settings, cable_between: fn(LeafId, PathId) -> Cable) -> Fabric {
  var both_ways = List<Link>()
  for leaf in 0..settings.leaves {
    for spine in 0..settings.paths { both_ways.grow_by(2, Link.new(cable_between(leaf, spine))) }
  }

  leaves = List.filled_by(settings.leaves, id => Leaf.new(id, settings))
  known = List.filled(settings.leaves * settings.paths, [false, false])
  Fabric { settings, leaves, links: both_ways, known }
}

// Hands a packet to its leaf, at the current time.
pub fn Fabric.send(edit self, packet: Packet) -> ignorable Decision fails Refusal {
  if packet.from >= @leaves.size { fail :not_a_peer(packet.from) }
  decision = @leaves[packet.from].send(packet.to, packet.flow, @now)
  @launch(packet, decision.header)
  if @settings.silence_ns is not none { @send_due(packet.from) }
  decision
}

// Runs until a packet is delivered or lost. If that doesn't happen by the deadline, it moves the
// clock on to the deadline and returns none. With no deadline, none means that the fabric is empty.
pub fn Fabric.next_outcome(edit self, deadline: Nanos? = none) -> Outcome? {
  loop {
    if not @alarms.is_empty() { @ring_alarms(deadline) }
    event = @pop_event(deadline) else break
    @now = event.due
    fate = @handle(event) else continue
    Trip { packet: some(packet), header, sent_at, .. } = event.trip else continue
    return Outcome { packet, fate, header, sent_at, ended_at: @now }
  }

  if deadline is some(time) { @now = max(@now, time) }
  none
}

// Cuts or repairs a cable. A cut loses the packets that are on it. Every leaf knows at once.
pub fn Fabric.set_cable_up(edit self, leaf: LeafId, spine: PathId, is_up: Bool) {
  require leaf < @settings.leaves, spine < @settings.paths

  for direction in Direction.all { @link(leaf, spine, direction).set_up(is_up) }
  @tell_leaves(leaf, spine, :down, applies: not is_up)
}

// Cuts a cable, and tells no leaf. `set_cable_up` repairs it.
pub fn Fabric.cut_silently(edit self, leaf: LeafId, spine: PathId) {
  require leaf < @settings.leaves, spine < @settings.paths

  for direction in Direction.all { @link(leaf, spine, direction).set_up(false) }
}

// Drains a cable, or ends its drain. Every leaf knows at once, and the cable goes on working.
pub fn Fabric.set_cable_drained(edit self, leaf: LeafId, spine: PathId, is_drained: Bool) {
  require leaf < @settings.leaves, spine < @settings.paths

  @tell_leaves(leaf, spine, :drained, applies: is_drained)
}

// Records whether a cable is in a condition, and has both ends of each of its paths follow.
fn Fabric.tell_leaves(edit self, leaf: LeafId, spine: PathId, condition: Condition, applies: Bool) {
  @is_known(leaf, spine, condition) = applies
  for other in 0..@settings.leaves {
    if other == leaf { continue }
    applies_to_path = applies or @is_known(other, spine, condition)
    for (from, to) in [(leaf, other), (other, leaf)] {
      match condition {
        :down => @leaves[from].set_live(to, spine, not applies_to_path)
        :drained => @leaves[from].set_drained(to, spine, applies_to_path)
      } catch _ {
        panic("all leaves have these settings")
      }
    }
  }
}

// Sends the reports that fall due by the deadline, and no later than the next event.
fn Fabric.ring_alarms(edit self, deadline: Nanos?) {
  while @alarms.first() is some(Alarm { due, leaf }) {
    if due > (deadline else due) or due > (@events.peek()?.due else due) { return }
    @alarms.pop_front()

    // If its mark has gone back already, the clock has no reason to move.
    if @leaves[leaf].is_report_due(due) {
      @now = due
      @send_due(leaf)
    }
  }
}

fn Fabric.send_due(edit self, leaf: LeafId) {
  loop {
    due = @leaves[leaf].next_due(@now) catch _ { panic("the fabric's clock doesn't go back") }
    header = due else return
    if header.kind is :report { @reports_sent += 1 } else { @probes_sent += 1 }
    @launch(none, header)
  }
}

fn Fabric.launch(edit self, packet: Packet?, header: Header) {
  @trips_begun += 1
  @forward(Trip { number: @trips_begun, packet, header, sent_at: @now }, :to_spine)
}

// Puts a packet on its next link.
fn Fabric.forward(edit self, take trip: Trip, direction: Direction) {
  now = @now
  edit link = @link_for(trip.header, direction)
  var stage = Stage.crossing(direction)
  bytes = trip.packet?.bytes else report_or_probe_bytes
  due = link.carry(edit trip.header, bytes, now) catch loss {
    stage = :dropped(loss)
    now
  }

  event = Event { due, stage, link_failures: link.failures, trip }

  // A header starts unmarked, so on its first link its mark is just that link's stamp. A cut
  // cable has none to give.
  if direction is :to_spine and link.is_up {
    Header { source, path, congestion, .. } = event.trip.header
    @leaves[source].record_uplink(path, congestion, now) catch _ {
      panic("this leaf has just chosen the path")
    }
  }

  @events.push(event, is_sooner)
}

// Returns none if the packet has further to go.
fn Fabric.handle(edit self, event: Event) -> Fate? {
  header = event.trip.header
  match event.stage {
    :dropped(loss) => :lost(loss)
    :crossing(direction) if @link_for(header, direction).failures != event.link_failures => {
      :lost(:link_failed)
    }
    :crossing(:to_spine) => {
      @forward(event.trip, :to_leaf)
      none
    }
    :crossing(:to_leaf) => {
      @leaves[header.destination].receive(header, @now) catch _ {
        panic("a leaf of this fabric made the header")
      }

      if @settings.report_ns is some(report_ns) and Nanos.of(@now + report_ns) is some(due) {
        @alarms.push_back(Alarm { due, leaf: header.destination })
      }

      :delivered
    }
  }
}

fn Fabric.pop_event(edit self, deadline: Nanos?) -> Event? {
  if deadline is some(time) and (try @events.peek()).due > time { return none }
  @events.pop(is_sooner)
}

fn is_sooner(a: Event, b: Event) -> Bool { (a.due, a.trip.number) < (b.due, b.trip.number) }

fn Fabric.link_for(self, header: Header, direction: Direction) -> edit Link {
  leaf = if direction is :to_spine { header.source } else { header.destination }
  @link(leaf, header.path, direction)
}

fn Fabric.link(self, leaf: LeafId, spine: PathId, direction: Direction) -> edit Link {
  @links[(leaf * @settings.paths + spine) * 2 + Int(direction)]
}

fn Fabric.is_known(self, leaf: LeafId, spine: PathId, condition: Condition) -> edit Bool {
  @known[leaf * @settings.paths + spine][Int(condition)]
}
