// One direction of a simulated cable: a queue that sends packets in order, and stamps each one.

import ./header { Header }
import ./meter { LinkMeter, Mbps, default_window_ns }
import ./units { Interval, Nanos, max_congestion }

pub data Cable {
  mbps: Mbps = 10_000,

  // How long a signal takes from one end to the other.
  delay_ns: Nanos = 1000,

  // The depth of the queue. A packet that would have to wait longer is dropped.
  max_wait_ns: Nanos = 200_000,

  // The time over which congestion is averaged. By default, it suits the cable's speed.
  meter_window_ns: Interval? = none,
}

fn Cable.window(self) -> Interval { @meter_window_ns else default_window_ns(@mbps) }

// A packet is out of time if it would arrive later than a Nanos can count.
pub type Loss = queue_full | link_failed | out_of_time

pub type Link {
  cable: Cable,
  meter: LinkMeter,
  pub readonly is_up: Bool = true,

  // When the queue will be empty, rounded up, and how much more could be sent by then. Without
  // that, rounding would slow a fast link down. At 1 Mb/s, a millibit takes a nanosecond.
  busy_until: Nanos = 0,
  spare_millibits: Int = 0,

  // If this changes while a packet is on the link, the packet is lost.
  pub readonly failures: Int = 0,
}
  claim 0 <= @spare_millibits < @cable.mbps
  claim @meter.window_ns == @cable.window()

pub fn Link.new(cable: Cable) -> Link {
  Link { cable, meter: LinkMeter.new(cable.mbps, cable.window()) }
}

// Stamps and queues a packet, and returns the time at which all of it reaches the far end.
pub fn Link.carry(edit self, edit header: Header, bytes: u32, now: Nanos) -> Nanos fails Loss {
  // The stamp is the worse of the meter's figure and the share of a window that the packet waits,
  // rounded down. Any less would hide a jam, and any more would steer flows off a quiet path.
  spec levels_waited = max_congestion * (old @busy_until - now) / (old @cable).window()
  spec stamp = max(figure_after(old @meter, bytes, now), min(levels_waited, max_congestion))

  claim if succeeds { old @is_up }
  claim header.congestion == max(old header.congestion, if old @is_up { stamp } else { 0 })
  claim header == Header { ..old header, congestion: header.congestion }
  claim never panics

  if not @is_up { fail :link_failed }

  // A packet that's about to be dropped still counts, since it shows the demand for the link.
  start = max(now, @busy_until)
  header.stamp(@meter.record_queued(bytes, start - now, now))
  if start - now > @cable.max_wait_ns { fail :queue_full }

  millibits = Int(bytes) * 8000 - if start > now { @spare_millibits } else { 0 }
  sent_at = Nanos.of(start + millibits.ceil_div(@cable.mbps)) else fail :out_of_time
  arrival = Nanos.of(sent_at + @cable.delay_ns) else fail :out_of_time
  @busy_until = sent_at
  @spare_millibits = (-millibits).floor_mod(@cable.mbps)
  arrival
}

// Taking a link down empties its queue.
pub fn Link.set_up(edit self, is_up: Bool) {
  @is_up = is_up
  if not is_up {
    @failures += 1
    @busy_until = 0
  }
}

// What a meter reads once it has counted this packet.
spec fn figure_after(meter: LinkMeter, bytes: u32, now: Nanos) -> Int {
  var counted = meter
  counted.record(bytes, now)
}
