// Measures how busy a link is, for the switch that stamps the packets which cross it.
//
// It watches the rate and not the queue, so it sees a link filling up before any packet has to
// wait. But it forgets a burst after a window, though the link may take much longer to send it. So
// a switch stamps from `record_queued`, which counts the queue as well.

import ./units { Congestion, Interval, Nanos, max_congestion }

// A link's speed, in megabits a second.
pub type Mbps = Int where it >= 1

// This is 20 us at 10 Gb/s or more, and on a slower link, the time for the same 16 full packets.
// With a much shorter window, one packet makes a link look busy. With a much longer one, a link
// that has just filled still looks quiet, and more flowlets pile onto it.
pub fn default_window_ns(mbps: Mbps) -> Interval { max(20_000, 20_000 * 10_000 / mbps) }

// A moving average of the share of a link's capacity that's asked for.
pub type LinkMeter {
  pub readonly window_ns: Interval,
  load_per_byte: F64,
  decay_per_ns: F64,
  load: F64 = 0.0,
  updated_at: Nanos = 0,
}

// The average covers about the last window_ns, which should be long enough for a dozen packets.
pub fn LinkMeter.new(mbps: Mbps, window_ns: Interval? = none) -> LinkMeter {
  window = window_ns else default_window_ns(mbps)
  bytes_per_window = F64(mbps) * F64(window) / 8000.0
  LinkMeter {
    window_ns: window,
    load_per_byte: 1.0 / bytes_per_window,
    decay_per_ns: 1.0 / F64(window),
  }
}

// Counts a packet, and returns the link's congestion, including that packet. A packet with an
// earlier time than the previous one is counted as if it came with it.
pub fn LinkMeter.record(edit self, bytes: Size, now: Nanos) -> Congestion {
  if now > @updated_at {
    @load *= max(1.0 - F64(now - @updated_at) * @decay_per_ns, 0.0)
    @updated_at = now
  }

  @load += F64(bytes) * @load_per_byte

  // Rounds to the nearest level. A link that's asked for more than it can carry reads as full.
  (@load * F64(max_congestion) + 0.5).to_int_clamped(0, max_congestion)
}

// Counts a packet that has to wait this long in the link's queue, and returns its stamp. That's the
// worse of `record`'s figure and the share of a window that it waits, rounded down.
pub fn LinkMeter.record_queued(edit self, bytes: Size, wait_ns: Nanos, now: Nanos) -> Congestion {
  queued = max_congestion.mul_div(min(wait_ns, @window_ns), @window_ns, :floor) else never
  max(@record(bytes, now), queued)
}
