// This sends one byte in a nanosecond.
const cable = Cable { mbps: 8000, delay_ns: 5, max_wait_ns: 100 }

fn Link.arrival(edit self, bytes: u32, now: Nanos) -> Nanos {
  var header = Header { source: 0, destination: 1, path: 0 }
  @carry(edit header, bytes, now)
}

test "packets wait their turn, and one that would wait too long is dropped" {
  var link = Link.new(cable)
  expect link.arrival(100, now: 0) == 105
  expect link.arrival(10, now: 0) == 115
  expect link.arrival(1, now: 9) fails :queue_full
  expect link.arrival(1, now: 10) == 116
  expect link.arrival(1, now: 500) == 506
}

test "a link that's down carries nothing, and comes back with an empty queue" {
  var link = Link.new(cable)
  _ = link.arrival(1000, now: 0)
  link.set_up(false)
  expect link.arrival(1, now: 1) fails :link_failed
  link.set_up(true)
  expect link.arrival(1, now: 2) == 8
}

test "a packet's sending time is rounded up to a whole nanosecond" {
  (mbps, bytes, sending_ns) = each((10_000, 64, 52), (10_000, 65, 52), (400_000, 1, 1), (1, 0, 0))
  var link = Link.new(Cable { mbps, delay_ns: 0 })
  expect link.arrival(u32(bytes), now: 0) == sending_ns
}

// The mark that a packet leaves with.
fn Link.mark(edit self, bytes: u32, now: Nanos) -> Int {
  var header = Header { source: 0, destination: 1, path: 0 }
  _ = @carry(edit header, bytes, now)
  header.congestion
}

test "a mark is the share of its own cable's speed that's asked for" {
  (mbps, level) = each((1000, 12), (4000, 3), (100_000, 0))
  var link = Link.new(Cable { mbps, meter_window_ns: 15_000 })
  expect link.mark(1500, now: 0) == level
}

test "a link averages its load over its cable's window" {
  (window, at_first, later) = each((1000, 12, 0), (2000, 6, 3), (4000, 3, 2))
  var link = Link.new(Cable { ..cable, meter_window_ns: window })
  expect link.mark(800, now: 0) == at_first
  expect link.mark(0, now: 1000) == later
}

test "a packet that's dropped counts as load, and takes no room in the queue" {
  var link = Link.new(Cable { ..cable, meter_window_ns: 1500 })
  expect link.mark(200, now: 0) == 2
  expect link.mark(800, now: 0) fails :queue_full
  expect link.mark(0, now: 150) == 9
  expect link.arrival(1, now: 150) == 206
}

test "a packet that's offered to a link that's down doesn't count as load" {
  var link = Link.new(Cable { ..cable, meter_window_ns: 1500 })
  link.set_up(false)
  expect link.mark(800, now: 0) fails :link_failed
  link.set_up(true)
  expect link.mark(200, now: 0) == 2
}

test "repairing a link that's up leaves its queue alone" {
  var link = Link.new(cable)
  _ = link.arrival(50, now: 0)
  link.set_up(true)
  expect link.arrival(1, now: 0) == 56
}

test "by default, a steady load is marked within a level of its share, at any speed" (
  digits: u8,
  load: u8,
) {
  mbps = (1 + Int(digits)) * each(1, 100, 10_000)
  percent = 1 + Int(load) % 100
  var link = Link.new(Cable { mbps }), meter = LinkMeter.new(mbps)
  for packet in 0..200 + mbps / 100 {
    now = packet * 1500 * 8000 * 100 / (mbps * percent)
    marks = [link.mark(1500, now), meter.record(1500, now)]

    // A meter may take 100 packets or 100 us to settle, whichever is longer.
    if packet < 100 or now < 100_000 { continue }
    for mark in marks { expect (100 * mark - 15 * percent).abs() <= 100 }
  }
}

test "a fast link that's 70% busy with small packets drops none" {
  // Each takes 1.28 ns to send.
  var link = Link.new(Cable { ..cable, mbps: 400_000 })
  for packet in 0..1000 {
    now = packet * 128 / 70
    expect link.arrival(64, now) <= now + 3 + cable.delay_ns
  }
}

test "a packet arrives in the nanosecond that exact arithmetic gives" (
  speed: u16,
  packets: [(u8, u8); 50],
) {
  // The model counts in ticks, of which there are mbps in a nanosecond, and 8000 in a byte.
  mbps = (1 + Int(speed)) * each(1, 100)
  var link = Link.new(Cable { ..cable, mbps, max_wait_ns: 1 << 40 }), now = 0, sent_by = 0
  for (bytes, gap) in packets {
    now += gap % 8
    sent_by = max(sent_by, now * mbps) + Int(bytes) * 8000
    expect link.arrival(bytes, now) == sent_by.ceil_div(mbps) + cable.delay_ns
  }
}

test "a packet can arrive in the clock's last nanosecond" {
  var link = Link.new(cable)
  last_time = (1 << 62) - 1
  expect link.arrival(11, now: last_time - 15) fails :out_of_time
  expect link.arrival(10, now: last_time - 15) == last_time
}
