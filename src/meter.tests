// A 10 Gb/s link carries 1,250 bytes in a microsecond. This sends a packet every microsecond for
// 2 ms, and returns the last reading.
fn LinkMeter.run_at(edit self, percent: Int, from: Int) -> Int {
  var level = 0
  for step in 0..2000 { level = @record(1250 * percent / 100, from + step * 1000) }
  level
}

test "a steady load reads as its share of 15, whatever came before" {
  var meter = LinkMeter.new(10_000)
  _ = meter.run_at(each(0, 50, 300), from: 0)
  (percent, level) = each((0, 0), (20, 3), (40, 6), (80, 12), (100, 15), (250, 15))
  expect meter.run_at(percent, from: 2_000_000) == level
}

test "a link that's been silent for a window is idle" {
  var meter = LinkMeter.new(10_000, window_ns: 1000)
  expect meter.record(1 << 40, now: 0) == 15
  expect meter.record(0, now: each(1000, (1 << 62) - 1)) == 0
}

test "a packet that's counted late adds its own load and no more" {
  var meter = LinkMeter.new(8000, window_ns: 1500)
  expect meter.record(300, now: 5000) == 3
  expect meter.record(200, now: 0) == 5
  expect meter.record(0, now: 5000) == 5
}

test "a long silence doesn't hide the load that follows it" {
  var meter = LinkMeter.new(8000, window_ns: 1500)
  _ = meter.record(1500, now: 0)
  expect meter.record(700, now: each(1500, 2000, 1_000_000)) == 7
}

test "a load is rounded to the nearest level" {
  // This link carries 15,000 bytes in its window.
  var meter = LinkMeter.new(6000, window_ns: 20_000)
  (bytes, level) = each((499, 0), (501, 1), (14_499, 14), (14_501, 15))
  expect meter.record(bytes, now: 0) == level
}

test "one packet doesn't make an idle slow link look busy" {
  var meter = LinkMeter.new(each(100, 1000))
  expect meter.record(1500, now: 0) == 1
}

test "the default window is 20 us, and longer below 10 Gb/s" {
  (mbps, window_ns) = each((1, 200_000_000), (1000, 200_000), (10_000, 20_000), (400_000, 20_000))
  expect LinkMeter.new(mbps) == LinkMeter.new(mbps, window_ns)
}

test "a wait is stamped as its share of the window, rounded down" {
  (mbps, wait_ns, stamp) = each(
    (10_000, 1333, 0),
    (10_000, 1334, 1),
    (10_000, 19_999, 14),
    (10_000, 20_000, 15),
    (10_000, (1 << 62) - 1, 15),
    (1000, 100_000, 7),
  )

  var meter = LinkMeter.new(mbps)
  expect meter.record_queued(64, wait_ns, now: 0) == stamp
}

test "large packets make a quiet link look busy, unless the window is longer" {
  (window_ns, stamp): (Int?, Int) = each((none, 5), (120_000, 1))
  var meter = LinkMeter.new(10_000, window_ns)
  for now in [0, 720_000] { expect meter.record_queued(9000, wait_ns: 0, now) == stamp }
}
