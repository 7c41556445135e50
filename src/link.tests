// This sends one byte in a nanosecond.
const cable = Cable { mbps: 8000, delay_ns: 5, max_wait_ns: 100 }

fn Link.arrival(edit self, bytes: u32, now: Nanos) -> Nanos {
  var header = Header { source: 0, destination: 1, path: 0 }
  @carry(edit header, bytes, now)
}

test "packets wait their turn, and one that would wait too long is dropped" {
  var link = Link.new(cable)
  expect link.arrival(100, now: 0) == 105
  expect link.arrival(10, now: 0) == 115
  expect link.arrival(1, now: 9) fails :queue_full
  expect link.arrival(1, now: 10) == 116
  expect link.arrival(1, now: 500) == 506
}

test "a link that's down carries nothing, and comes back with an empty queue" {
  var link = Link.new(cable)
  _ = link.arrival(1000, now: 0)
  link.set_up(false)
  expect link.arrival(1, now: 1) fails :link_failed
  link.set_up(true)
  expect link.arrival(1, now: 2) == 8
}
