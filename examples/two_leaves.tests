import ../src/link { Cable, Link }

const unmarked = Header { source: 0, destination: 1, path: 0 }

test "a packet behind a long queue is stamped 15, though its meter alone reads 1" {
  var meter = LinkMeter.new(10_000), header = unmarked
  _ = stamp(edit header, edit meter, 240_000, 0, now: 0)
  var alone = copy meter
  expect alone.record(1500, now: 20_000) == 1

  header = unmarked
  expect stamp(edit header, edit meter, 1500, 172_000, now: 20_000) == 15
  expect header.congestion == 15 and meter == alone
}

test "the example stamps any traffic as a simulated link does" (
  speed: u16,
  window: u16,
  packets: [(u16, u16); 50],
) {
  mbps = (1 + Int(speed)) * each(1, 100)
  window_ns: Int? = each(none, 1 + Int(window))
  var link = Link.new(Cable { mbps, delay_ns: 0, max_wait_ns: 1 << 40, meter_window_ns: window_ns })
  var meter = LinkMeter.new(mbps, window_ns), now = 0, busy_until = 0
  for (bytes, gap) in packets {
    now += gap
    var header = unmarked, simulated = unmarked
    congestion = stamp(edit header, edit meter, bytes, max(busy_until - now, 0), now)
    busy_until = link.carry(edit simulated, bytes, now)
    expect header == simulated and congestion == simulated.congestion
  }
}

test "the example's flow stays for its burst, and then moves" {
  expect main() == 0
  expect Console.print.calls.map(call => call.args.t)
    == ["path 1: continued", "path 0: new_flowlet"]
}
