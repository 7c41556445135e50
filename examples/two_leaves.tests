const unmarked = Header { source: 0, destination: 1, path: 0 }

test "a packet behind a long queue is stamped 15, though its meter alone reads 1" {
  var meter = LinkMeter.new(10_000), header = unmarked
  _ = stamp(edit header, edit meter, 240_000, 0, now: 0)
  var alone = copy meter
  expect alone.record(1500, now: 20_000) == 1

  header = unmarked
  expect stamp(edit header, edit meter, 1500, 172_000, now: 20_000) == 15
  expect header.congestion == 15 and meter == alone
}

test "the example's flow stays for its burst, and then moves" {
  expect main() == 0
  expect Console.print.calls.map(call => call.args.t)
    == ["path 1: continued", "path 0: new_flowlet"]
}
