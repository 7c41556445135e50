fn Tally.spread(self) -> Int {
  (@bytes_by_spine.max() else 0) - (@bytes_by_spine.min() else 0)
}

test "rerouting evens out the festival's load and loses less of it, all in order" {
  traffic = festival_traffic()
  held = run(traffic, holding)
  rerouted = run(traffic, rerouting)
  expect rerouted.spread() * 5 < held.spread()
  expect rerouted.dropped * 10 < held.dropped
  expect held.out_of_order == 0 and rerouted.out_of_order == 0
}

test "with reports and silence on, a silent cut loses far less" {
  traffic = festival_traffic()
  off = run(traffic, rerouting, has_cut: true)
  on = run(traffic, watching, has_cut: true)
  expect on.dropped * 4 < off.dropped
  expect off.out_of_order == 0 and on.out_of_order == 0
}
