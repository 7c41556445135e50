fn Tally.spread(self) -> Int {
  (@bytes_by_spine.max() else 0) - (@bytes_by_spine.min() else 0)
}

test "rerouting evens out the festival's load and loses less of it, all in order" {
  traffic = festival_traffic()
  held = run(traffic, pause_ns: sale_ends)
  rerouted = run(traffic, pause_ns: 500_000)
  expect rerouted.spread() * 5 < held.spread()
  expect rerouted.dropped * 10 < held.dropped
  expect held.out_of_order == 0 and rerouted.out_of_order == 0
}
