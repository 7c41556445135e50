// Draining a path, as one leaf sees it.

import flowlet { Feedback, FlowId, Header, Leaf, Settings }

import ./helpers { arrive, news_of, plain, probe, report, route, watchful }

// Sends a packet of each flow to leaf 1 at time 0.
fn paths_of(edit leaf: Leaf, flows: [FlowId]) -> List<Int> {
  flows.map(flow => leaf.send(1, flow, now: 0).header.path)
}

// ## Beginning and ending a drain

test "new flows take turns on the other paths until a drain ends" {
  var leaf = Leaf.new(0, Settings { ..each(plain, watchful), paths: 3 })
  leaf.set_drained(1, 1, true)
  expect paths_of(edit leaf, [1, 2, 3, 4]) == [2, 0, 2, 0]
  expect leaf.is_live(1, 1) and leaf.is_drained(1, 1) and leaf.congestion(1, 1, now: 0) == 0
  leaf.set_drained(1, 1, false)
  expect paths_of(edit leaf, [5, 6]) == [1, 2]
}

test "a drain outlasts a failure and a repair, and one call ends it" {
  var leaf = Leaf.new(0, plain)
  for _ in 0..2 { leaf.set_drained(1, 1, true) }
  for is_live in [false, true] { leaf.set_live(1, 1, is_live) }
  expect leaf.is_drained(1, 1)
  expect paths_of(edit leaf, [1, 2]) == [0, 0]
  leaf.set_drained(1, 1, false)
  expect paths_of(edit leaf, [3]) == [1]
}

test "a dead path can be drained, and stays dead when its drain ends" {
  var leaf = Leaf.new(0, Settings { ..plain, paths: 1 })
  leaf.set_live(1, 0, false)
  for is_drained in [true, false, false] {
    leaf.set_drained(1, 0, is_drained)
    expect leaf.is_drained(1, 0) == is_drained
    expect leaf.send(1, 42, now: 0) fails :no_live_path(1)
  }
}

test "a drain is refused for an unknown leaf, and then for an unknown path" {
  var leaf = Leaf.new(0, plain)
  is_drained = each(true, false)
  expect leaf.set_drained(1, 2, is_drained) fails :unknown_path(2)
  expect leaf.set_drained(0, each(1, 2), is_drained) fails :not_a_peer(0)
  expect leaf.set_drained(2, 1, is_drained) fails :not_a_peer(2)
  expect leaf == Leaf.new(0, plain)
  expect not leaf.is_drained(each(0..3), each(0..3))
}

test "the last path to the last leaf can be drained, or be the only one that isn't" {
  var leaf = Leaf.new(0, Settings { leaves: 65_536, paths: 64, buckets: 1 })
  leaf.set_drained(65_535, 63, true)
  expect leaf.send(65_535, 1, now: 0).header.path == 0
  for path in 0..64 { leaf.set_drained(65_535, path, path < 63) }
  expect leaf.send(65_535, 2, now: 0).header.path == 63
}

// ## When flows leave a drained path

test "a flow leaves a drained path even for a jammed one, for that destination alone" {
  var leaf = Leaf.new(0, Settings { ..plain, leaves: 3 })
  expect route(edit leaf, 42, now: 0) == (1, :new_flowlet)
  leaf.record_uplink(0, 15, now: 500_000)
  leaf.set_drained(1, 1, true)
  expect route(edit leaf, 42, now: 500_000) == (0, :new_flowlet)
  expect leaf.send(2, 43, now: 500_000).header.path == 1
}

test "neither a drain nor its end moves a flow in a burst" {
  var leaf = Leaf.new(0, each(plain, watchful))
  expect route(edit leaf, 42, now: 0) == (1, :new_flowlet)
  leaf.set_drained(1, 1, true)
  expect route(edit leaf, 42, now: 499_999) == (1, :continued)
  expect route(edit leaf, 42, now: 999_999) == (0, :new_flowlet)
  leaf.set_drained(1, 1, false)
  expect route(edit leaf, 42, now: 999_999) == (0, :continued)
}

test "an overflow stays on a drained path until it pauses" {
  var leaf = Leaf.new(0, Settings { ..plain, buckets: 1 })
  expect paths_of(edit leaf, [1, 2, 3, 4, 5, 6, 7, 8]).last() == 0
  leaf.set_drained(1, 0, true)
  expect route(edit leaf, 9, now: 0) == (0, :shared)
  expect route(edit leaf, 9, now: 500_000) == (1, :new_flowlet)
}

test "a new flow that joins an overflow stays on its drained path until the flow pauses" {
  var leaf = Leaf.new(0, Settings { ..plain, buckets: 1 })
  _ = paths_of(edit leaf, [1, 2, 3, 4, 5, 6, 7, 8])
  expect route(edit leaf, 8, now: 400_000) == (0, :shared)
  leaf.set_drained(1, 0, true)
  expect route(edit leaf, 99, now: 600_000) == (0, :shared)
  expect route(edit leaf, 99, now: 1_000_000) == (0, :continued)
  expect route(edit leaf, 99, now: 1_500_000) == (1, :new_flowlet)
}

// ## When no other path is live

test "a flow fails over to a drained path only if no other is live" {
  var leaf = Leaf.new(0, Settings { ..each(plain, watchful), paths: 3 })
  expect paths_of(edit leaf, [42]) == [1]
  leaf.record_uplink(0, 15, now: 0)
  leaf.set_drained(1, 2, true)
  for (dead, path) in [(1, 0), (0, 2)] {
    leaf.set_live(1, dead, false)
    expect route(edit leaf, 42, now: 0) == (path, :failed_over)
  }
}

test "if every live path is drained, the least congested are taken in turn" {
  var leaf = Leaf.new(0, Settings { ..each(plain, watchful), paths: 4 })
  leaf.set_live(1, 3, false)
  for path in 0..3 { leaf.set_drained(1, path, true) }
  leaf.record_uplink(1, 4, now: 0)
  expect paths_of(edit leaf, [1, 2, 3]) == [2, 0, 2]
}

test "if every live path is drained, a silent one still beats one that reads higher" {
  var leaf = Leaf.new(0, watchful)
  expect paths_of(edit leaf, [1]) == [1]
  for path in [0, 1] { leaf.set_drained(1, path, true) }
  leaf.record_uplink(0, 15, now: 1_500_000)
  expect route(edit leaf, 2, now: 1_500_000) == (1, :new_flowlet)
}

// ## When the other paths are silent

test "a drained path that works is better than a silent one" {
  var leaf = Leaf.new(0, watchful)
  expect paths_of(edit leaf, [1]) == [1]
  expect leaf.is_silent(1, 1, now: 1_000_000) and leaf.congestion(1, 1, now: 1_000_000) == 15
  expect leaf.congestion(1, 0, now: 1_000_000) == 0
  leaf.set_drained(1, 0, true)
  expect route(edit leaf, 2, now: 1_000_000) == (0, :new_flowlet)
}

test "a drained path that's silent too is no better" {
  var leaf = Leaf.new(0, watchful)
  expect paths_of(edit leaf, [1, 2]) == [1, 0]
  leaf.set_drained(1, 1, true)
  expect leaf.is_silent(1, 0, now: 1_000_000) and leaf.is_silent(1, 1, now: 1_000_000)
  expect route(edit leaf, 3, now: 1_000_000) == (0, :new_flowlet)
}

test "drained paths take turns for just as long as the others are silent" {
  var leaf = Leaf.new(0, Settings { ..watchful, paths: 3 })
  for path in [0, 2] { leaf.set_drained(1, path, true) }
  expect paths_of(edit leaf, [1]) == [1]
  expect route(edit leaf, 2, now: 999_999) == (1, :new_flowlet)
  expect route(edit leaf, 3, now: 1_000_000) == (2, :new_flowlet)
  expect route(edit leaf, 4, now: 1_000_000) == (0, :new_flowlet)
  expect route(edit leaf, 2, now: 1_000_000) == (1, :continued)

  leaf.receive(news_of(1, 15), now: 1_100_000)
  expect route(edit leaf, 5, now: 1_100_000) == (1, :new_flowlet)
  expect route(edit leaf, 3, now: 1_100_000) == (2, :continued)
  expect leaf.is_drained(1, 0) and leaf.is_drained(1, 2)
}

test "a flow fails over to the quietest drained path, even if a silent one reads lower" {
  var leaf = Leaf.new(0, Settings { ..watchful, paths: 4 })
  for path in [0, 3] { leaf.set_drained(1, path, true) }
  expect paths_of(edit leaf, [1]) == [1]
  expect route(edit leaf, 42, now: 5_000_000) == (2, :new_flowlet)
  for (path, figure) in [(0, 14), (3, 15)] { leaf.record_uplink(path, figure, now: 5_000_000) }
  expect leaf.congestion(1, 1, now: 5_000_000) == 7
  leaf.set_live(1, 2, false)
  expect route(edit leaf, 42, now: 5_000_000) == (0, :failed_over)
}

test "new flows leave a drained path once the other's silence has faded" {
  var leaf = Leaf.new(0, watchful)
  expect paths_of(edit leaf, [1]) == [1]
  leaf.set_drained(1, 0, true)
  expect route(edit leaf, 2, now: 8_499_999) == (0, :new_flowlet)
  expect route(edit leaf, 3, now: 8_500_000) == (1, :new_flowlet)
  expect route(edit leaf, 2, now: 8_500_000) == (0, :continued)
}

test "a drained path that's dead is no better than a silent one" {
  var leaf = Leaf.new(0, Settings { ..watchful, paths: 3 })
  for path in [0, 2] { leaf.set_drained(1, path, true) }
  leaf.set_live(1, 2, false)
  expect paths_of(edit leaf, [1]) == [1]
  for flow in [u64(2), 3] {
    expect route(edit leaf, flow, now: 1_000_000) == (0, :new_flowlet)
  }

  leaf.set_live(1, 0, false)
  expect route(edit leaf, 2, now: 1_000_000) == (1, :failed_over)
}

// ## Reports and probes

test "a drained path's packets, figures and reports are like any other's" {
  var leaf = Leaf.new(0, Settings { ..plain, fade_step_ns: 1_000_000, report_ns: 100_000 })
  leaf.set_drained(1, 1, true)
  heard = Feedback { path: 1, congestion: 6 }
  leaf.receive(Header { source: 1, destination: 0, path: 1, congestion: 9, feedback: heard }, 0)
  expect leaf.congestion(1, 1, now: 0) == 6

  expect leaf.next_due(100_000) == report(from: 0, to: 1, on: 1, about: 1, mark: 9)
  expect leaf.congestion(1, 1, now: 1_000_000) == 5 and leaf.is_drained(1, 1)
}

test "a drained path that's silent is still probed" {
  var leaf = Leaf.new(0, watchful)
  expect paths_of(edit leaf, [1]) == [1]
  leaf.set_drained(1, 1, true)
  expect route(edit leaf, 2, now: 1_000_000) == (0, :new_flowlet)
  expect leaf.next_due(1_000_000) == probe(to: 1, path: 1)
}

test "a packet that falls back on a drained path takes a mark, and the silent path is probed" {
  var leaf = Leaf.new(0, watchful)
  expect paths_of(edit leaf, [1]) == [1]
  leaf.set_drained(1, 0, true)
  arrive(edit leaf, from: 1, path: 0, mark: 9, now: 1_000_000)
  header = leaf.send(1, 2, now: 1_000_000).header
  expect header.path == 0 and header.feedback == Feedback { path: 0, congestion: 9 }
  expect leaf.next_due(1_000_000) == probe(to: 1, path: 1)
  expect leaf.next_due(1_100_000) is none
}
