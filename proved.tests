// A law says nothing if its calls are always refused, or its conditions can't be met. These tests
// give each one a case in which it applies.

import ./flowlet { Feedback }

const small = Settings { leaves: 3, paths: 3, pause_ns: 100, fade_step_ns: 1000, buckets: 1 }

fn news_of(path: PathId, congestion: Congestion) -> Header {
  Header { source: 1, destination: 0, path: 0, feedback: Feedback { path, congestion } }
}

test "a flow that moves to a faster path after the pause still arrives in order" {
  var leaf = Leaf.new(0, small), delays: [Nanos; 64] = [0; 64]
  delays[1] = 99
  packets = TwoPackets { to: 1, flow: 7, first_at: 0, between: [:send(2, 7, 50)], second_at: 100 }
  expect arrivals(edit leaf, packets, delays) == (99, 100)
}

test "a packet is caught up only if it's delayed by a whole pause more than the next" {
  var leaf = Leaf.new(0, small)
  packets = TwoPackets { to: 1, flow: 7, first_at: 0, between: [], second_at: 100 }
  (delay, is_caught) = each((104, false), (105, true))
  expect is_overtaken_on_another_path(edit leaf, packets, (delay, 5)) == is_caught
}

test "a figure goes on fading through other calls, and a repair of its path" {
  var leaf = Leaf.new(0, small)
  calls: List<Call> = [
    :send(1, 7, 500),
    :receive(news_of(1, 15), 600),
    :set_live(1, 2, false),
    :set_live(1, 2, true),
  ]

  expect congestion_after(edit leaf, news_of(2, 9), 0, calls, path: 2, asked_at: 4000) == 5
}

test "neither kind of figure replaces the other" {
  var leaf = Leaf.new(0, small), other = Leaf.new(0, small)
  (later, expected) = each((0, 5), (12, 9))
  expect congestion_after(
    edit leaf,
    news_of(2, 9),
    0,
    [:record_uplink(2, later, 600)],
    path: 2,
    asked_at: 4000,
  ) == expected
  calls: List<Call> = [:receive(news_of(2, later), 600), :record_uplink(1, 15, 700)]
  expect congestion_after_uplink(edit other, 2, 9, 0, calls, to: 1, asked_at: 4000) == expected
}

test "a flow stays on an uplink that jams, until it has paused" {
  var leaf = Leaf.new(0, small)
  (second_at, second_path) = each((99, 1), (100, 2))
  packets = TwoPackets {
    to: 1,
    flow: 7,
    first_at: 0,
    between: [:record_uplink(1, 15, 50)],
    second_at,
  }

  expect send_both(edit leaf, packets) == (1, second_path)
}

test "the worst figure lasts for just 15 steps" {
  var leaf = Leaf.new(0, small)
  make(edit leaf, each(Call.receive(news_of(2, 15), 0), Call.record_uplink(2, 15, 0)))
  expect stale_congestion(edit leaf, [], to: 1, path: 2, asked_at: 14_999) == 1
  expect stale_congestion(edit leaf, [:send(1, 7, 500)], to: 1, path: 2, asked_at: 15_000) == 0
}

test "a sender learns its packet's worst link, less the wait, and nothing of the way back" {
  var sender = Leaf.new(0, small), receiver = Leaf.new(1, small)
  trip = RoundTrip {
    flow: 7,
    sent_at: 0,
    links: [4, 11, 6],
    arrived_at: 10,
    between: [:send(2, 7, 20)],
    replied_at: 2010,
    links_back: [15],
    returned_at: 2020,
  }

  expect learned_from(edit sender, edit receiver, trip) is (1, some(9))
}

test "a mark can wait for one reply for each path, and is then sent once" {
  var leaf = Leaf.new(0, small), calls = List<Call>()
  header = Header { source: 1, destination: 0, path: 2 }
  for path in [0, 1] { calls.push(:receive(Header { ..header, path }, 0)) }
  (sent, reporting) = each((2, 0), (3, 1), (9, 1))
  calls.grow_by(sent, :send(1, 7, 0))
  expect replies_to(edit leaf, header, 0, calls) == Replies { sent, reporting }
}

test "a new flow only has to share after eight others, and for less than two pauses" {
  var calls = List.filled_by(7, flow => Call.send(1, u64(flow), 0))
  history = History { calls, to: 1, flow: 20, now: 99 }
  expect replay(0, small, history).1.reason == :new_flowlet

  calls.push(:send(1, 7, 99))
  expect replay(0, small, History { ..history, calls, now: 198 }).1.reason == :shared
  expect replay(0, small, History { ..history, calls, now: 199 }).1.reason == :new_flowlet
}

test "a path that was jammed can be the last of a round to be retried" {
  var leaf = Leaf.new(0, small)
  make(edit leaf, each(Call.receive(news_of(0, 15), 0), Call.record_uplink(0, 15, 0)))
  (made, has_retried) = each((2, false), (3, true))
  calls = List.filled_by(made, flow => Call.send(1, u64(flow), 15_000))
  expect choices_once_stale(edit leaf, calls, to: 1, path: 0) == Choices { made, has_retried }
}
