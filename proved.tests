// A law says nothing if its calls are always refused, or its conditions can't be met. These tests
// give each one a case in which it applies.

import ./tests/helpers { news_of, small }

const one_bucket = Settings { ..small, buckets: 1 }
const short_times = Settings { ..one_bucket, report_ns: 50, silence_ns: 200 }

// ## laws/bursts

test "a new flow only has to share after eight others, and for less than two pauses" {
  var calls = List.filled_by(7, flow => Call.send(1, u64(flow), 0))
  history = History { calls, to: 1, flow: 20, now: 99 }
  expect replay(0, one_bucket, history).1.reason == :new_flowlet

  calls.push(:send(1, 7, 99))
  expect replay(0, one_bucket, History { ..history, calls, now: 198 }).1.reason == :shared
  expect replay(0, one_bucket, History { ..history, calls, now: 199 }).1.reason == :new_flowlet
}

// ## laws/drains

test "a drained path is passed over through a failure and a repair, unless it's the last" {
  var leaf = Leaf.new(0, one_bucket)
  var calls: List<Call> = [:set_live(1, 1, false), :set_live(1, 1, true)]
  (dead, path) = each((0, 2), (1, 0), (2, 1))
  calls.extend([Call.set_live(1, 2, false), :set_live(1, 0, false)][..dead])
  packet = History { calls, to: 1, flow: 7, now: 0 }
  expect send_after_drain(edit leaf, 1, packet, spare: 0)?.header.path == path
}

// ## laws/fading

test "a figure goes on fading through other calls, and a repair of its path" {
  var leaf = Leaf.new(0, one_bucket)
  calls: List<Call> = [
    :send(1, 7, 500),
    :receive(news_of(1, 15), 600),
    :set_live(1, 2, false),
    :set_live(1, 2, true),
  ]

  expect congestion_after(edit leaf, news_of(2, 9), 0, calls, path: 2, asked_at: 4000) == 5
}

test "neither kind of figure replaces the other" {
  var leaf = Leaf.new(0, one_bucket), other = Leaf.new(0, one_bucket)
  (later, expected) = each((0, 5), (12, 9))
  expect congestion_after(
    edit leaf,
    news_of(2, 9),
    0,
    [:record_uplink(2, later, 600)],
    path: 2,
    asked_at: 4000,
  ) == expected
  calls: List<Call> = [:receive(news_of(2, later), 600), :record_uplink(1, 15, 700)]
  expect congestion_after_uplink(edit other, 2, 9, 0, calls, to: 1, asked_at: 4000) == expected
}

test "the worst figure lasts for just 15 steps" {
  var leaf = Leaf.new(0, one_bucket)
  make(edit leaf, each(Call.receive(news_of(2, 15), 0), Call.record_uplink(2, 15, 0)))
  expect stale_congestion(edit leaf, [], to: 1, path: 2, asked_at: 14_999) == 1
  expect stale_congestion(edit leaf, [:send(1, 7, 500)], to: 1, path: 2, asked_at: 15_000) == 0
}

test "a path that was jammed can be the last of a round to be retried" {
  var leaf = Leaf.new(0, one_bucket)
  make(edit leaf, each(Call.receive(news_of(0, 15), 0), Call.record_uplink(0, 15, 0)))
  (made, has_retried) = each((2, false), (3, true))
  calls = List.filled_by(made, flow => Call.send(1, u64(flow), 15_000))
  expect choices_once_stale(edit leaf, calls, to: 1, path: 0) == Choices { made, has_retried }
}

// ## laws/marks

test "a sender learns its packet's worst link, less the wait, and nothing of the way back" {
  var sender = Leaf.new(0, one_bucket), receiver = Leaf.new(1, one_bucket)
  trip = RoundTrip {
    flow: 7,
    sent_at: 0,
    links: [4, 11, 6],
    arrived_at: 10,
    between: [:send(2, 7, 20)],
    replied_at: 2010,
    links_back: [15],
    returned_at: 2020,
  }

  expect learned_from(edit sender, edit receiver, trip) is (1, some(9))
}

test "a mark can wait for one reply for each path, and is then sent once" {
  var leaf = Leaf.new(0, one_bucket), calls = List<Call>()
  header = Header { source: 1, destination: 0, path: 2 }
  for path in [0, 1] { calls.push(:receive(Header { ..header, path }, 0)) }
  (sent, with_feedback) = each((2, 0), (3, 1), (9, 1))
  calls.grow_by(sent, :send(1, 7, 0))
  expect replies_to(edit leaf, header, 0, calls) == Replies { sent, with_feedback }
}

test "a mark goes back once, by a reply or else by a report at its time" {
  var leaf = Leaf.new(0, short_times)
  header = Header { source: 1, destination: 0, path: 2 }
  (call, asked_at, times) = each(
    (Call.set_live(1, 2, false), 49, 0),
    (Call.set_live(1, 2, false), 50, 1),
    (Call.send(1, 7, 10), 50, 1),
    (Call.next_due(50), 50, 1),
  )

  expect times_sent_back(edit leaf, header, 0, [call], asked_at, way_back: 0) == times
}

test "a mark outlasts any number of packets on a silent path, and still goes back in time" {
  var leaf = Leaf.new(0, Settings { ..short_times, paths: 1 })
  _ = leaf.send(1, 7, now: 0)
  var other = copy leaf
  header = Header { source: 1, destination: 0, path: 0 }
  calls = List.filled(5, Call.send(1, 7, 210))
  expect replies_to(edit leaf, header, 200, calls) == Replies { sent: 0, with_feedback: 0 }
  expect times_sent_back(edit other, header, 200, calls, asked_at: 250, way_back: 0) == 1
}

// ## laws/order

test "a flow that moves to a faster path after the pause still arrives in order" {
  var leaf = Leaf.new(0, one_bucket), delays: [Nanos; 64] = [0; 64]
  delays[1] = 99
  packets = TwoPackets { to: 1, flow: 7, first_at: 0, between: [:send(2, 7, 50)], second_at: 100 }
  expect arrivals(edit leaf, packets, delays) == (99, 100)
}

test "a packet is caught up only if it's delayed by a whole pause more than the next" {
  var leaf = Leaf.new(0, one_bucket)
  packets = TwoPackets { to: 1, flow: 7, first_at: 0, between: [], second_at: 100 }
  (delay, is_caught) = each((104, false), (105, true))
  expect is_overtaken_on_another_path(edit leaf, packets, (delay, 5)) == is_caught
}

test "a flow stays on an uplink that jams, until it has paused" {
  var leaf = Leaf.new(0, one_bucket)
  (second_at, second_path) = each((99, 1), (100, 2))
  packets = TwoPackets {
    to: 1,
    flow: 7,
    first_at: 0,
    between: [:record_uplink(1, 15, 50)],
    second_at,
  }

  expect send_both(edit leaf, packets) == (1, second_path)
}

// ## laws/silence

test "a silence can last from the first packet's time until the last one's has faded" {
  calls: List<Call> = [:send(1, 7, 10), :send(1, 8, 210), :next_due(210)]
  (asked_at, is_silent) = each((210, true), (15_409, true), (15_410, false))
  expect silence_after(0, short_times, calls, to: 1, path: 1, asked_at)
    == (Unanswered { first_at: 10, last_at: 210 }, is_silent)
}

test "feedback leaves nothing unanswered" {
  calls: List<Call> = [:send(1, 7, 10), :receive(news_of(1, 15), 300)]
  expect silence_after(0, short_times, calls, to: 1, path: 1, asked_at: 300) is (none, false)
}

test "an unanswered packet's path reads 15 when its wait runs out" {
  var leaf = Leaf.new(0, short_times)
  (asked_at, figure) = each((199, 0), (200, 15), (1200, 14))
  expect congestion_unanswered(edit leaf, 1, 7, sent_at: 0, asked_at) == (1, figure)
}

test "a silent path that works is back once its probe has been reported" {
  var sender = Leaf.new(0, short_times), receiver = Leaf.new(1, short_times)
  path = sender.send(1, 7, now: 0).header.path
  (reported_at, is_silent) = each((259, true), (260, false))
  exchange = Exchange { flow: 8, sent_at: 200, arrived_at: 210, reported_at, returned_at: 270 }
  expect is_silent_though_working(edit sender, edit receiver, path, exchange) == is_silent
}
