import ./tests/helpers { arrive, news_of, plain, route, small }

const two_paths = Settings { leaves: 3, paths: 2, fade_step_ns: 1_000_000 }

// Leaf 0, which heard these figures for its paths to leaf 1 at time 0.
fn leaf_with(figures: [Congestion]) -> Leaf {
  var leaf = Leaf.new(0, small)
  for path, figure in figures { leaf.receive(news_of(path, figure), now: 0) }
  leaf
}

// ## Settings

test "the default settings are those in the README" {
  expect Settings { leaves: 2, paths: 2 } == Settings {
    leaves: 2,
    paths: 2,
    pause_ns: 500_000,
    fade_step_ns: 500_000,
    buckets: 128,
    report_ns: none,
    silence_ns: none,
  }
}

test "the last leaf and the last path work, with the longest times" {
  latest = (1 << 62) - 1
  var leaf = Leaf.new(0, Settings {
    leaves: 65_536,
    paths: 64,
    pause_ns: latest,
    fade_step_ns: (1 << 58) - 1,
    buckets: 1,
  })

  for path in 0..63 { leaf.set_live(65_535, path, false) }
  feedback = Feedback { path: 63, congestion: 15 }
  arriving = Header { source: 65_535, destination: 0, path: 63, congestion: 15, feedback }
  leaf.receive(arriving, latest)
  reply = leaf.send(65_535, u64.max_value(), latest).header
  expect reply == Header { source: 0, destination: 65_535, path: 63, feedback }
  expect leaf.congestion(65_535, 63, latest) == 15
  leaf.record_uplink(63, 15, latest)
  expect leaf.congestion(1, 63, latest) == 15
  expect leaf.send(1, 7, latest).header.path == 1
}

// ## Choosing a path

test "a flow moves to a quieter path, but only after a pause" {
  var leaf = leaf_with([9, 2, 5])
  expect route(edit leaf, 7, now: 0) == (1, :new_flowlet)
  leaf.receive(news_of(1, 15), now: 10)
  expect route(edit leaf, 7, now: 99) == (1, :continued)
  expect route(edit leaf, 7, now: 199) == (2, :new_flowlet)
}

test "equally quiet paths are taken in turn" {
  var leaf = leaf_with([1, 4, 1])
  for flow, path in [2, 0, 2, 0] {
    expect route(edit leaf, u64(flow), now: 0) == (path, :new_flowlet)
  }
}

test "leaves that start together don't all pick the same path" {
  settings = Settings { ..small, leaves: 4 }
  var hub = Leaf.new(0, settings), inward = Set<Int>(), outward = Set<Int>()
  for id in 1..=3 {
    var leaf = Leaf.new(id, settings)
    inward.add(leaf.send(0, 7, now: 0).header.path)
    outward.add(hub.send(id, 7, now: 0).header.path)
  }

  expect inward.size == 3 and outward.size == 3
}

test "a failure moves a flow to the quietest path that's left, for that destination alone" {
  var leaf = leaf_with([9, 2, 5])
  _ = route(edit leaf, 7, now: 0)
  leaf.set_live(1, 1, false)
  expect route(edit leaf, 7, now: 1) == (2, :failed_over)
  expect not leaf.is_live(1, 1) and leaf.is_live(2, 1)
}

// ## Marks and replies

test "the worst mark comes back to the sender, once" {
  var sender = Leaf.new(0, small), receiver = Leaf.new(1, small)
  var header = sender.send(1, 7, now: 0).header
  for mark in [4, 11, 6] { header.stamp(mark) }
  receiver.receive(header, now: 10)
  sender.receive(receiver.send(0, 8, now: 20).header, now: 30)
  expect sender.congestion(1, header.path, now: 30) == 11
  expect sender.congestion(2, header.path, now: 30) == 0
  expect receiver.send(0, 8, now: 40).header.feedback is none
}

test "a mark fades while it waits for a returning packet" {
  var leaf = Leaf.new(0, small)
  arrive(edit leaf, from: 1, path: 2, mark: 10, now: 0)
  expect leaf.send(1, 7, now: 4000).header.feedback == Feedback { path: 2, congestion: 6 }
}

test "a busy path's marks don't keep another path's from being reported" {
  var leaf = Leaf.new(0, small), reported = List<Int?>()
  arrive(edit leaf, from: 1, path: 2, mark: 0, now: 0)
  for now in 0..3 {
    arrive(edit leaf, from: 1, path: 0, mark: 0, now)
    reported.push(leaf.send(1, 7, now).header.feedback?.path)
  }

  expect reported == [0, 2, 0]
}

test "if two replies cross, the one that arrives last sets the figure" {
  var sender = Leaf.new(0, small), receiver = Leaf.new(1, small), replies = List<Header>()
  for now, congestion in [2, 15] {
    arrive(edit receiver, from: 0, path: 0, mark: congestion, now)
    replies.push(receiver.send(0, u64(now), now).header)
  }

  expect replies[0].path != replies[1].path
  for reply in replies.reversed() { sender.receive(reply, now: 10) }
  expect sender.congestion(1, 0, now: 10) == 2
}

// ## Fading

test "a figure loses a level in each 500 us, unless another step is set" {
  var leaf = Leaf.new(0, plain)
  leaf.record_uplink(0, 15, now: 0)
  for (now, figure) in [(499_999, 15), (500_000, 14), (7_499_999, 1), (7_500_000, 0)] {
    expect leaf.congestion(1, 0, now) == figure
  }

  leaf = Leaf.new(0, Settings { ..plain, fade_step_ns: 1_000_000 })
  leaf.record_uplink(0, 15, now: 0)
  expect leaf.congestion(1, 0, now: 999_999) == 15 and leaf.congestion(1, 0, now: 1_000_000) == 14
}

test "a jammed path is retried once its figure has faded below the others" {
  var leaf = leaf_with([15, 3, 3])
  for step in 1..=13 {
    now = step * 1000
    for path in [1, 2] { leaf.receive(news_of(path, 3), now) }
    (path, _) = route(edit leaf, 7, now)
    if step < 12 { expect path != 0 }
    if step == 13 { expect path == 0 }
  }
}

// ## Uplinks

test "a jammed uplink is avoided for every destination, until its figure fades" {
  var leaf = Leaf.new(0, two_paths)
  leaf.record_uplink(1, 9, now: 0)
  for to in [1, 2] {
    for flow in 0..100 { expect leaf.send(to, u64(flow), now: 1000).header.path == 0 }
  }

  to = each(1, 2)
  (now, figure) = each((999_999, 9), (1_000_000, 8), (9_000_000, 0))
  expect leaf.congestion(to, 1, now) == figure
}

test "a path counts as the worse of its uplink's figure and its returned one" {
  var leaf = Leaf.new(0, two_paths)
  for path, figure in [4, 6] { leaf.record_uplink(path, figure, now: 0) }
  for path, figure in [7, 2] { leaf.receive(news_of(path, figure), now: 0) }
  expect leaf.congestion(1, 0, now: 0) == 7 and leaf.congestion(1, 1, now: 0) == 6
  expect leaf.send(1, 7, now: 0).header.path == 1
  expect leaf.congestion(2, 0, now: 0) == 4 and leaf.congestion(2, 1, now: 0) == 6
  expect leaf.send(2, 7, now: 0).header.path == 0

  leaf.record_uplink(0, 1, now: 0)
  expect leaf.congestion(1, 0, now: 0) == 7 and leaf.congestion(2, 0, now: 0) == 1
}

test "an uplink's figure and a returned one each fade from their own time" {
  var leaf = Leaf.new(0, two_paths)
  leaf.record_uplink(0, 5, now: 0)
  leaf.receive(news_of(0, 3), now: 2_500_000)
  (now, figure) = each((3_000_000, 3), (3_500_000, 2), (5_000_000, 1), (5_500_000, 0))
  expect leaf.congestion(1, 0, now) == figure
}

test "news of an uplink moves no flow in a burst, and marks no header" {
  var leaf = Leaf.new(0, two_paths)
  expect route(edit leaf, 42, now: 0) == (1, :new_flowlet)
  leaf.record_uplink(1, 15, now: 1000)
  header = Header { source: 0, destination: 1, path: 1, congestion: 0 }
  expect leaf.send(1, 42, now: 499_999) == Decision { header, reason: :continued }
  expect route(edit leaf, 42, now: 999_999) == (0, :new_flowlet)
}

test "a failover avoids a jammed uplink" {
  var leaf = leaf_with([9, 2, 5])
  _ = route(edit leaf, 7, now: 0)
  leaf.record_uplink(2, 10, now: 0)
  leaf.set_live(1, 1, false)
  expect route(edit leaf, 7, now: 1) == (0, :failed_over)
}

test "a dead path's uplink can be given a figure, and the path stays dead" {
  var leaf = Leaf.new(0, two_paths)
  for to in [1, 2] { leaf.set_live(to, 1, false) }
  leaf.record_uplink(1, 3, now: 0)
  leaf.record_uplink(0, 15, now: 0)
  expect leaf.congestion(1, 1, now: 0) == 3 and not leaf.is_live(1, 1)
  expect route(edit leaf, 7, now: 0) == (0, :new_flowlet)
}

// ## Refusals

test "a send that's refused changes nothing" {
  var leaf = leaf_with([1, 2, 3])
  _ = route(edit leaf, 7, now: 50)
  for path in 0..3 { leaf.set_live(2, path, false) }
  before = copy leaf
  expect leaf.send(0, 7, now: 60) fails :not_a_peer(0)
  expect leaf.send(3, 7, now: 60) fails :not_a_peer(3)
  expect leaf.send(2, 7, now: 60) fails :no_live_path(2)
  expect leaf.send(1, 7, now: 49) fails :time_went_back
  expect leaf == before
}

test "a header that doesn't belong here changes nothing" {
  var leaf = Leaf.new(0, small)
  leaf.receive(news_of(0, 1), now: 50)
  before = copy leaf
  good = Header { source: 1, destination: 0, path: 2, congestion: 9 }
  feedback = Feedback { path: 4, congestion: 1 }
  expect leaf.receive(Header { ..good, destination: 2 }, 60) fails :wrong_destination(2)
  expect leaf.receive(Header { ..good, source: 0 }, 60) fails :not_a_peer(0)
  expect leaf.receive(Header { ..good, source: 3 }, 60) fails :not_a_peer(3)
  expect leaf.receive(Header { ..good, path: 3 }, 60) fails :unknown_path(3)
  expect leaf.receive(Header { ..good, feedback }, 60) fails :unknown_path(4)
  expect leaf.receive(good, 49) fails :time_went_back
  expect leaf == before
}

test "a path that the fabric doesn't have can't be made live or asked about" {
  var leaf = Leaf.new(0, small)
  expect leaf.set_live(1, 3, true) fails :unknown_path(3)
  expect leaf.set_live(3, 0, true) fails :not_a_peer(3)
  expect leaf.congestion(1, 3, now: 0) fails :unknown_path(3)
  expect leaf.congestion(0, 0, now: 0) fails :not_a_peer(0)
  expect not leaf.is_live(1, 3) and not leaf.is_live(3, 0) and not leaf.is_live(0, 0)
}

test "congestion can't be asked for at a time before the latest packet" {
  var leaf = Leaf.new(0, small)
  leaf.receive(news_of(0, 9), now: 50)
  expect leaf.congestion(1, 0, now: 49) fails :time_went_back
  expect leaf.congestion(1, 0, now: 50) == 9
  _ = leaf.send(2, 7, now: 60)
  expect leaf.congestion(1, 0, now: 59) fails :time_went_back
}

test "after one time that's far ahead, the true time is refused" {
  var leaf = Leaf.new(0, plain)
  expect leaf.next_due(1 << 61) is none
  expect leaf.send(1, 7, now: 1000) fails :time_went_back
}

test "an uplink's figure is refused for an unknown path, and then for an earlier time" {
  var leaf = Leaf.new(0, two_paths)
  leaf.record_uplink(0, 5, now: 1000)
  before = copy leaf
  expect leaf.record_uplink(2, 9, now: 2000) fails :unknown_path(2)
  expect leaf.record_uplink(2, 9, now: 999) fails :unknown_path(2)
  expect leaf.record_uplink(0, 9, now: 999) fails :time_went_back
  expect leaf.send(1, 7, now: 999) fails :time_went_back
  expect leaf.congestion(1, 0, now: 1000) == 5
  expect leaf == before
}
