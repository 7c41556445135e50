// Reports, silence and probes, as one or two leaves see them.

import flowlet { Feedback, Header, Leaf, Nanos, PathId, Settings }

import ./helpers { arrive, deliver, plain, probe, report, watchful }

// These fade in steps of 1 ms, which is as long as the silence time.
const slow_plain = Settings { ..plain, fade_step_ns: 1_000_000 }
const slow_watchful = Settings { ..watchful, fade_step_ns: 1_000_000 }

// A path's congestion to leaf 1, and whether it's silent.
fn reading(leaf: Leaf, path: PathId, now: Nanos) -> (Int, Bool) {
  (leaf.congestion(1, path, now), leaf.is_silent(1, path, now))
}

// Leaf 0 of three, whose paths 1 and 2 to each other leaf go silent at 1,000,000.
fn leaf_with_silent_paths() -> Leaf {
  var leaf = Leaf.new(0, Settings { ..slow_watchful, leaves: 3, paths: 3 })
  leaf.record_uplink(0, 1, now: 0)
  for to in [1, 2] {
    for flow in [u64(1), 2] { expect leaf.send(to, flow, now: 0).header.path != 0 }
  }

  leaf
}

fn all_due(edit leaf: Leaf, now: Nanos) -> List<Header> {
  var headers = List<Header>()
  while leaf.next_due(now) is some(header) { headers.push(header) }
  headers
}

// Flow 42's burst is on path 1, which went silent at 1,000,000. A mark has come since.
fn leaf_with_stuck_burst(settings: Settings) -> Leaf {
  var leaf = Leaf.new(0, settings)
  for now in [0, 400_000, 800_000] { expect leaf.send(1, 42, now).header.path == 1 }
  arrive(edit leaf, from: 1, path: 0, mark: 9, now: 1_100_000)
  leaf
}

// Continues that burst, and returns the packet's feedback.
fn continue_burst(edit leaf: Leaf, now: Nanos) -> Feedback? {
  decision = leaf.send(1, 42, now)
  expect decision.header.path == 1 and decision.reason == :continued
  decision.header.feedback
}

// ## Reports

test "the latest mark is reported once, a report time after the first" {
  var sender = Leaf.new(0, slow_watchful), receiver = Leaf.new(1, slow_watchful)
  arrive(edit receiver, from: 0, path: 1, mark: 9, now: 0)
  arrive(edit receiver, from: 0, path: 1, mark: 6, now: 60_000)
  expect receiver.next_due(99_999) is none
  header = receiver.next_due(100_000)
  expect header == report(from: 1, to: 0, on: 1, about: 1, mark: 6)
  expect receiver.next_due(100_000) is none

  deliver(edit sender, header, now: 101_000)
  expect sender.congestion(1, 1, now: 101_000) == 6
  expect sender.next_due(300_000) is none
  expect sender.send(1, 7, now: 300_000).header.feedback is none
  expect not receiver.is_silent(0, each(0, 1), now: 2_000_000)
}

test "reports come oldest first, go around a dead path, and leave out what a reply took" {
  var leaf = Leaf.new(0, Settings { ..slow_watchful, leaves: 3 })
  arrive(edit leaf, from: 2, path: 1, mark: 4, now: 0)
  arrive(edit leaf, from: 1, path: 0, mark: 5, now: 10)
  arrive(edit leaf, from: 1, path: 1, mark: 7, now: 20)
  expect leaf.send(1, 7, now: 50_000).header.feedback == Feedback { path: 0, congestion: 5 }
  leaf.set_live(2, 1, false)
  expect leaf.next_due(1_000_020) == report(from: 0, to: 2, on: 0, about: 1, mark: 3)
  expect leaf.next_due(1_000_020) == report(from: 0, to: 1, on: 1, about: 1, mark: 6)
  expect leaf.next_due(1_000_020) is none
  expect leaf.next_due(1_000_019) fails :time_went_back
}

test "marks that arrive together are reported in the order of their calls" {
  var leaf = Leaf.new(0, Settings { ..slow_watchful, leaves: 3 })
  lanes = [(2, 1), (1, 1), (2, 0), (1, 0)]
  for (from, path) in lanes { arrive(edit leaf, from, path, mark: 3, now: 0) }
  for (to, path) in lanes {
    expect leaf.next_due(100_000) == report(0, to, path, path, mark: 3)
  }
}

test "with no path live, a mark stays for a reply, and the next packet starts the time afresh" {
  var leaf = Leaf.new(0, slow_watchful)
  arrive(edit leaf, from: 1, path: 1, mark: 9, now: 0)
  for path in [0, 1] { leaf.set_live(1, path, false) }
  expect leaf.next_due(100_000) is none
  leaf.set_live(1, 1, true)
  expect leaf.next_due(200_000) is none
  if each(false, true) {
    expect leaf.send(1, 7, now: 200_000).header.feedback == Feedback { path: 1, congestion: 9 }
  } else {
    arrive(edit leaf, from: 1, path: 1, mark: 4, now: 200_000)
    expect leaf.next_due(299_999) is none
    expect leaf.next_due(300_000) == report(from: 0, to: 1, on: 1, about: 1, mark: 4)
  }
}

test "a report's own mark doesn't replace one that's waiting" {
  var leaf = Leaf.new(0, slow_watchful)
  arrive(edit leaf, from: 1, path: 1, mark: 9, now: 0)
  deliver(edit leaf, Header { ..report(1, 0, on: 1, about: 0, mark: 5), congestion: 2 }, now: 10)
  expect leaf.next_due(100_000) == report(from: 0, to: 1, on: 1, about: 1, mark: 9)
}

// ## Silence

test "a path is silent from when a wait runs out until its figure fades, and a burst stays on it" {
  var leaf = Leaf.new(0, slow_watchful)
  for now in [0, 400_000, 800_000] { expect leaf.send(1, 42, now).header.path == 1 }
  expect reading(leaf, 1, now: 999_999) == (0, false)
  expect reading(leaf, 1, now: 1_000_000) == (15, true) and leaf.is_live(1, 1)

  decision = leaf.send(1, 42, now: 1_200_000)
  expect decision.header.path == 1 and decision.reason == :continued
  expect leaf.next_due(1_200_000) is none
  expect reading(leaf, 1, now: 2_000_000) == (14, true)
  expect reading(leaf, 1, now: 2_200_000) == (15, true)
  expect reading(leaf, 1, now: 17_199_999) == (1, true)
  expect reading(leaf, 1, now: 17_200_000) == (0, false)
}

test "only feedback about a path ends its wait, whichever way it comes" {
  var leaf = Leaf.new(0, slow_watchful)
  expect leaf.send(1, 42, now: 0).header.path == 1
  (on, about, expected) = each((0, 1, (3, false)), (1, 0, (15, true)))
  deliver(edit leaf, report(from: 1, to: 0, on, about, mark: 3), now: 999_999)
  expect reading(leaf, 1, now: 1_000_000) == expected
}

test "a wait goes on through a failure and a repair" {
  var leaf = Leaf.new(0, slow_watchful)
  expect leaf.send(1, 42, now: 0).header.path == 1
  leaf.set_live(1, 1, false)
  leaf.set_live(1, 1, each(false, true))
  expect reading(leaf, 1, now: 1_000_000) == (15, true)
}

test "a silent path loses a tie, but beats a path that reads higher" {
  var leaf = Leaf.new(0, slow_watchful)
  expect leaf.send(1, 42, now: 0).header.path == 1
  (figure, path) = each((14, 0), (15, 1))
  leaf.record_uplink(0, figure, now: 2_000_000)
  for flow in 0..3 {
    expect leaf.send(1, u64(flow), now: 2_000_000).header.path == path
  }
}

test "a silent path is used if it's the only one" {
  var leaf = Leaf.new(0, Settings { ..slow_watchful, paths: 1 })
  _ = leaf.send(1, 1, now: 0)
  expect leaf.is_silent(1, 0, now: 1_000_000)
  expect leaf.send(1, 2, now: 1_000_000).header.path == 0
  expect leaf.next_due(1_000_000) is none
}

// ## Probes

test "a probe and its report bring a silent path back" {
  var sender = Leaf.new(0, slow_watchful), receiver = Leaf.new(1, slow_watchful)
  expect sender.send(1, 1, now: 0).header.path == 1
  expect sender.next_due(1_000_000) is none
  sender.record_uplink(0, 15, now: 1_000_000)
  for path in [0, 1] { expect sender.congestion(1, path, now: 1_000_000) == 15 }
  for flow in [u64(2), 3] { expect sender.send(1, flow, now: 1_000_000).header.path == 0 }
  header = sender.next_due(1_000_000) else panic("a probe is due")
  expect header == probe(to: 1, path: 1) and sender.next_due(1_000_000) is none

  deliver(edit receiver, Header { ..header, congestion: 2 }, now: 1_002_000)
  deliver(edit sender, receiver.next_due(1_102_000), now: 1_104_000)
  expect reading(sender, 1, now: 1_104_000) == (2, false)
  expect sender.send(1, 4, now: 1_104_000).header.path == 1
}

test "probes follow reports, in the order of their packets and then of their paths" {
  var leaf = leaf_with_silent_paths()
  for to in [2, 1, 2] { _ = leaf.send(to, 3, now: 1_000_000) }
  arrive(edit leaf, from: 1, path: 2, mark: 4, now: 1_000_000)
  expect all_due(edit leaf, now: 1_100_000)
    == [report(0, 1, on: 2, about: 2, mark: 4), probe(2, 1), probe(2, 2), probe(1, 1), probe(1, 2)]
}

test "a probe is skipped if its path has since died, been heard of, been used or faded" {
  var leaf = leaf_with_silent_paths(), now = 1_000_000
  _ = leaf.send(1, 3, now)
  var left: List<Header> = [probe(1, 2)]
  match each(0..4) {
    0 => leaf.set_live(1, 1, false)
    1 => deliver(edit leaf, report(from: 1, to: 0, on: 0, about: 1, mark: 15), now)
    2 => {
      for path in [0, 2] { leaf.set_live(1, path, false) }
      expect leaf.send(1, 3, now).header.path == 1
      leaf.set_live(1, 2, true)
    }
    else => {
      now = 16_000_000
      left.clear()
    }
  }

  expect all_due(edit leaf, now) == left
}

test "a probe starts a wait, and the next one needs that to run out and another packet" {
  var leaf = leaf_with_silent_paths()
  _ = leaf.send(1, 3, now: 1_000_000)
  expect all_due(edit leaf, now: 1_000_500).size == 2
  deliver(edit leaf, report(from: 1, to: 0, on: 0, about: 0, mark: 0), now: 1_100_000)
  _ = leaf.send(1, 3, now: 2_000_499)
  expect leaf.next_due(2_000_500) is none
  _ = leaf.send(1, 3, now: 2_000_500)
  expect all_due(edit leaf, now: 2_000_500) == [probe(1, 1), probe(1, 2)]
}

// ## Feedback on a silent path

test "a packet on a silent path leaves a mark for its report" {
  var leaf = leaf_with_stuck_burst(slow_watchful)
  expect continue_burst(edit leaf, now: 1_150_000) is none
  expect leaf.next_due(1_199_999) is none
  expect all_due(edit leaf, now: 1_200_000) == [report(0, 1, on: 0, about: 0, mark: 9)]
}

test "a packet on another path takes the mark that a silent one left" {
  var leaf = leaf_with_stuck_burst(slow_watchful)
  expect continue_burst(edit leaf, now: 1_150_000) is none
  header = leaf.send(1, 43, now: 1_160_000).header
  expect header.path == 0 and header.feedback == Feedback { path: 0, congestion: 9 }
  expect leaf.next_due(1_200_000) is none
}

test "with no report time, a packet on a silent path carries feedback" {
  var leaf = leaf_with_stuck_burst(Settings { ..slow_watchful, report_ns: none })
  expect continue_burst(edit leaf, now: 1_150_000) == Feedback { path: 0, congestion: 9 }
}

test "a packet on a silent path takes no turn from the marks" {
  var leaf = leaf_with_stuck_burst(slow_watchful)
  arrive(edit leaf, from: 1, path: 1, mark: 4, now: 1_100_000)
  for path in [0, 1] {
    expect continue_burst(edit leaf, now: 1_150_000) is none
    expect leaf.send(1, 43, now: 1_150_000).header.feedback?.path == path
  }
}

test "a new flowlet carries no feedback from just when its path goes silent until that ends" {
  var leaf = Leaf.new(0, Settings { ..slow_watchful, paths: 1, report_ns: each(0, 100_000) })
  _ = leaf.send(1, 1, now: 0)
  (now, is_silent) =
    each((999_999, false), (1_000_000, true), (15_999_999, true), (16_000_000, false))
  arrive(edit leaf, from: 1, path: 0, mark: 9, now)
  expect (leaf.send(1, 2, now).header.feedback is none) == is_silent
}

// ## Refusals and extreme settings

test "asking moves the time on even if nothing is due, and a refusal changes nothing" {
  var leaf = Leaf.new(0, each(slow_watchful, slow_plain))
  expect leaf.next_due(50) is none
  before = copy leaf
  expect leaf.send(1, 7, now: 49) fails :time_went_back
  expect leaf.next_due(49) fails :time_went_back
  expect leaf == before
}

test "silence can't be asked about for an unknown path or an earlier time" {
  var leaf = Leaf.new(0, slow_watchful)
  _ = leaf.send(1, 1, now: 50)
  expect leaf.is_silent(0, 0, now: 50) fails :not_a_peer(0)
  expect leaf.is_silent(1, 2, now: 50) fails :unknown_path(2)
  expect leaf.is_silent(1, 0, now: 49) fails :time_went_back
}

test "with both times off, nothing is due or silent, and a mark waits for a reply" {
  var leaf = Leaf.new(0, Settings { ..slow_plain, paths: 1 })
  _ = leaf.send(1, 1, now: 0)
  arrive(edit leaf, from: 1, path: 0, mark: 9, now: 0)
  expect leaf.next_due(2_000_000) is none
  expect reading(leaf, 0, now: 2_000_000) == (0, false)
  expect leaf.send(1, 1, now: 2_000_000).header.feedback == Feedback { path: 0, congestion: 7 }
}

test "the last leaf and the last path are reported on and probed, with the longest times" {
  latest = (1 << 62) - 1
  var leaf = Leaf.new(0, Settings {
    leaves: 65_536,
    paths: 64,
    fade_step_ns: (1 << 58) - 1,
    buckets: 1,
    report_ns: latest,
    silence_ns: latest,
  })

  expect leaf.send(65_535, 1, now: 0).header.path == 63
  arrive(edit leaf, from: 65_535, path: 63, mark: 15, now: 0)
  expect leaf.next_due(latest - 1) is none and not leaf.is_silent(65_535, 63, latest - 1)
  expect leaf.next_due(latest) == report(0, 65_535, on: 63, about: 63, mark: 0)
  expect leaf.send(65_535, 2, latest).header.path == 0
  arrive(edit leaf, from: 65_535, path: 63, mark: 15, now: latest)
  expect all_due(edit leaf, latest) == [probe(65_535, 63)]
  expect leaf.congestion(65_535, 63, latest) == 15
}
