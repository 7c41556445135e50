// Cuts cables silently under traffic from every leaf, and looks at what the senders lose.

import flowlet { Settings }
import random

import ../fabric { Cable, Fabric, Outcome, Packet }

const leaves = 3
const paths = 4
const silence = 200_000
const longest_link = 30_000  // With its queue, under this traffic.
const streams = [(0, 1), (0, 2), (1, 2)]
const settings = Settings { leaves, paths, report_ns: 20_000, silence_ns: silence }
const full_fade = 15 * settings.fade_step_ns

// Sends one-packet flows from leaf 0 to the others and from leaf 1 to leaf 2, with no replies.
fn run_for(edit fabric: Fabric, edit rng: random.Rng, time: Int) -> List<Outcome> {
  var outcomes = List<Outcome>()
  end = fabric.now + time
  while fabric.now < end {
    (from, to) = rng.choice(streams) else panic("there are three")
    fabric.send(Packet { from, to, flow: u64(fabric.now) })
    until = fabric.now + rng.between(1000, 3000)
    while fabric.next_outcome(until) is some(outcome) { outcomes.push(outcome) }
  }

  outcomes
}

fn crosses(outcome: Outcome, leaf: Int, spine: Int) -> Bool {
  outcome.header.path == spine and (outcome.packet.from == leaf or outcome.packet.to == leaf)
}

fn silent_count(fabric: Fabric) -> Int {
  var count = 0
  for (from, to) in streams {
    for path in 0..paths {
      count += Int(fabric.leaves[from].is_silent(to, path, fabric.now))
    }
  }

  count
}

test "a silent cut stops costing packets, and its path is used again once it's repaired" (
  seed: u64,
) {
  var rng = random.new(seed)
  var fabric = Fabric.new(settings, (_, _) => Cable { delay_ns: rng.below(10_000) })
  leaf = rng.below(leaves)
  spine = rng.below(paths)
  _ = run_for(edit fabric, edit rng, 2 * silence)
  expect silent_count(fabric) == 0 and fabric.probes_sent == 0

  // Each leaf is at one end of two of the three streams. A stream only notices once it has tried
  // the path, which may have to fade first, and a report that was past the cut can still end a
  // wait.
  fabric.cut_silently(leaf, spine)
  _ = run_for(edit fabric, edit rng, longest_link)
  lost = run_for(edit fabric, edit rng, full_fade + 2 * silence).filter(it => it.fate != :delivered)
  expect silent_count(fabric) == 2
  for stream in streams {
    times = lost.filter(it => (it.packet.from, it.packet.to) == stream).map(it => it.sent_at)
    expect (times.max() else 0) - (times.min() else 0) < silence
  }

  fabric.set_cable_up(leaf, spine, true)
  _ = run_for(edit fabric, edit rng, 2 * silence)
  expect silent_count(fabric) == 0
  expect run_for(edit fabric, edit rng, full_fade).any(it => crosses(it, leaf, spine))
}

test "a burst that's stuck on a cut path hides the other leaf's marks only until it goes silent" {
  var fabric = Fabric.new(Settings { ..settings, leaves: 2, paths: 2 }, (_, _) => Cable {})
  fabric.cut_silently(1, 1)
  for now in 0..4_000_000 by 5000 {
    while fabric.next_outcome(now) is not none {}
    if now < 2_000_000 {
      expect fabric.send(Packet { from: 1, to: 0, flow: 1 }).header.path == 1
    }

    if now >= silence + 20_000 + longest_link { expect not fabric.leaves[0].is_silent(1, 0, now) }
    fabric.send(Packet { from: 0, to: 1, flow: u64(now) })
  }

  expect not fabric.leaves[0].is_silent(1, 0, fabric.now)
  expect fabric.leaves[0].is_silent(1, 1, fabric.now)
}

test "a cable that's drained first is unplugged and put back with nothing lost" (seed: u64) {
  var rng = random.new(seed)
  var fabric = Fabric.new(settings, (_, _) => Cable { delay_ns: rng.below(10_000) })
  leaf = rng.below(leaves)
  spine = rng.below(paths)
  var before = run_for(edit fabric, edit rng, silence)
  fabric.set_cable_drained(leaf, spine, true)
  before.append(run_for(edit fabric, edit rng, 2 * longest_link))

  var during = List<Outcome>()
  for is_up in [false, true] {
    fabric.set_cable_up(leaf, spine, is_up)
    during.append(run_for(edit fabric, edit rng, 2 * silence))
  }

  expect not during.any(it => crosses(it, leaf, spine))
  fabric.set_cable_drained(leaf, spine, false)
  after = run_for(edit fabric, edit rng, 2 * silence)
  expect after.any(it => crosses(it, leaf, spine))
  expect (before + during + after).all(it => it.fate == :delivered)
}
