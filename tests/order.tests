// Sends bursty traffic across whole fabrics, and looks at the order in which it arrives.

import flowlet { Settings }
import random

import ../fabric { Cable, Fabric, Outcome, Packet }

const pause = 20_000
const settings = Settings { leaves: 3, paths: 4, pause_ns: pause, fade_step_ns: 50_000, buckets: 1 }

// The silence time is too short, so that working paths keep going silent and being probed.
const jumpy = Settings { ..settings, report_ns: 5000, silence_ns: 10_000 }

// Sends packets whose tags count up, and returns their outcomes in the order that they happened.
fn run_traffic(edit rng: random.Rng, flows: Int, has_failures: Bool) -> List<Outcome> {
  has_drains = each(false, true)

  // A link takes at most 9,999 ns: 4,799 to carry a packet, 4,000 in its queue and 1,200 to send
  // it. So two paths differ by less than the pause.
  var fabric = Fabric.new(each(settings, jumpy), (_, _) => Cable {
    delay_ns: rng.below(4800),
    max_wait_ns: 4000,
  })

  var outcomes = List<Outcome>(), accepted = List<Int>()
  for tag in 0..600 {
    until = fabric.now + rng.below(if rng.chance(0.01) { 2 * pause } else { 300 })
    while fabric.next_outcome(until) is some(outcome) { outcomes.push(outcome) }
    if has_failures and rng.chance(0.1) {
      fabric.set_cable_up(rng.below(3), rng.below(4), rng.chance(0.6))
    }

    if has_failures and rng.chance(0.01) { fabric.cut_silently(rng.below(3), rng.below(4)) }
    if has_drains and rng.chance(0.1) {
      fabric.set_cable_drained(rng.below(3), rng.below(4), rng.chance(0.5))
    }

    from = rng.below(3)
    to = (from + rng.between(1, 2)) % 3
    packet = Packet { from, to, flow: u64(rng.below(flows)), bytes: u32(rng.below(1501)), tag }
    if [0, 1, 2, 3].any(path => fabric.leaves[from].is_live(to, path)) {
      fabric.send(packet)
      accepted.push(tag)
    } else {
      expect has_failures
      expect fabric.send(packet) fails :no_live_path(_)
    }
  }

  while fabric.next_outcome() is some(outcome) { outcomes.push(outcome) }
  expect outcomes.map(outcome => outcome.packet.tag).sorted() == accepted
  outcomes
}

test "every flow arrives in order, with room in the tables or without" (seed: u64) {
  var rng = random.new(seed), latest = Map<(Int, Int, u64), Int>()
  for outcome in run_traffic(edit rng, flows: each(4, 20), has_failures: false) {
    if outcome.fate == :lost(:queue_full) { continue }
    expect outcome.fate == :delivered
    Packet { from, to, flow, tag, .. } = outcome.packet
    if latest.get((from, to, flow)) is some(previous) { expect previous < tag }
    latest[(from, to, flow)] = tag
  }
}

test "each packet has one outcome, in time order, while cables fail" (seed: u64) {
  var rng = random.new(seed)
  outcomes = run_traffic(edit rng, flows: 20, has_failures: true)
  expect outcomes.map(outcome => outcome.ended_at).is_sorted()
}

// Sends a packet by a slow path, and another after a gap, with a fast path next in turn.
fn is_overtaken(slower_by: Int, gap: Int) -> Bool {
  var fabric = Fabric.new(settings, (leaf, spine) => Cable {
    delay_ns: if (leaf, spine) == (0, 1) { slower_by } else { 0 },
  })

  packet = Packet { from: 0, to: 1, flow: 7 }
  expect fabric.send(packet).header.path == 1
  if fabric.next_outcome(gap) is not none { return false }
  fabric.send(Packet { ..packet, tag: 1 })
  fabric.next_outcome()?.packet.tag == 1
}

test "order holds right up to a difference of one pause, and can be lost beyond it" {
  expect not is_overtaken(slower_by: pause - 1, gap: each(0, pause - 1, pause, pause + 1))
  expect is_overtaken(slower_by: pause + 1, gap: pause)
}
