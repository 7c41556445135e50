import flowlet { Settings }
import random

const three_leaves = Settings { leaves: 3, paths: 2 }

fn network_of(settings: Settings) -> Network {
  Network { leaves: List.filled_by(settings.leaves, id => Leaf.new(id, settings)) }
}

fn Network.take_out(edit self, id: LeafId, spine: PathId) {
  @set_cable_drained(id, spine, true)
  @set_cable_up(id, spine, false)
}

data NewCable { carries_up: Bool = true, carries_down: Bool = true }

// Returns whether the cable passed. A frame goes up its source's cable and down its destination's,
// and the test mustn't need any but the new one, since all the others may be down.
fn Network.plug_in(edit self, id: LeafId, spine: PathId, cable: NewCable) -> Bool {
  @put_back(id, spine, header => {
    expect header.source == id and header.destination == id and header.path == spine
    cable.carries_up and cable.carries_down
  })
}

// Whether a path is live, and whether it's drained. It has to be the same both ways.
fn Network.state(self, a: LeafId, b: LeafId, path: PathId) -> (Bool, Bool) {
  state = (@leaves[a].is_live(b, path), @leaves[a].is_drained(b, path))
  expect (@leaves[b].is_live(a, path), @leaves[b].is_drained(a, path)) == state
  state
}

// Sends 1,000 new flows, and counts those that take path 1.
fn Network.flows_on_path_1(edit self, from: LeafId, to: LeafId) -> Int {
  var count = 0
  for flow in 0..1000 {
    count += Int(@leaves[from].send(to, u64(flow), now: flow * 100_000).header.path == 1)
  }

  count
}

test "putting a cable back revives no path whose other cable is down" {
  var network = network_of(three_leaves)
  network.set_cable_up(2, 1, false)
  network.take_out(1, 1)
  expect network.plug_in(1, 1, NewCable {})
  expect network.flows_on_path_1(from: 1, to: 2) == 0
  expect network.state(0, 1, path: 1) == (true, false)
  expect network.state(each(0, 1), 2, path: 1) == (false, false)
}

test "a new cable that carries nothing one way fails its test, and gets no flow" {
  var network = network_of(three_leaves)
  network.set_cable_up(2, 1, false)
  network.take_out(1, 1)
  cable = each(NewCable { carries_up: false }, NewCable { carries_down: false })
  has_passed = network.plug_in(1, 1, cable)
  (from, to): (LeafId, LeafId) = each((0, 1), (1, 0))
  expect network.flows_on_path_1(from, to) == 0
  expect not has_passed and network.state(0, 1, path: 1) == (false, true)
}

test "a bad new cable gets no flow even when the only other path is silent" {
  var network = network_of(Settings { ..three_leaves, silence_ns: 1_000_000 })
  network.take_out(1, 1)
  expect not network.plug_in(1, 1, NewCable { carries_down: false })
  expect network.flows_on_path_1(from: 0, to: 1) == 0
  expect network.leaves[0].is_silent(1, 0, now: 100_000_000)
}

// Work on a network's cables, with its own list of those that are down or drained.
data Job {
  network: Network,
  down: List<(LeafId, PathId)> = [],
  drained: List<(LeafId, PathId)> = [],
}

// A cable can also be set down with no drain, which is how a failure is reported. A bad new cable
// is still down, so nothing may take it, even if the other paths are silent.
fn Job.take_any_step(edit self, edit rng: random.Rng, settings: Settings) {
  id: LeafId = rng.below(settings.leaves)
  spine: PathId = rng.below(settings.paths)
  match rng.below(4) {
    0 => {
      @network.set_cable_drained(id, spine, true)
      @drained.push((id, spine))
    }
    1 => {
      @network.set_cable_up(id, spine, false)
      @down.push((id, spine))
    }
    _ if not @down.has((id, spine)) => {}
    else => {
      cable = NewCable { carries_up: rng.chance(0.8), carries_down: rng.chance(0.8) }
      works = cable.carries_up and cable.carries_down
      expect @network.plug_in(id, spine, cable) == works
      if not works { return }
      @down.retain(it => it != (id, spine))
      @drained.retain(it => it != (id, spine))
    }
  }
}

fn has_either(cables: [(LeafId, PathId)], a: LeafId, b: LeafId, path: PathId) -> Bool {
  cables.has((a, path)) or cables.has((b, path))
}

// Sends a packet, and any reports and probes. Half are lost, so that paths go silent.
fn Job.send(edit self, edit rng: random.Rng, from: LeafId, to: LeafId, now: Int) {
  var headers = List<Header>()
  edit leaf = @network.leaves[from]
  if [0, 1, 2].any(path => leaf.is_live(to, path)) {
    headers.push(leaf.send(to, u64(rng.below(4)), now).header)
  }

  while leaf.next_due(now) is some(header) { headers.push(header) }
  for header in headers {
    expect not has_either(@down, from, header.destination, header.path)
    if rng.chance(0.5) { @network.leaves[header.destination].receive(header, now) }
  }
}

test "in any order of work, paths follow their cables, and nothing takes one that's down" (
  seed: u64,
) {
  var rng = random.new(seed)
  settings = Settings {
    leaves: rng.between(2, 4),
    paths: rng.between(1, 3),
    report_ns: 100_000,
    silence_ns: 1_000_000,
  }

  var job = Job { network: network_of(settings) }
  for now in 0..30_000_000 by 300_000 {
    job.take_any_step(edit rng, settings)
    for from in 0..settings.leaves {
      for to in 0..settings.leaves {
        if from == to { continue }
        job.send(edit rng, from, to, now)
        for path in 0..settings.paths {
          expect job.network.state(from, to, path)
            == (not has_either(job.down, from, to, path), has_either(job.drained, from, to, path))
        }
      }
    }
  }
}
