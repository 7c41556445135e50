import flowlet { Settings }

const plain = Settings { leaves: 3, paths: 2 }

fn network_of(settings: Settings) -> Network {
  Network { leaves: List.filled_by(settings.leaves, id => Leaf.new(id, settings)) }
}

fn Network.take_out(edit self, id: LeafId, spine: PathId) {
  @set_cable_drained(id, spine, true)
  @set_cable_up(id, spine, false)
}

fn Network.put_back(edit self, id: LeafId, spine: PathId) {
  @set_cable_up(id, spine, true)
  @set_cable_drained(id, spine, false)
}

// Whether a path is live, and whether it's drained. It has to be the same both ways.
fn Network.state(self, a: LeafId, b: LeafId, path: PathId) -> (Bool, Bool) {
  state = (@leaves[a].is_live(b, path), @leaves[a].is_drained(b, path))
  expect (@leaves[b].is_live(a, path), @leaves[b].is_drained(a, path)) == state
  state
}

// Sends 1,000 new flows, and counts those that take path 1.
fn Network.flows_on_path_1(edit self, from: LeafId, to: LeafId) -> Int {
  var count = 0
  for flow in 0..1000 {
    count += Int(@leaves[from].send(to, u64(flow), now: flow * 100_000).header.path == 1)
  }

  count
}

test "putting a cable back revives no path whose other cable is down" {
  var network = network_of(plain)
  network.set_cable_up(2, 1, false)
  network.take_out(1, 1)
  network.put_back(1, 1)
  expect network.flows_on_path_1(from: 1, to: 2) == 0
  expect network.state(0, 1, path: 1) == (true, false)
  expect network.state(each(0, 1), 2, path: 1) == (false, false)
}
