// The code of README.md's steps for taking a cable out of service.

import flowlet { Header, Leaf, LeafId, PathId }

data Network {
  leaves: List<Leaf>,
  down: Set<(LeafId, PathId)> = Set(),
  drained: Set<(LeafId, PathId)> = Set(),
}

// A path is only live if both of its cables are up.
fn Network.set_cable_up(edit self, id: LeafId, spine: PathId, is_up: Bool) {
  if is_up { _ = @down.swap_remove((id, spine)) } else { @down.add((id, spine)) }
  for other in 0..@leaves[id].settings.leaves {
    if other == id { continue }
    is_live = is_up and not @down.has((other, spine))
    @leaves[id].set_live(other, spine, is_live)
    @leaves[other].set_live(id, spine, is_live)
  }
}

// A path is drained while either of its cables is.
fn Network.set_cable_drained(edit self, id: LeafId, spine: PathId, is_drained: Bool) {
  if is_drained { @drained.add((id, spine)) } else { _ = @drained.swap_remove((id, spine)) }
  for other in 0..@leaves[id].settings.leaves {
    if other == id { continue }
    is_either_drained = is_drained or @drained.has((other, spine))
    @leaves[id].set_drained(other, spine, is_either_drained)
    @leaves[other].set_drained(id, spine, is_either_drained)
  }
}

// Tests a cable that's plugged in but still set down, and returns it to service if it passes.
// `comes_back` sends a frame with this header up the cable, and says whether it came back down.
fn Network.put_back(edit self, id: LeafId, spine: PathId, comes_back: fn(Header) -> Bool) -> Bool {
  if not comes_back(Header { source: id, destination: id, path: spine }) { return false }
  @set_cable_up(id, spine, true)
  @set_cable_drained(id, spine, false)
  true
}
