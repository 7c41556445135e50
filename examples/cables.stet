// The code of README.md's steps for taking a cable out of service.

import flowlet { Leaf, LeafId, PathId }

data Network { leaves: List<Leaf> }

fn Network.set_cable_up(edit self, id: LeafId, spine: PathId, is_up: Bool) {
  for other in 0..@leaves.size {
    if other == id { continue }
    @leaves[id].set_live(other, spine, is_up)
    @leaves[other].set_live(id, spine, is_up)
  }
}

fn Network.set_cable_drained(edit self, id: LeafId, spine: PathId, is_drained: Bool) {
  for other in 0..@leaves.size {
    if other == id { continue }
    @leaves[id].set_drained(other, spine, is_drained)
    @leaves[other].set_drained(id, spine, is_drained)
  }
}
