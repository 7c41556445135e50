// A drain keeps flowlets off its path while another isn't drained or silent, and costs no packet.

part of proved

// Drains a path, makes other calls, and then sends a packet to that leaf. Returns none if the
// packet is refused.
pub fn send_after_drain(
  edit leaf: Leaf,
  path: PathId,
  packet: History,
  spare: PathId,
) -> Decision? {
  spec to = packet.to
  spec stays_drained = not packet.calls.has(:set_drained(to, path, false))
  spec stays_live =
    (old leaf).is_live(to, spare) and not packet.calls.has(:set_live(to, spare, false))
  spec stays_undrained = spare != path
    and not (old leaf).is_drained(to, spare)
    and not packet.calls.has(:set_drained(to, spare, true))

  // While another path isn't silent, only a flowlet that's under way can use the drained one.
  claim if succeeds and stays_drained and stays_live and stays_undrained and result is some(sent) {
    sent.header.path != path
      or sent.reason is :continued | :shared
      or leaf.is_silent_at(to, spare, packet.now)
  }

  // However many paths are drained, a live one is enough.
  claim if succeeds and stays_live and packet.now >= leaf.latest_time { result is not none }

  leaf.set_drained(packet.to, path, true)
  for call in packet.calls {
    invariant if stays_drained { leaf.is_drained(to, path) }
    invariant if stays_live { leaf.is_live(to, spare) }
    invariant if stays_undrained { not leaf.is_drained(to, spare) }

    make(edit leaf, call)
  }

  leaf.send(packet.to, packet.flow, packet.now) catch _ { none }
}

// With nothing drained, the choice is among all the live paths.
pub proof fn no_drain_no_difference(leaf: Leaf, to: LeafId, path: PathId, now: Nanos) {
  require every other: PathId { not leaf.is_drained(to, other) }
  claim every other: PathId { leaf.is_candidate(to, other, now) == leaf.is_live(to, other) }
  claim leaf.is_least_congested(to, path, now)
    == (leaf.is_live(to, path) and every other: PathId {
      if leaf.is_live(to, other) {
        leaf.recorded(to, path, now) <= leaf.recorded(to, other, now)
      }
    })
}
