// The lemma that ties the choice in src/choice.stet to the terms that `Leaf.send` claims it in.

part of flowlet

// The paths that the tables choose from are the least congested candidates that lose no tie.
proof fn tables_choose_well(leaf: Leaf, to: LeafId, now: Nanos) {
  require leaf.has_peer(to), now >= leaf.latest_time

  spec table = leaf.peers[to].paths
  spec candidates = table.candidates(table.silent(now))

  claim every path: PathId {
    (leaf.is_least_congested(to, path, now) and not leaf.loses_tie(to, path, now))
      == table.is_best(leaf.uplinks, candidates, path, now)
  }

  prove table.can_be_read_at(now)
  prove every path: PathId {
    leaf.is_live(to, path) == table.live.has(path)
      and leaf.is_drained(to, path) == table.drained.has(path)
      and leaf.is_silent_at(to, path, now) == table.silent(now).has(path)
  }

  prove every path: PathId { leaf.is_candidate(to, path, now) == candidates.has(path) }
  prove every path: PathId {
    table.rank(leaf.uplinks, path, now)
      == 2 * leaf.recorded(to, path, now) + Int(leaf.is_silent_at(to, path, now))
  }
}
