// All that a leaf knows about one other leaf.

import ./choice { PathTable }
import ./congestion { CongestionTable }
import ./flowlets { FlowletTable, Route }
import ./header { Feedback }
import ./paths { PathSet, Rotation }
import ./units { Congestion, FlowId, Nanos, PathId }

pub data Peer {
  // The traffic to it.
  paths: PathTable,
  flowlets: FlowletTable,
  ties: Rotation,  // Whose turn it is among the best paths.

  // The traffic from it.
  marks: CongestionTable,           // The latest mark to come by each path.
  owed: PathSet = PathSet {},       // The paths whose latest mark hasn't been sent back yet.
  replies: Rotation = Rotation {},  // Whose turn it is among those.
}

// A flow keeps its path while its flowlet lasts. Otherwise the best paths take turns.
pub fn Peer.route(edit self, uplinks: CongestionTable, flow: FlowId, now: Nanos) -> Route {
  proved require @paths.fits(uplinks) and not @paths.live.is_empty()
  proved require @paths.can_be_read_at(now) and uplinks.can_be_read_at(now)
  claim never panics

  @flowlets.route(flow, now, @paths.live, () => @ties.pick(@paths.best(uplinks, now)))
}

pub fn Peer.keep_mark(edit self, path: PathId, mark: Congestion, now: Nanos) {
  @marks.record(path, mark, now)
  @owed.add(path)
}

// Takes the owed mark whose turn it is to go back in a reply.
pub fn Peer.next_feedback(edit self, now: Nanos) -> Feedback? {
  if @owed.is_empty() { return none }
  path = @replies.pick(@owed)
  @take_mark(path, now)
}

// A mark fades while it waits and is sent back only once. Otherwise returning traffic would keep
// renewing the old figure of a path that nothing uses, and that path would never be retried.
pub fn Peer.take_mark(edit self, path: PathId, now: Nanos) -> Feedback {
  @owed.remove(path)
  Feedback { path, congestion: @marks.get(path, now) }
}
