# Notes

## Open questions
- **What should a full flowlet table do?** No fixed table can tell every new burst from one that's
  under way, so when it's full something has to give: delivery, order, or the choice of path. We give
  up the choice. Flows that find their bucket full share one flowlet, and until that flowlet pauses,
  a flow that the bucket doesn't know is taken to be part of it. Its path is live, but may no longer
  be the least congested. Each such packet is reported as `:shared`. Under steady overload that flowlet
  never pauses, so it can stay on a jammed path for good. The alternative is to drop the packet.
- **Does a switch count the load on its own uplinks?** The spec says "recorded congestion", and that
  it's learned from returning traffic, so only returned figures count. They include the first link.
  With no replies, a jammed uplink gets its full share of new flowlets. The alternative is to give each
  leaf its uplinks' meters, and take the worse of the two figures.
- **Should a late reply replace a newer figure?** It does. Replies on different paths can cross, so a
  jammed path can look quiet until its next mark comes back. The alternative is to number the feedback,
  which would change the header's bytes.

## Rules that must always hold
1. My flow changes path only after it has paused for the set time, or its path has failed.
2. Each new flowlet takes a live path with the lowest recorded congestion.
3. Without failures, my packets arrive in order whenever path delays differ by less than the pause.
4. No packet is sent down a path that's known to be dead, or refused a path while one is live.
5. The worst congestion that a packet met is what comes back to its sender's switch, for that path.
6. An old measurement fades to nothing, so no live path is shunned for good.
7. The tables never grow, however many flows there are.

## Other rules
- A gap of exactly the pause is enough to move. It's counted from the flow's latest packet.
- A flow is its id together with its destination leaf.
- Paths that tie for the lowest congestion are taken in turn, with no preference for a flow's old one.
- A path that has never been measured counts as idle. A repaired one keeps its fading figure.
- A repair moves no flow, and nor does a failure that's repaired before the flowlet's next packet.
- A returning packet carries one path's latest mark, and the paths with news take turns. A mark is
  sent back once, and fades while it waits. If its packet is lost, the path's next mark replaces it.
- Traffic with no replies teaches a leaf nothing, so its flowlets go round the live paths in turn.
- A leaf refuses a time that's earlier than its latest packet's, and a packet addressed to itself.
- Congestion is the share of a link's speed that's been asked for lately. A simulated link stamps the
  share of its meter's window that the packet has to wait, if that's more.
  A packet that a full queue drops still counts, but one that's offered to a cut cable doesn't.
- A meter's window is 20 µs unless you choose one. Below 10 Gb/s, it's the time to send 25,000 bytes.
- A simulated link runs at its exact speed, and rounds each arrival up to a whole nanosecond.
- In the simulator, every leaf learns of a cut at once, and a packet that's lost on a cut cable is
  reported when it would have come off it.
- The simulator's clock ends at 146 years. A packet that would arrive later is lost as `:out_of_time`.
