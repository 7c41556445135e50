# Notes

## Open questions
None.

## Rules that must always hold
1. My flow changes path only after it has paused for the set time, or its path has failed. No news of
   an uplink moves it in the middle of a burst.
2. Each new flowlet takes a live path with the lowest recorded congestion, which is the worse of its
   uplink's figure and its returned one. The exception is a bucket that has overflowed. Its extra flows
   share one flowlet, whose path is live but may not be the least congested, and no packet is dropped.
3. Without failures, my packets arrive in order whenever path delays differ by less than the pause.
4. No packet is sent down a path that's known to be dead, or refused a path while one is live.
5. The worst congestion that a packet met is what comes back to its sender's switch, for that path.
6. An old measurement fades to nothing, so no live path is shunned for good. Fifteen steps after the
   last news of a path, of either kind, it reads 0.
7. The tables never grow, however many flows there are.

## Other rules
- A gap of exactly the pause is enough to move. It's counted from the flow's latest packet.
- A flow is its id together with its destination leaf.
- Paths that tie for the lowest congestion are taken in turn, with no preference for a flow's old one.
- A path or an uplink that has never been measured counts as idle. A repaired one keeps its fading figure.
- An uplink's figure counts for every destination. It replaces that uplink's last one, higher or lower.
  It and a returned figure each fade from their own time, and neither replaces the other.
- An uplink's figure is refused for an unknown path, and then for a time that has gone back. It's
  accepted for a dead path, which stays dead. It changes no header's mark, and no figure that's sent back.
- A repair moves no flow, and nor does a failure that's repaired before the flowlet's next packet.
- A returning packet carries one path's latest mark, and the paths with news take turns. A mark is
  sent back once, and fades while it waits. If its packet is lost, the path's next mark replaces it.
- The last reply to arrive counts, even if it was sent first. The header keeps its eight bytes.
- Traffic with no replies teaches a leaf nothing of the links beyond its own uplinks.
- A leaf has one set of tables for each other leaf. The hash of a flow's id has no secret, and ids in a
  row need only spread as well as random ones.
- A leaf refuses a time that's earlier than that of its latest packet or uplink figure, and a packet
  addressed to itself.
- Congestion is the share of a link's speed that's been asked for lately. A simulated link stamps the
  worse of its meter's figure and the share of its window that the packet waits, rounded down.
  A packet that a full queue drops still counts, but one that's offered to a cut cable doesn't.
- In the simulator, a leaf is given an uplink's stamp as soon as a packet is offered to it, be that a
  reply or one that the full queue drops. A link from a spine to a leaf tells nobody.
- A meter's window is 20 µs unless you choose one. Below 10 Gb/s, it's the time to send 25,000 bytes.
- A simulated link runs at its exact speed, and rounds each arrival up to a whole nanosecond.
- In the simulator, every leaf learns of a cut at once, and a packet that's lost on a cut cable is
  reported when it would have come off it.
- The simulator's clock ends at 146 years. A packet that would arrive later is lost as `:out_of_time`.
