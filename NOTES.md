# Notes

## Rules that must always hold
1. My flow changes path only after it has paused for the set time, or its path has failed. No repair, no
   news of an uplink, no silence and no drain moves it in the middle of a burst.
2. A flowlet that starts or fails over takes a candidate with the lowest recorded congestion, which is the
   worse of its uplink's figure and its returned one. A silent path loses every tie to one that isn't.
   - The candidates are the live paths that aren't drained, or if all the live ones are, those.
   - If some live paths aren't drained and all of those are silent, the candidates are the live drained
     paths that aren't silent, if there are any. So no flowlet starts on a drained path while a live path
     is neither drained nor silent.
   - The exception is a bucket that has overflowed. Its extra flows share one flowlet, whose path is live
     but may be drained or not the least congested, and no packet is dropped.
3. Without failures, my packets arrive in order whenever path delays differ by less than the pause.
4. No packet, report or probe is sent down a path that's known to be dead, and no packet is refused a
   path while one is live. If I follow README.md's steps, nothing is sent down a cable that I've reported
   down and haven't repaired, whatever else is down or drained. A new cable may be tested before its repair
   is reported.
5. The worst congestion that a packet met is what comes back to its sender's switch, for that path.
6. An old measurement fades to nothing, so no working path is shunned for good, even after a silence,
   unless I keep it drained. Fifteen steps after the last news of a path, it reads 0. News is feedback,
   an uplink's figure, or a wait that runs out.
7. The tables never grow, however many flows there are.
8. A path is silent only if something that I sent on it went a whole silence time with no feedback about
   that path, and none has come since.
9. If I ask on time and a path is live, every mark goes back within the report time, and only once.
10. Draining a path, or ending its drain, changes no figure and no other path.

## Other rules

### Flows and paths
- A flow is its id together with its destination leaf.
- A gap of exactly the pause is enough to move. It's counted from the flow's latest packet.
- Paths that tie for the lowest congestion are taken in turn, with no preference for a flow's old one.
- A failure that's repaired before a flowlet's next packet doesn't move it. A repaired path keeps its
  fading figure.
- A path can be drained whether it's live or dead. One call ends a drain, however often it was begun.
- A path that the fabric lacks is neither live nor drained.

### Refusals
- A call is refused for an unknown leaf, then for an unknown path, and then for a time that has gone back.
- A time has gone back if it's earlier than that of the leaf's latest packet, uplink figure or `next_due`,
  even one that gave nothing.
- A leaf accepts an uplink's figure for a dead path, and reports and probes whatever its own settings.
- A report without feedback, or a probe with it, isn't a header, and `decode` refuses it.
- The report time can be 0, but the silence time can't.

### Marks and reports
- A returning packet carries one path's latest mark, and the paths with news take turns. If that packet is
  lost, the path's next mark replaces the lost one.
- A mark falls due a report time after the packet or probe that left it owed. Later ones replace it, but
  don't put that off. A reply can take it back until I ask, even once it's due.
- If no path is live when I ask, a mark that's due stays for a reply, and its path's next packet starts the
  time afresh.
- A report leaves no mark, starts no wait and makes no probe due. Neither a report nor a packet that carries
  no feedback takes a turn from the marks that wait for replies.

### Silence and probes
- A packet or a probe starts a wait on its path, unless one is running, and feedback about that path ends
  it. When a wait runs out, the returned figure becomes 15, and the path is silent until feedback comes or
  that fades to 0. A failure or a repair ends neither a wait nor a silence.
- After each packet to a leaf, a probe is due on each live, silent path to it with no wait running. One
  that's due already keeps its place. It's skipped if those conditions don't hold when I ask.
- Reports are given before probes. Within each kind, they come in the order of the calls that caused
  them, and one packet's probes come lowest path first.

### The simulator
- A meter's figure is the share of a link's speed that's been asked for lately. A packet that a full queue
  drops still counts, but one that's offered to a cut cable doesn't.
- A leaf is given an uplink's stamp as soon as a packet is offered to it, be that a reply, a report, a probe
  or one that the full queue drops. A cut cable gives none, and a link from a spine to a leaf tells nobody.
- A report is sent before anything else that happens in its nanosecond, unless the report time is 0. Then
  the outcome of the packet that left the mark comes first, and a reply that's sent straight after it can
  take the mark, so that no report goes.
- A probe is sent straight after the packet that made it due.
- A report or a probe is 64 bytes, has no outcome, and counts as sent even if it's lost. A run with no
  deadline goes on until the last report has arrived or been lost.
- A link runs at its exact speed, and rounds each arrival up to a whole nanosecond.
- Cutting a cable silently doesn't undo what the leaves have been told of it. A packet that's lost on a cut
  cable has its outcome when it would have come off it.
- A drained cable goes on working, and neither a cut nor a repair ends its drain.
- The clock ends at 146 years. A packet that would arrive later is lost as `:out_of_time`, and a report
  that would fall due later isn't sent.
