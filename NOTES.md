# Notes

## Open questions
- Does rule 11 allow a test of a new cable before its repair is reported? I've taken it to, since the cable
  has been repaired by then. Once it's reported, flows can fall back on it, and a bad one would lose them.
  The test's frame crosses no other cable.

## Rules that must always hold
1. My flow changes path only after it has paused for the set time, or its path has failed. No news of
   an uplink, no silence and no drain moves it in the middle of a burst.
2. No flowlet starts on a drained path while a live path is neither drained nor silent. It chooses among
   the live paths that aren't drained, or if all the live ones are, among those. But if there are some
   that aren't drained and all of them are silent, it chooses among the live drained paths that aren't
   silent, if there are any. It takes one with the lowest recorded congestion, which is the worse of its
   uplink's figure and its returned one. A silent path loses every tie to one that isn't. The exception is
   a bucket that has overflowed. Its extra flows share one flowlet, whose path is live but may be drained
   or not the least congested, and no packet is dropped.
3. Without failures, my packets arrive in order whenever path delays differ by less than the pause.
4. No packet, report or probe is sent down a path that's known to be dead, and no packet is refused a
   path while one is live.
5. The worst congestion that a packet met is what comes back to its sender's switch, for that path.
6. An old measurement fades to nothing, so no working path is shunned for good, even after a silence,
   unless I keep it drained. Fifteen steps after the last news of a path, it reads 0. News is feedback,
   an uplink's figure, or a wait that runs out.
7. The tables never grow, however many flows there are.
8. A path is silent only if something that I sent on it went a whole silence time with no feedback about
   that path, and none has come since.
9. If I ask on time and a path is live, every mark goes back within the report time, and only once.
10. Draining a path, or ending its drain, changes no figure and no other path. With nothing drained, a
    leaf chooses among all its live paths.
11. If I follow README.md's steps, nothing is sent down a cable that I've reported down and haven't
    repaired, whatever else is down or drained.

## Other rules
- A gap of exactly the pause is enough to move. It's counted from the flow's latest packet.
- A flow is its id together with its destination leaf.
- Paths that tie for the lowest congestion are taken in turn, with no preference for a flow's old one.
- A path or an uplink that has never been measured counts as idle. A repaired one keeps its fading figure.
- An uplink's figure counts for every destination. It replaces that uplink's last one, higher or lower.
  It and a returned figure each fade from their own time, and neither replaces the other.
- An uplink's figure is refused for an unknown path, and then for a time that has gone back. It's
  accepted for a dead path, which stays dead. It changes no header's mark, and no figure that's sent back.
- A repair moves no flow, and nor does a failure that's repaired before the flowlet's next packet.
- No path is drained at first. A drain is given no time, and is refused just as a failure is. One call
  ends it, however often it was begun, and that moves no flow. A path that the fabric lacks isn't drained.
- A drained path stays live, and a dead one can be drained. Neither a failure nor a repair ends a drain.
  A flow that fails over chooses as a new flowlet does. Taking a drained path doesn't end its drain.
- A drained path's figures, waits, reports and probes are those of any other, and so are the packets that
  arrive by it.
- A returning packet carries one path's latest mark, and the paths with news take turns. A mark is
  sent back once, and fades while it waits. If its packet is lost, the path's next mark replaces it.
- With a report time, a packet that's sent on a silent path carries no feedback, and the marks keep their
  turns and their report times. With none, it carries feedback like any other.
- The last reply to arrive counts, even if it was sent first. The header keeps its eight bytes.
- With reports off, traffic with no replies teaches a leaf nothing of the links beyond its own uplinks.
- A leaf has one set of tables for each other leaf. The hash of a flow's id has no secret, and ids in a
  row need only spread as well as random ones.
- A leaf refuses a time that's earlier than that of its latest packet, uplink figure or `next_due`, even
  one that gave nothing. It also refuses a packet addressed to itself.
- A mark falls due a report time after the packet or probe that left it unreported. Later ones replace
  it, but don't put that off. A reply can take it back until I ask, even once it's due.
- A report takes the path that it's about, or if that's dead, the lowest live one. With none live, the
  mark stays for a reply, and the path's next packet starts the time afresh. A report leaves no mark,
  starts no wait, makes no probe due, and takes no turn from the marks that wait for replies.
- A packet or a probe starts a wait on its path, unless one is running, and feedback about that path ends
  it. When a wait runs out, the returned figure becomes 15. The path is silent until feedback comes or
  that figure fades to 0. A failure or a repair ends neither a wait nor a silence.
- After each packet to a leaf, a probe is due on each live, silent path to it with no wait running. One
  that's due already keeps its place. It's skipped if those conditions don't hold when I ask.
- Reports are given before probes. Within each kind, they come in the order of the calls that caused
  them, and one packet's probes come lowest path first.
- The report time can be 0, but the silence time can't. A leaf accepts reports and probes whatever its
  own settings.
- A report without feedback, or a probe with it, isn't a header, and `decode` refuses it.
- A meter's figure is the share of a link's speed that's been asked for lately. In the simulator, a packet
  that a full queue drops still counts, but one that's offered to a cut cable doesn't.
- In the simulator, a leaf is given an uplink's stamp as soon as a packet is offered to it, be that a
  reply, a report, a probe or one that the full queue drops. A cut cable gives none, and a link from a
  spine to a leaf tells nobody.
- A simulated report is sent before anything else that happens in its nanosecond, and a probe straight
  after the packet that made it due. Each is 64 bytes, has no outcome, and counts as sent even if it's
  lost. A run with no deadline goes on until the last report has arrived or been lost.
- A simulated link runs at its exact speed, and rounds each arrival up to a whole nanosecond.
- In the simulator, every leaf learns of a cut at once, unless it's silent. Cutting a cable silently
  doesn't undo what they've been told of it. A packet that's lost on a cut cable has its outcome when it
  would have come off it.
- A simulated path is drained, both ways, while either of its two cables is, and every leaf knows at once.
  A drained cable goes on working, and neither a cut nor a repair ends its drain.
- The simulator's clock ends at 146 years. A packet that would arrive later is lost as `:out_of_time`,
  and a report that would fall due later isn't sent.
