# Reviews

## 2027-01-08, after drains were added (da5fcbe)

I found no bug in the code, and one in README.md's steps for putting a cable back.

### What I tried
All of it was from a separate project that imports the package, and none of it is committed.
- I wrote a plain model of the simulator and its leaves from NOTES.md and the code, and compared every decision,
  outcome, time and figure in 3,000 random runs of 800 calls. They had cuts, silent cuts, repairs and drains, 1 to 64
  paths, packets of 0 bytes to 4 GB, the least and greatest times, and the end of the clock. All agreed. No bucket
  overflowed in these.
- I ran 4 million packets through fabrics of 4 and 256 leaves, some overloaded, while drains came and went. There was
  one outcome for each, and none was out of order. One leaf of 65,536, with 64 paths, took 0.6 s for 4 million each of
  sends, receives and drains.
- The demo prints what README.md shows, and the shares of flows that overflow are as it says.
- I followed README.md's steps for a cable, and tried the gaps below.

### Bug: putting a cable back, as README.md says, revives paths that have really failed
- **Input.** There are 3 leaves and 2 paths, with the default settings. Leaf 2's cable to spine 1 has failed, and every
  leaf has been told by `set_live`. Take leaf 1's cable to spine 1 out of service and put it back, by steps 1 to 5, making
  each call for every other leaf as README.md says. Then leaf 1 sends 1,000 new flows to leaf 2, 100 µs apart.
- **The right answer.** Path 1 between leaves 1 and 2 stays dead, and all 1,000 take path 0. Its other cable is still
  known to be down, and rule 4 in NOTES.md says that nothing is sent down such a path. The simulator's `set_cable_up`
  keeps it dead.
- **What happened.** After step 4 the path is live at both leaves, and 500 of the 1,000 went down the failed cable, with
  no refusal. With a report time of 100 µs and a silence time of 1 ms, 5 did. `set_live` does just what it's told, and
  README.md warns of a path's two cables only for drains.

### Gaps for the owner to decide
These are deliberate or written down, but could hurt. The first three have 2 leaves, 2 paths, a report time of 100 µs
and a silence time of 1 ms, and leaf 0 sends 10,000 packets, 10 µs apart.
1. **A silent cut during a drain loses everything, though the drained path works.** With path 1 drained and path 0 cut
   silently after the first packet, the other 9,999, all new flows, were lost. The leaf knew that path 0 was silent.
   The ticket asks for this ("however congested or silent"). Should a drained path be used when all the others are silent?
2. **A drain can move nothing, and no call says so.** With path 1 drained and path 0 then dead, all 10,000 took path 1, as
   `:new_flowlet`. One flow that never paused stayed on it too. These are the two open questions in NOTES.md.
3. **A flow that never pauses stays on a silent path.** It lost 9,999 packets, for 99 ms of which the leaf knew that the
   path was silent.
4. **New flows can start on a drained path, by joining an overflow.** With 1 bucket and 2 paths, send flows 1 to 8 at 0,
   and flow 8 again at 400,000, and drain path 0. New flow 99 takes path 0 at 600,000, and is `:continued` there at
   1,000,000 and 1,400,000, after the overflow has ended. With the default table, 4 paths and 2,000 new flows to a pause,
   732 of 40,000 still took the drained path 40 to 50 ms after the drain. With 1,000 to a pause, none did.
5. **A switch that stamps from `LinkMeter` alone, as README.md's example does, marks a jam as quiet.** At 10 Gb/s, record
   240,000 bytes at 0. A packet at 20,000 reads 1, though it would wait 172 µs. The simulator stamps for the queue too, and
   a comment in src/meter.stet says to, but README.md's example doesn't.

These behaved as README.md says, and the owner has chosen them: a late reply of 0 replaces a newer 15, and a path whose
way back is cut goes silent (it got 50 of 10,000 flows). A silence time with no reports silenced both working paths.

One harmless difference from NOTES.md: with a report time of 0, a simulated report isn't first in its nanosecond. A reply
that's sent straight after the outcome takes the mark, and no report goes.

## 2027-01-08, a second look at the same code (c7e0e00)

I found no new bug. The one above, in step 4 of README.md's steps for a cable, is still open.

### What I tried
I looked where the review above didn't, from a separate project that isn't committed.
- **Overflows in the simulator.** There were 2,000 random runs of 3,000 sends, with 1 or 2 buckets, unequal cables, drains
  and both times on, and cuts in half of them. Nearly half of the packets were `:shared`. Each had one outcome, and none
  took a dead path or moved in a burst without a failure. Each new flowlet took a least congested path that wasn't
  drained, if one was live. With no cuts, none was out of order, and a path went silent in just one run, which had drops.
  With queues too deep to drop, none went silent, and the 7 packets that were overtaken had delays more than a pause apart.
- **Whether rerouting helps.** I compared it with hashing each flow to a path, for 1 to 64 senders, 4 to 64 paths, flows of
  1 to 400 packets and loads of 30% to 85%. With 4 paths it mostly lost as few or far fewer. See gap 1 for more paths.
- **Headers.** Of all 16.7 million values of bytes 5 to 7, `decode` accepts as many as the layout allows. Each encodes
  back the same, except that it ignores byte 7 when there's no feedback.
- **Using the package.** README.md's example runs as it's written. `stet release` passes for it and for the package.
- **Memory.** The largest leaf takes 1.1 GB with 4 paths, as README.md says. With 64, a report time adds 22 bytes for each
  path and a silence time adds 39, where it says 17 and 33.

### Gaps for the owner to decide
Each follows from the rules as they're written, but README.md doesn't warn of how much it can cost. Settings and cables
are the defaults unless I say otherwise, and each packet that arrives gets a 64-byte reply.
1. **With many paths, rerouting can drop 9% of traffic that plain hashing carries with no loss.** There are 64 paths, and
   16 leaves send to a 17th for 30 ms, at 70% of what its cables can carry. Flows start at random, and each is 10 packets
   of 1,500 bytes, 3 µs apart. Hashed, none of the 1,120,000 packets was lost, and the mean delay was 15 µs. Rerouted,
   103,564 were lost, and it was 101 µs. Other seeds, 2,048 buckets, and both times on gave much the same. It was 0.6% with
   32 paths, none with 8, and 49 packets at half load. The fade step matters: with 100 µs, 5,508 were lost, and with 20 µs,
   none. Should the default be shorter, or README.md say how to choose it? It also ties the silence time to the fade step.
2. **A silent cut of the sender's own cable attracts nearly every new flow.** With 2 leaves and 4 paths, cut leaf 0's cable
   to spine 0 silently, and send 10,000 one-packet flows to leaf 1, 1 µs apart. Of those, 9,967 took the cut path, which
   reads 0 while the working ones read more. With 16 paths, 9,842 did. With a report time of 100 µs and a silence time of
   1 ms, about 1,060 did. The demo cuts the receiver's cable, which is the mild case: that lost 2,629 here.
3. **A new cable that's bad looks healthy until its drain ends.** Step 4 says that you can test it, but while the other
   paths are live, the leaf sends nothing on it. I followed the steps in gap 2's fabric, with a new cable that carries
   nothing. After 100,000 more packets it had had no probe, wasn't silent and read 0, even with both times on. After step 5
   it took 9,949 of 10,000 new flows, or 1,004 with both times on. Should README.md say how to test it?
4. **Large packets blind the default meter.** At 10 Gb/s, a steady stream of 9,000-byte packets reads 5 at loads of 1%, 10%
   and 30%. One of 65,536-byte packets reads 15 at every load from 1% up. A comment in src/meter.stet says to lengthen the
   window, but README.md doesn't.
5. **One wrong time stops a leaf for good.** After `next_due(1 << 61)`, a `send` at the true time is refused as
   `:time_went_back`. The only way out is a new leaf, which forgets its dead paths and its drains.
6. **The simulator's memory grows with the square of its leaves.** With the default buckets, `Fabric.new` takes 1.1 GB for
   256 leaves and 4.4 GB for 512. README.md only says to lower `buckets` "if you have thousands".
