# flowlet

A data center forwarding layer that moves flows to less congested paths during their natural pauses.
It's a Stet package, in the style of CONGA (Alizadeh et al., SIGCOMM 2014).

A *flowlet* is a burst of a flow's packets, with a pause before it that's long enough to change paths
safely. The sender's leaf switch gives each new flowlet the live path with the lowest recorded
congestion. Every switch on the way stamps the header with the worst congestion so far, from 0 to 15,
and returning packets carry that figure back. A leaf also counts its own uplinks, and a path's recorded
congestion is the worse of the two figures. Figures fade, so a path that was jammed gets retried.

Two settings, both off by default, cover what returning packets can't. A *report* takes back a mark that
no reply has, and a path that nothing is heard of goes *silent*, and is avoided until a *probe* gets
through.

Before maintenance you can *drain* a path, so that flows leave it at their next pause. If the other paths
all go silent, new flowlets fall back on it until one of them is heard of or its silence fades.

## Using it

Add it to your project with `stet add PATH/TO/THIS/FOLDER net/flowlet`.

```stet
import net/flowlet { Congestion, Header, Leaf, LinkMeter, Nanos, Settings }

// Each switch stamps a packet as it joins the queue of the link that it leaves by. wait_ns is how
// long that link will take to send what's ahead of it.
fn stamp(
  edit header: Header,
  edit meter: LinkMeter,
  bytes: Size,
  wait_ns: Nanos,
  now: Nanos,
) -> Congestion {
  congestion = meter.record_queued(bytes, wait_ns, now)
  header.stamp(congestion)
  congestion
}

fn main() {
  settings = Settings { leaves: 2, paths: 2, pause_ns: 500_000 }
  var shop = Leaf.new(0, settings), checkout = Leaf.new(1, settings)

  // The sender's leaf picks a path. Times are nanoseconds on any clock that doesn't go back.
  var header = shop.send(to: 1, flow: 42, now: 20_000).header

  // Its first link is still sending an earlier burst, so the packet has to wait 172 us.
  var meter = LinkMeter.new(mbps: 10_000)
  _ = meter.record(bytes: 240_000, now: 0)
  congestion = stamp(edit header, edit meter, 1500, 172_000, now: 20_000)

  // That link is the sender's own uplink, so its leaf needn't wait for a reply to learn of it.
  shop.record_uplink(header.path, congestion, now: 20_000)

  // The header crosses the wire as 8 bytes, and a reply carries its mark back.
  arrived = Header.decode(header.encode()) else return
  checkout.receive(arrived, now: 197_000)
  shop.receive(checkout.send(to: 0, flow: 42, now: 198_000).header, now: 200_000)

  // The flow stays on path 1 while its burst lasts, and moves to path 0 after a pause.
  for now in [205_000, 705_000] {
    decision = shop.send(to: 1, flow: 42, now: now)
    Console.print("path {decision.header.path}: {decision.reason.name}")
  }
}
```

**A stamp is the worse of the meter's figure and the share of the meter's window that the packet waits,**
which is `15 × wait / window`, rounded down, and at most 15. `record_queued` gives that, and the simulator's
links use it too. `record` gives the meter's figure alone, which forgets a burst after a window, and would
read 1 here. The window is 20 µs unless you give `LinkMeter.new` another. Below 10 Gb/s, it's the time to
send 25,000 bytes.

| Call | What it does |
|-|-|
| `leaf.send(to, flow, now)` | Returns a packet's header, and the reason for its path. A flow is any u64, such as a hash of its addresses and ports. |
| `leaf.receive(header, now)` | Learns from a packet that has arrived. |
| `leaf.record_uplink(path, congestion, now)` | Gives a figure for a path's first link, which counts for every destination. It replaces that uplink's last one, and is never sent on. |
| `leaf.next_due(now)` | Returns the header of the next report or probe to send, to any leaf, or none. Its `kind` says which. |
| `leaf.set_live(to, path, is_live)` | Reports a path's failure or repair. Only report a repair when both of its cables work. A path that's only silent stays live. |
| `leaf.set_drained(to, path, is_drained)` | Drains a path, or ends its drain. That isn't a failure or a repair. |
| `leaf.congestion(to, path, now)` | Returns a path's recorded congestion: the worse of its uplink's figure and its returned one. |
| `leaf.is_silent(to, path, now)` | Says whether a path has gone silent. |

Each can fail with a `Refusal`, such as `:no_live_path`, and then changes nothing. To ask about a path,
there are also `leaf.is_live(to, path)` and `leaf.is_drained(to, path)`, which can't fail.

| Setting | Default | Meaning |
|-|-|-|
| `leaves`, `paths` | | Up to 65,536 leaves, with up to 64 paths between any two. |
| `pause_ns` | 500 µs | The gap that ends a flowlet. Make it longer than any difference in path delays, counting queues. |
| `fade_step_ns` | 500 µs | How long a figure takes to lose one level. |
| `buckets` | 128 | The size of the flowlet table for each other leaf. A bucket holds 7 flowlets in 128 bytes. |
| `report_ns` | off | How long a mark waits for a reply before it goes back in a report. |
| `silence_ns` | off | How long a path that you've sent on may go without feedback. Then its returned figure becomes 15, and it loses ties. |

## Choosing the fade step

No step suits all traffic, and **rerouting can still lose more than plain hashing.** Senders that act on the
same old figures crowd onto the same paths, which hashing never makes them do. So start with the default,
run your own traffic through the simulator with several steps, and compare the loss with hashing's.

**With many paths and short flows, try shorter steps,** so that a path isn't shunned long after its jam has
cleared. Try several, since the loss doesn't fall steadily. Here's one run of each, with flows of 10 packets
to one leaf over 64 paths, at 70% load. With 16 senders, hashing loses none of that.

| Packets lost with a step of | 1 ms | 500 µs | 250 µs | 100 µs | 20 µs |
|-|-|-|-|-|-|
| 16 senders | 4.3% | 0.24% | 0.13% | 0.52% | under 0.01% |
| 64 senders | 0.02% | 0.15% | 1.7% | 0.19% | none |

**A shorter step costs more in a silent cut,** since the cut path's 15 fades further while each probe waits,
and it gets new flows again. With both times on, the demo's cut drops 9,494 packets at 500 µs, and 5,655 at
1 ms. If 15 steps are less than the silence time, the path even stops being silent between probes.

## Reports and silence

With either time set, call `next_due` until it gives none, after each `send` and a report time after each
`receive`. A timer works too, but makes each one late by up to a tick. Send each header by its path with
no payload. Switches stamp it like any other, and the other leaf passes it to `receive`.

```stet
while leaf.next_due(now) is some(header) { transmit(header.path, header.encode()) }
```

**Choose the report time first.** It's how stale a figure can be when there are no replies, so keep it
well below the pause and the fade step. Keep it above the time that a reply usually takes, so that replies
do most of the work. It costs at most one report for each path in each report time: at 100 µs and 64
bytes, 5 Mb/s for a path that's in use.

**Make the silence time longer than the other leaves' report time plus the slowest round trip,** counting
full queues and how late they may ask. Any shorter, and working paths go silent. But a cut path takes new
flows for one silence time, and its 15 fades while each probe waits, so keep it to a fade step or two.
With the simulator's cables, a round trip can queue for 4 × 200 µs, so 100 µs and 1 ms suit them.

**Don't set a silence time without a report time at the other leaves,** unless every packet gets a prompt
reply. Otherwise each path that you use goes silent.

With a report time, a packet on a silent path carries no feedback, since it would likely be lost. The marks
wait for another packet, or for their reports.

## Taking a cable out of service

The cable from leaf `id` to spine `spine` is part of path `spine` between that leaf and every other. Each
path has two cables, but a leaf only knows of paths, and does just what it's told. So keep a record of the
cables that are down or drained, as this code does. **Report every failure through it too,** with
`set_cable_up(id, spine, false)`, and start by doing that for any cable that's already down. Do the same
with any drains. If the record lacks one, putting another cable back will undo it.

```stet
import net/flowlet { Header, Leaf, LeafId, PathId }

data Network {
  leaves: List<Leaf>,
  down: Set<(LeafId, PathId)> = Set(),
  drained: Set<(LeafId, PathId)> = Set(),
}

// A path is only live if both of its cables are up.
fn Network.set_cable_up(edit self, id: LeafId, spine: PathId, is_up: Bool) {
  if is_up { _ = @down.swap_remove((id, spine)) } else { @down.add((id, spine)) }
  for other in 0..@leaves[id].settings.leaves {
    if other == id { continue }
    is_live = is_up and not @down.has((other, spine))
    @leaves[id].set_live(other, spine, is_live)
    @leaves[other].set_live(id, spine, is_live)
  }
}

// A path is drained while either of its cables is.
fn Network.set_cable_drained(edit self, id: LeafId, spine: PathId, is_drained: Bool) {
  if is_drained { @drained.add((id, spine)) } else { _ = @drained.swap_remove((id, spine)) }
  for other in 0..@leaves[id].settings.leaves {
    if other == id { continue }
    is_either_drained = is_drained or @drained.has((other, spine))
    @leaves[id].set_drained(other, spine, is_either_drained)
    @leaves[other].set_drained(id, spine, is_either_drained)
  }
}

// Tests a cable that's plugged in but still set down, and returns it to service if it passes.
// `comes_back` sends a frame with this header up the cable, and says whether it came back down.
fn Network.put_back(edit self, id: LeafId, spine: PathId, comes_back: fn(Header) -> Bool) -> Bool {
  if not comes_back(Header { source: id, destination: id, path: spine }) { return false }
  @set_cable_up(id, spine, true)
  @set_cable_drained(id, spine, false)
  true
}
```

1. **Drain it,** with `set_cable_drained(id, spine, true)`. New flowlets now take other paths, however
   congested those are. But they can still use it if every other live path to a leaf is drained or silent.
   So before you go on, check that each pair of leaves that needs it has another path that works.
2. **Wait until the cable is quiet.** A drain moves no burst, so watch the cable's own counters. A flow
   that never pauses stays on it, and so does an overflow that never ends, with any new flows that join it.
3. **Set it down,** with `set_cable_up(id, spine, false)`. That stops its reports and probes, and moves any
   bursts that are left, whose packets may then be reordered. `is_drained` tells this from a fault. Let the
   last packets cross, and unplug it.

To put it back:

4. **Plug it in, but don't report the repair yet.** A drain alone doesn't keep flows off a bad cable, since
   they fall back on it if the other paths fail or go silent. While it's set down, the leaves send it nothing.
5. **Test it, with `put_back`.** A `congestion` of 0 and an `is_silent` of false **prove nothing of an unused
   path,** because a leaf only probes a path that it has sent on and not heard of. So send your own frame,
   from the cable's leaf to itself. It goes up the cable, and the spine stamps it and forwards it by its
   destination, back down the same cable. That tries both directions, needs no other cable, and risks no flow.
   In `comes_back`, put the header on a full-size frame, send that straight out of the cable's port, and watch
   that port for a round trip. Don't use `send` or `receive`, which refuse such a frame. To catch a cable that
   only loses some, send many, and want them all back.
6. **If it passes,** `put_back` reports the repair and ends the drain, and flows come back as they start new
   flowlets. A path whose other cable is down stays dead, and one whose other cable is drained stays drained.
   If it fails, nothing changes, so replace the cable and test again.

If your spines won't send a frame back the way that it came, have `comes_back` send one each way between this
leaf and another whose cable to that spine works, and return true only if both arrive.

## Limits

**When a bucket overflows,** no packet is dropped. Its extra flows share one flowlet until they find
room, or all pause at once. They stay in order and on a live path, but a new burst among them can't pick
the least congested one. Under steady overload that flowlet never pauses, so it can stay on a jammed
path for good. Their packets have the reason `:shared`. If you see many, raise `buckets`.

Allow a bucket for every one or two flows that send to one leaf within a pause. With the default and
200 short flows to a pause, 0.1% of them share. With 400 it's 5%, and with 600 it's 25%.

**A leaf has tables for each other leaf.** The default takes about 17 KB for each, or 1.1 GB in a fabric
of 65,536, so lower `buckets` if you have thousands. A report time adds 17 bytes for each path to each
leaf, and a silence time adds 33.

**The hash has no secret,** so someone who can choose flow ids can overflow a bucket on purpose. Ids in a
row spread only as well as random ones: of 640 at once, about 16 share.

**The last reply to arrive counts,** since the header's eight bytes don't number the feedback. If two
replies cross, the older figure stays, and a jammed path can look quiet until its next mark comes back.

**Silence moves no burst.** A flow that never pauses stays on a cut path until you call `set_live`. Its
packets carry feedback until the path goes silent, or with no report time, until the burst ends. That's lost
with them, so the other leaf's working paths can go silent too in the meantime.

**Silence can't tell which way failed.** A report takes the path that it's about, so with no replies, a
path whose way back is cut goes silent as well. One lost report can also silence a path until its next
probe.

**A report or a probe sets one of the top two bits of the header's byte 5,** which an older `decode`
refuses. Update every switch before you set either time.

## The simulator and the demo

`import net/flowlet/fabric` gives a simulated leaf and spine network, whose cables have speeds, delays
and queues, and can be cut, with every leaf told (`set_cable_up`) or none (`cut_silently`).
`set_cable_drained` drains a cable or ends its drain, and a path is drained while either of its cables is.
Each packet that's offered to a working uplink gives its leaf that link's stamp. Reports and probes go as
they fall due, and are counted in `reports_sent` and `probes_sent`. [demo/main.stet](demo/main.stet) runs
a shopping festival on it, with a fade step of 1 ms in its last run. Build and run that with
`stet build demo/main.stet -o tmp/demo && tmp/demo`:

```text
Load with each flow held to one path
  spine 0   67%  ################
  spine 1   52%  #############
  spine 2   24%  ######
  spine 3  131%  ################################
  81359 delivered, 10752 dropped, 0 out of order
  mean delay 76 us

Load with flows rerouted between bursts
  spine 0   68%  #################
  spine 1   68%  #################
  spine 2   70%  #################
  spine 3   68%  #################
  91919 delivered, 192 dropped, 0 out of order
  mean delay 18 us

Load with a silent cut at spine 3, and reports and silence off
  spine 0   70%  #################
  spine 1   67%  ################
  spine 2   62%  ###############
  spine 3   76%  ###################
  66574 delivered, 25537 dropped, 0 out of order
  mean delay 21 us

Load with a silent cut at spine 3, and reports and silence on
  spine 0   89%  ######################
  spine 1   92%  #######################
  spine 2   88%  ######################
  spine 3    5%  #
  86456 delivered, 5655 dropped, 0 out of order
  mean delay 60 us
```

## Speed

`stet build bench/main.stet -o tmp/bench && tmp/bench` times one leaf of 64, with 1 MB of tables and up
to 10 million flows. On one Xeon core, a packet in a burst takes about 20 ns. A new flowlet takes about
40 ns with 16 paths, and 90 ns with 64. `record_uplink` writes one figure, however many leaves there are.

With both times on, a packet, its reply and a call of `next_due` together take about 50 ns in a burst,
and 150 ns for a new flowlet with 64 paths. While a path is silent, each packet to that leaf looks at
all of its paths. With nothing due, `next_due` takes under 10 ns, with 2 leaves or 65,536. Each report
or probe that it skips adds a few more.

## What's proved

Claims about one call are in [flowlet.stet](flowlet.stet). Those about several are in [laws/](laws),
and hold whatever other calls the leaf gets in between, unless a rule below says otherwise.

**Order**
- A flow changes path only after the pause or a failure of its own path, however full the table is,
  and whatever news its leaf gets of an uplink, and even if its path goes silent or is drained.
- So without failures, a packet is never overtaken by one that took another path, if their delays
  differ by less than the pause. If each path's delay is steady too, the whole flow arrives in order.

**Choosing a path**
- A packet for another leaf is only sent on a live path. It's refused only if there's none, or the
  clock went back. All paths start live, and only `set_live` changes that, for the path that it names.
- A flow that's new, or has sent nothing for the pause, starts a new flowlet. The one exception is an
  overflow, which takes eight different flows of its bucket within the last two pauses.
- Each new flowlet, and each that fails over, chooses among the live paths that aren't drained, or among
  all the live ones if none is left. But if some are left and all of those are silent, it chooses among the
  live drained paths that aren't silent, if there are any.
- Of those, it takes one with the lowest recorded congestion. That's the worse of its uplink's figure and
  its returned one, and each is 0 until there's news. It never takes a silent one that ties with one that
  isn't.
- A packet is called `:failed_over` just when its flowlet's path is dead, and `:continued` only if the
  flowlet is its flow's own.

**Draining**
- No path starts drained, and only `set_drained` changes that, for the path that it names. It changes no
  figure, mark, wait or turn, and makes no path live or dead.
- While a live path is neither drained nor silent, no flowlet starts on a drained one. One that's under way
  stays there, and if it's an overflow, new flows can still join it. Reports and probes ignore drains.
- If the drains leave only silent paths, no flowlet starts on a silent one while a live one isn't silent.
- No drain gets a packet refused. With nothing drained, the choice is among all the live paths.

**Marks**
- When a reply brings a path's mark back, that path's returned figure becomes the worst stamp on the latest
  packet or probe to arrive by it, less a level for each fade step that the mark waited. Stamps on the
  reply don't alter it.
- An uplink's figure changes no header's mark, and no figure that's sent back.
- A path's latest mark goes back within the next `paths` packets to its sender. With a report time, packets
  on a silent path don't count. They carry no feedback, and every mark keeps its turn and its report time.
- No mark is sent back twice, by a reply or a report, and none is made up.
- A header reads back as it was written, and no bytes make `decode` panic.

**Reports**
- Once a mark's report time has passed and you've called `next_due` until it gives none, that mark has been
  sent back, or a later one of the same path has. This needs one path to its sender to stay live throughout.
- A report is only given once it's due. It carries its path's faded mark, and takes that path, or if
  that's dead, the lowest live one. Its receiver keeps no mark of it.

**Silence and probes**
- A path is silent only if a packet or a probe on it has gone a whole silence time, with no feedback about
  that path since. Sending more doesn't put the silence off.
- A silence ends with feedback. At the latest, it ends a silence time and 15 fade steps after the path's
  last packet or probe.
- A probe is only given for a live, silent path with no wait running, after a packet to its leaf, and when
  no report can go.

Two more are proved only for when no other calls come in between:
- If a packet is the only unanswered one on its path, and its wait runs out, the path's returned figure
  becomes 15, and fades as usual.
- A live, silent path with no wait running stops being silent after any one packet to its leaf. This needs
  you to call `next_due` at once, the path to deliver, and the other leaf to send a report that arrives.

**Fading**
- Each figure loses a level in each step from its own time. Only feedback about the same path, or its
  silence, replaces a returned one, and only `record_uplink` for the same uplink replaces an uplink's.
  The last to arrive counts, even if it was sent first.
- Fifteen steps after the last news of a path, it reads 0 unless it's silent. News is feedback about it, or
  any figure for its uplink, even a 0.
- From then on, if the path stays live and undrained, and there's no more news of it, one of the next
  `paths` flowlets to that leaf takes it. With a silence time, wait a silence time longer, and count from
  the path's last packet or probe if that came after the news.

**Each call**
- `receive`, `set_live`, `set_drained`, `congestion` and `is_silent` succeed just when they name another
  leaf of the fabric and paths that it has, any time hasn't gone back, and any header is addressed to this
  leaf.
- `record_uplink` succeeds just when the fabric has the path, live or dead, and the time hasn't gone back.
- `next_due` succeeds just when the time hasn't gone back, and what it gives takes a live path.
- A call that's refused changes nothing.
- `send`, `receive`, `next_due`, `record_uplink`, `set_live`, `set_drained`, `congestion` and `is_silent`
  never panic. The first six never allocate, and the tables keep the sizes that they were made with.

**A simulated link**
- While it's up, it stamps exactly the worse of its meter's figure and the share of its window that the
  packet waits, rounded down. So one that waits a whole window is marked 15. No mark is lowered, and no
  other field changes.
- Offering it a packet never panics, whatever the cable, the size and the time.

### Where the proofs stop

- They take the hash as it is. That it spreads flows over the buckets is only tested.
- They take each stamp as it's given. That a meter's figure matches its link's load is only tested,
  and so is the length of a link's window.
- They don't cover the network: that one path keeps its own packets in order, that a reply, a report
  or a probe arrives, or that you report failures. A path is live or drained just as you last said, and a
  leaf doesn't know that it has two cables. So only report a repair when both of them work.

## What's only tested

- Which `Refusal` a call gives.
- That a flow leaves an overflow as soon as it finds room, and that leaves don't all start on one path.
- That with the defaults, 16 leaves that send short flows to one at 70% load lose under 1% of their packets,
  over 10 ms or 30 ms. A shorter run can lose a little more.
- The code in [examples/](examples), which this page shows: that the first example stamps as a simulated
  link does, and the steps for a cable, with its test.
- The order among reports and among probes, and that asking again and again comes to an end.
- The simulator: its timing, queues, cuts and drains, its reports and probes, that it gives each leaf its
  own uplinks' stamps and no others, and that flows cross it in order.

In the simulator, indexes and the arguments of `set_cable_up`, `cut_silently` and `set_cable_drained` are
checked at run time, and panic if they're out of range. So is the id that's given to `Leaf.new`, and that a
header which you build has feedback if it's a report, and none if it's a probe.
