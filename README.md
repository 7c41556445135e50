# flowlet

In a data center, some links can jam while parallel ones sit idle. This Stet package lets a switch move
flows to less congested paths without putting their packets out of order. It follows CONGA (Alizadeh et al.,
SIGCOMM 2014). It reads no clock and touches no network, so you give it the time and carry its headers.

A *leaf* is the switch where packets enter and leave the network, and there's a *path* between two leaves
through each spine switch. A *flowlet* is a burst of a flow's packets, after a pause that's long enough to
change paths safely. The sender's leaf gives each new flowlet the least congested path.

To learn which that is, each switch stamps a packet's header with the worst congestion so far, from 0 to 15.
That's the packet's *mark*, and a reply carries it back as *feedback*. A leaf can also be given figures for
its own *uplinks*, which are the first links of its paths. Figures fade, so a jammed path gets retried.

## Using it

Add the package to your project with `stet add PATH/TO/THIS/FOLDER net/flowlet`. This program sends a packet
over a jammed link, and its flow moves at its next pause.

```stet
import net/flowlet { Congestion, Header, Leaf, LinkMeter, Nanos, Settings }

// Each switch stamps a packet as it joins the queue of the link that it leaves by. wait_ns is how
// long that link will take to send what's ahead of it.
fn stamp(
  edit header: Header,
  edit meter: LinkMeter,
  bytes: Size,
  wait_ns: Nanos,
  now: Nanos,
) -> Congestion {
  congestion = meter.record_queued(bytes, wait_ns, now)
  header.stamp(congestion)
  congestion
}

fn main() {
  settings = Settings { leaves: 2, paths: 2, pause_ns: 500_000 }
  var shop = Leaf.new(0, settings), checkout = Leaf.new(1, settings)

  // The sender's leaf picks a path. Times are nanoseconds on any clock that doesn't go back.
  var header = shop.send(to: 1, flow: 42, now: 20_000).header

  // Its first link is still sending an earlier burst, so the packet has to wait 172 us.
  var meter = LinkMeter.new(mbps: 10_000)
  _ = meter.record(bytes: 240_000, now: 0)
  congestion = stamp(edit header, edit meter, 1500, 172_000, now: 20_000)

  // That link is the sender's own uplink, so its leaf needn't wait for a reply to learn of it.
  shop.record_uplink(header.path, congestion, now: 20_000)

  // The header crosses the wire as 8 bytes, and a reply carries its mark back.
  arrived = Header.decode(header.encode()) else return
  checkout.receive(arrived, now: 197_000)
  shop.receive(checkout.send(to: 0, flow: 42, now: 198_000).header, now: 200_000)

  // The flow stays on path 1 while its burst lasts, and moves to path 0 after a pause.
  for now in [205_000, 705_000] {
    decision = shop.send(to: 1, flow: 42, now: now)
    Console.print("path {decision.header.path}: {decision.reason.name}")
  }
}
```

It prints `path 1: continued`, and then `path 0: new_flowlet`.

| Call | What it does |
|-|-|
| `leaf.send(to, flow, now)` | Returns a packet's header, and the reason for its path. A flow is any u64, such as a hash of its addresses and ports. |
| `leaf.receive(header, now)` | Learns from a packet that has arrived. |
| `leaf.record_uplink(path, congestion, now)` | Gives a figure for a path's first link, which counts for every destination and is never sent on. |
| `leaf.set_live(to, path, is_live)` | Reports a path's failure or repair. Only report a repair when both of its cables work. |
| `leaf.set_drained(to, path, is_drained)` | *Drains* a path before maintenance, so that flows leave it at their next pause, or ends its drain. |
| `leaf.next_due(now)` | Returns the header of the next report or probe to send, or none. |
| `leaf.congestion(to, path, now)` | Returns the worse of a path's uplink figure and its returned one. |
| `leaf.is_silent(to, path, now)` | Says whether a path has gone silent. |

Each of these can fail with a `Refusal`, such as `:no_live_path`. You can also ask `leaf.is_live(to, path)`
and `leaf.is_drained(to, path)`, which can't fail.

Without replies, a leaf learns of no link beyond its own uplinks. Two settings, which are off by default,
help with that. With a report time, a mark that gets no reply goes back in a *report*. With a silence time,
a path that gets no feedback goes *silent*. It stays live, but reads as jammed, and is sent *probes*.

## What's proved

The claims about one call are in [flowlet.stet](flowlet.stet), and those about several are in [laws/](laws).
They hold whatever other calls a leaf gets in between, unless this list says otherwise.

**Order**
- A flow changes path only after the pause or a failure of its own path, however full the table is.
- So without failures, a packet is never overtaken by one of its flow that took another path, if their
  delays differ by less than the pause. If each path's delay is steady too, the whole flow arrives in order.

**Choosing a path**
- A packet for another leaf is only sent on a live path. It's refused only if there's none, or the clock
  went back.
- A flow that's new or has paused starts a new flowlet, unless its bucket of the table has overflowed. That
  takes eight different flows of the bucket within the last two pauses.
- A flowlet that starts or fails over takes the least congested of the live paths that aren't drained. If
  every live path is drained, it chooses among them all. If the undrained ones are all silent, it chooses
  among the live drained ones that aren't, if there are any. A silent path loses a tie to one that isn't.
- A packet is called `:failed_over` just when its flowlet's path is dead, and `:continued` only if the
  flowlet is its flow's own.
- Paths start live and undrained, and read 0. Only `set_live` makes one live or dead, and only `set_drained`
  begins or ends a drain, each for the path that it names. A drain changes no figure or mark, and waits,
  reports and probes ignore it.

**Marks and reports**
- When a mark comes back in a reply, its path's returned figure becomes the worst stamp on the latest packet
  or probe to arrive by that path, less a level for each fade step that the mark waited. Neither the reply's
  own stamps nor an uplink's figure alter it.
- A path's latest mark goes back within the next `paths` packets to its sender. With a report time, packets
  on a silent path don't count, since they carry no feedback.
- Once a mark's report time has passed and you've called `next_due` until it gives none, that mark or a later
  one of its path has gone back. This needs one path to its sender to stay live throughout.
- A report is only given once it's due. It takes the path that it's about, or if that's dead, the lowest live
  one. No mark is sent back twice, and none is made up.

**Fading and silence**
- Each figure loses a level in each fade step from its own time. Only later news of the same kind about its
  path replaces it, though a silence also replaces a returned figure.
- Fifteen steps after its last feedback or uplink figure, a path reads 0 unless it's silent. If it stays live
  and undrained, and there's no more news of it, one of the next `paths` flowlets to that leaf takes it. With
  a silence time, wait that much longer, and count from the path's last packet or probe if that came later.
- A path is silent only if a packet or a probe on it has gone a whole silence time with no feedback about that
  path since. Sending more doesn't put the silence off. It ends with feedback, or at the latest, a silence
  time and 15 steps after the path's last packet or probe.
- A probe is only given after a packet to its leaf, for a live, silent path that isn't waiting out another
  silence time.
- Two things are proved only for when no other calls come in between. If a path's only unanswered packet stays
  so for the silence time, its returned figure becomes 15, and then fades. A live, silent path that isn't
  waiting stops being silent after any one packet to its leaf, if you call `next_due` at once, the path
  delivers and a report comes back.

**Calls, headers and links**
- A call is refused if it names the leaf itself or a leaf or a path that doesn't exist, if its time has gone
  back, or if its header is for a different leaf. Only `send` is ever refused for another reason.
- A call that's refused changes nothing. No call in the table above panics, and the first six never allocate.
  The tables keep the sizes that they were made with.
- A header reads back as it was written, and no bytes make `decode` panic.
- A simulated link that's up stamps the worse of its meter's figure and the share of its window that the
  packet waits. It lowers no mark, changes no other field, and never panics when it's offered a packet.

The proofs don't cover the real network. They can't say that one path keeps its own packets in order, that
a reply, a report or a probe arrives, or that you report failures.

## What's only tested

- The hash spreads flows over the buckets, a flow leaves an overflow as soon as it finds room, and leaves
  don't all start on one path.
- A meter's figure matches its link's load, and its window has the right length.
- A refused call gives the right `Refusal`.
- Reports and probes each come in order, and asking for them again and again comes to an end.
- With the defaults, 16 leaves that send short flows to one at 70% load lose under 1% of their packets over
  10 ms or 30 ms. A shorter run can lose a little more.
- The two programs on this page, which are in [examples/](examples), do what it says.
- The simulator's timing, queues, cuts, drains, reports and probes are right, each leaf gets only its own
  uplinks' stamps, and flows cross it in order.

A few mistakes are checked at run time, and panic. They are an id that's out of range for `Leaf.new`, a cable
or an index that's out of range in the simulator, and building a report without feedback or a probe with it.

## Choosing the settings

| Setting | Default | Meaning |
|-|-|-|
| `leaves`, `paths` | | There can be up to 65,536 leaves, with up to 64 paths between any two. |
| `pause_ns` | 500 µs | This gap ends a flowlet. Make it longer than any difference in path delays, counting queues. |
| `fade_step_ns` | 500 µs | A figure takes this long to lose one level. |
| `buckets` | 128 | The flowlet table for each other leaf has this many. Each holds 7 flowlets in 128 bytes. |
| `report_ns` | off | A mark waits this long for a reply before it goes back in a report. |
| `silence_ns` | off | A path that you've sent on goes silent after this long without feedback. |

**Allow a bucket for every one or two flows** that send to one leaf within a pause. With the default and
200 short flows to a pause, 0.1% of them overflow. With 400 it's 5%, and with 600 it's 25%.

**Stamp with `record_queued`,** as the example does. It gives the worse of the meter's figure and
`15 × wait / window`, rounded down, up to 15. `record` gives the meter's figure alone, which forgets a burst
after a window. The window is 20 µs unless you give `LinkMeter.new` another. Below 10 Gb/s, it's the time to
send 25,000 bytes.

### The fade step

No step suits all traffic, and **rerouting can lose more than plain hashing,** because senders that act on the
same old figures crowd onto the same paths. So start with the default, run your own traffic through the
simulator with several steps, and compare the loss with hashing's.

**With many paths and short flows, try several shorter steps,** since the loss doesn't fall steadily. Here's
one run of each, with flows of 10 packets to one leaf over 64 paths, at 70% load. With 16 senders, hashing
loses none of that.

| Packets lost with a step of | 1 ms | 500 µs | 250 µs | 100 µs | 20 µs |
|-|-|-|-|-|-|
| 16 senders | 4.3% | 0.24% | 0.13% | 0.52% | under 0.01% |
| 64 senders | 0.02% | 0.15% | 1.7% | 0.19% | none |

**A shorter step costs more in a silent cut,** since the cut path's 15 fades further while each probe waits.
With both times on, the demo's cut drops 9,494 packets at 500 µs, and 5,655 at 1 ms. If 15 steps are less
than the silence time, the path even stops being silent between probes.

### The report time and the silence time

With either time set, call `next_due` until it gives none, after each `send` and a report time after each
`receive`. A timer works too, but makes each one late by up to a tick. Send each header by its path with
no payload. Switches stamp it like any other, and the other leaf passes it to `receive`.

**Choose the report time first.** Keep it well below the pause and the fade step, but above the time that a
reply usually takes. It costs at most one report for each path in each report time, which at 100 µs and 64
bytes is 5 Mb/s.

**Make the silence time longer than the other leaves' report time plus the slowest round trip,** counting
full queues and how late they may ask, or working paths will go silent. But a cut path takes new flows for
one silence time, so keep it to a fade step or two. Times of 100 µs and 1 ms suit the simulator's cables.

**Don't set a silence time without a report time at the other leaves,** unless every packet gets a prompt
reply. Otherwise each path that you use goes silent.

## Taking a cable out of service

The cable from leaf `id` to spine `spine` is part of path `spine` between that leaf and every other. Each
path has two cables, but a leaf only knows of paths. So keep a record of the cables that are down or drained,
as this code does. **Report every failure and every drain through it,** starting with any that you already
have. If the record lacks one, putting another cable back will undo it.

```stet
import net/flowlet { Header, Leaf, LeafId, PathId }

data Network {
  leaves: List<Leaf>,
  down: Set<(LeafId, PathId)> = Set(),
  drained: Set<(LeafId, PathId)> = Set(),
}

// A path is only live if both of its cables are up.
fn Network.set_cable_up(edit self, id: LeafId, spine: PathId, is_up: Bool) {
  if is_up { _ = @down.swap_remove((id, spine)) } else { @down.add((id, spine)) }
  for other in 0..@leaves[id].settings.leaves {
    if other == id { continue }
    is_live = is_up and not @down.has((other, spine))
    @leaves[id].set_live(other, spine, is_live)
    @leaves[other].set_live(id, spine, is_live)
  }
}

// A path is drained while either of its cables is.
fn Network.set_cable_drained(edit self, id: LeafId, spine: PathId, is_drained: Bool) {
  if is_drained { @drained.add((id, spine)) } else { _ = @drained.swap_remove((id, spine)) }
  for other in 0..@leaves[id].settings.leaves {
    if other == id { continue }
    is_either_drained = is_drained or @drained.has((other, spine))
    @leaves[id].set_drained(other, spine, is_either_drained)
    @leaves[other].set_drained(id, spine, is_either_drained)
  }
}

// Tests a cable that's plugged in but still set down, and returns it to service if it passes.
// `comes_back` sends a frame with this header up the cable, and says whether it came back down.
fn Network.put_back(edit self, id: LeafId, spine: PathId, comes_back: fn(Header) -> Bool) -> Bool {
  if not comes_back(Header { source: id, destination: id, path: spine }) { return false }
  @set_cable_up(id, spine, true)
  @set_cable_drained(id, spine, false)
  true
}
```

1. **Drain it,** with `set_cable_drained(id, spine, true)`. New flowlets can still use it if every other live
   path to a leaf is drained or silent, so check that each pair of leaves has another path that works.
2. **Wait until the cable is quiet,** by its own counters. A flow that never pauses stays on it, and so does
   an overflow that never ends, with any new flows that join it.
3. **Set it down,** with `set_cable_up(id, spine, false)`. That stops its reports and probes, and moves any
   bursts that are left, whose packets may then be reordered. `is_drained` tells this from a fault. Let the
   last packets cross, and unplug it.
4. **Plug the new cable in, but don't report the repair yet.** A drain alone doesn't keep flows off a bad cable.
5. **Test it, with `put_back`.** An unused path reads 0 and isn't silent even if its cable is bad, so send
   your own frame from the cable's leaf to itself. In `comes_back`, put the header on a full-size frame, send
   it straight out of the cable's port, and watch for the spine to send it back. Don't use `send` or
   `receive`, which refuse such a frame. To catch a cable that only loses some, send many.
6. **If it passes,** `put_back` reports the repair and ends the drain, and flows come back as they start new
   flowlets. A path stays dead or drained if its other cable is. If it fails, nothing changes, so replace
   the cable and test again.

If your spines won't send a frame back the way that it came, have `comes_back` send one each way between this
leaf and another whose cable to that spine works, and return true only if both arrive.

## Limits

- **When a bucket overflows,** its extra flows share one flowlet until they find room or all pause at once.
  They stay in order and on a live path, but under steady overload that path can stay jammed for good. Their
  packets have the reason `:shared`. If you see many, raise `buckets`.
- **The hash has no secret,** so someone who can choose flow ids can overflow a bucket on purpose. Ids in a
  row spread only as well as random ones.
- **A leaf has tables for each other leaf.** They take about 17 KB each by default, or 1.1 GB in a fabric of
  65,536, so lower `buckets` if you have thousands. With 64 paths, a report time adds about 23 bytes for each
  path to each leaf, and a silence time adds about 40.
- **The simulator's memory grows with the square of its leaves,** to about 1 GB for 256.
- **Large packets need a longer meter window.** At 10 Gb/s and 1% load, packets of 9,000 bytes are stamped 5
  with the default window, and 1 with a window of 120 µs. Allow time for a dozen packets or more.
- **One time that's far ahead makes a leaf refuse the true time from then on,** as `:time_went_back`. The only
  way out is a new leaf, which has to be told again of its dead and drained paths.
- **The last reply to arrive counts.** If two replies cross, the older figure stays, and a jammed path can look
  quiet until its next mark comes back.
- **With no silence time, a silent cut of the sender's own cable can draw nearly every new flow,** because that
  path reads 0 while the working ones read more.
- **Silence moves no burst.** A flow that never pauses stays on a cut path until you call `set_live`. Any
  feedback that it carries is lost, so the other leaf's working paths can go silent too. With a report time,
  it stops carrying feedback once its path is silent.
- **Silence can't tell which way failed.** With no replies, a path whose way back is cut goes silent as well.
  One lost report can also silence a path until its next probe.
- **An older `decode` refuses reports and probes,** so update every switch before you set either time.

## The simulator and the demo

`import net/flowlet/fabric` gives a simulated network of leaves and spines, whose cables have speeds, delays
and queues. You can cut a cable with every leaf told at once (`set_cable_up`) or none told (`cut_silently`).
You can also drain one (`set_cable_drained`), and a path is drained both ways while either of its cables is.
Reports and probes go as they fall due, and are counted in `reports_sent` and `probes_sent`.

[demo/main.stet](demo/main.stet) runs a shopping festival on it, and no packet arrives out of order.
Run it with `stet build demo/main.stet -o tmp/demo && tmp/demo`.

| Run | Load on each spine | Dropped | Mean delay |
|-|-|-|-|
| Each flow is held to one path. | 67%, 52%, 24%, 131% | 10,752 | 76 µs |
| Flows are rerouted between bursts. | 68%, 68%, 70%, 68% | 192 | 18 µs |
| A cable is cut silently. | 70%, 67%, 62%, 76% | 25,537 | 21 µs |
| That cut is made with both times on, and a fade step of 1 ms. | 89%, 92%, 88%, 5% | 5,655 | 60 µs |

## Speed

On one Xeon core, a packet in a burst takes about 20 ns. A new flowlet takes about 40 ns with 16 paths, and
90 ns with 64. With both times on, a packet, its reply and a call of `next_due` together take about 50 ns in a
burst, and 150 ns for a new flowlet with 64 paths. While a path is silent, each packet to that leaf looks at
all of its paths. To time it yourself, run `stet build bench/main.stet -o tmp/bench && tmp/bench`.
