// A shopping festival. A rack of storefront servers sends to a rack of checkout servers over four
// spines, and a few of its flows turn hot when the sale opens. The same traffic is run with each
// flow held to one path, and then with flowlets. Last, a cable fails with nobody told, first with
// reports and silence off and then with them on.

import flowlet { Nanos, Settings }
import random

import ../fabric { Cable, Fabric, Outcome, Packet }

const storefront = 0
const checkout = 1
const spines = 4
const flow_count = 64
const hot_flow_count = 12
const sale_opens: Nanos = 2_000_000
const sale_ends: Nanos = 42_000_000
const cable = Cable { mbps: 10_000 }
const seed = 1111
const cut_spine = 3
const rerouting = Settings { leaves: 2, paths: spines }

// With a shorter step, a cut path's figure would fade further while each probe waits.
const watching = Settings {
  ..rerouting,
  fade_step_ns: 1_000_000,
  report_ns: 100_000,
  silence_ns: 1_000_000,
}

// No flow pauses for as long as the whole run, so none can move.
const holding = Settings { ..rerouting, pause_ns: sale_ends }

data Departure { at: Nanos, flow: u64 }

// Each flow alternates between a burst at 4 Gb/s and a pause of 0.3 to 1.1 ms. The hot ones have
// much longer bursts.
fn festival_traffic() -> List<Departure> {
  var rng = random.new(seed), departures = List<Departure>()
  flows = List.filled_by(flow_count, flow => u64(flow))
  hot_flows = rng.sample(flows, hot_flow_count)
  for flow in flows {
    var at = rng.below(1_000_000)
    while at < sale_ends {
      is_hot = at >= sale_opens and hot_flows.has(flow)
      burst = if is_hot { rng.between(100, 400) } else { rng.between(1, 5) }
      for _ in 0..burst {
        if at < sale_ends { departures.push(Departure { at, flow }) }
        at += 3000
      }

      at += rng.between(300_000, 1_100_000)
    }
  }

  departures.sort_by_int(departure => departure.at)
  departures
}

// What happened to the storefront's packets during the sale.
data Tally {
  bytes_by_spine: [Int; spines] = [0; spines],
  total_delay_ns: Int = 0,
  delivered: Int = 0,
  dropped: Int = 0,
  out_of_order: Int = 0,
  highest_tags: [Int; flow_count] = [0; flow_count],
}

fn Tally.add(edit self, outcome: Outcome) {
  packet = outcome.packet
  @bytes_by_spine[outcome.header.path] += packet.bytes
  if outcome.fate is :lost(_) {
    @dropped += 1
    return
  }

  @delivered += 1
  @total_delay_ns += outcome.ended_at - outcome.sent_at
  edit highest = @highest_tags[Int(packet.flow)]
  if packet.tag < highest { @out_of_order += 1 } else { highest = packet.tag }
}

fn Tally.print(self, title: Str) {
  Console.print(title)
  capacity = cable.mbps * (sale_ends - sale_opens) / 8000
  for spine, bytes in @bytes_by_spine {
    percent = 100 * bytes / capacity
    Console.print("  spine {spine} {"{percent}".pad_start(4)}%  {"#".repeat(percent / 4)}")
  }

  Console.print("  {@delivered} delivered, {@dropped} dropped, {@out_of_order} out of order")
  Console.print("  mean delay {@total_delay_ns / @delivered / 1000} us")
}

// The silent cut, if there is one, comes as the sale opens.
fn run(traffic: [Departure], settings: Settings, has_cut: Bool = false) -> Tally {
  var fabric = Fabric.new(settings, (_, _) => cable)
  var tally = Tally {}, is_cut_to_come = has_cut
  for tag, departure in traffic {
    if is_cut_to_come and departure.at >= sale_opens {
      serve_checkout(edit fabric, edit tally, sale_opens)
      fabric.cut_silently(checkout, cut_spine)
      is_cut_to_come = false
    }

    serve_checkout(edit fabric, edit tally, departure.at)
    fabric.send(Packet { from: storefront, to: checkout, flow: departure.flow, tag })
  }

  serve_checkout(edit fabric, edit tally, none)
  tally
}

// Acknowledges each packet that arrives. Those replies carry the congestion figures back.
fn serve_checkout(edit fabric: Fabric, edit tally: Tally, until: Nanos?) {
  while fabric.next_outcome(until) is some(outcome) {
    if outcome.packet.to != checkout { continue }
    if outcome.sent_at >= sale_opens { tally.add(outcome) }
    if outcome.fate is :delivered {
      fabric.send(Packet { from: checkout, to: storefront, flow: outcome.packet.flow, bytes: 64 })
    }
  }
}

fn main() {
  traffic = festival_traffic()
  run(traffic, holding).print("Load with each flow held to one path")
  Console.print("")
  run(traffic, rerouting).print("Load with flows rerouted between bursts")
  for (settings, state) in [(rerouting, "off"), (watching, "on")] {
    Console.print("")
    title = "Load with a silent cut at spine {cut_spine}, and reports and silence {state}"
    run(traffic, settings, has_cut: true).print(title)
  }
}
