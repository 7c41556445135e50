// Checks each thing that a leaf does against a plain model, which remembers every flow and every
// figure, and shares no code with the package.

import flowlet { Congestion, Decision, Feedback, Header, Kind, Leaf, PathCount, Settings }
import random

const pause = 40
const fade_step = 25

data Figure { level: Int, at: Int }

fn Figure.faded(self, now: Int) -> Int { max(@level - (now - @at) / fade_step, 0) }

data Flow { sent_at: Int, path: Int, has_lost_path: Bool = false }

// What has passed between leaf 0 and one other leaf.
data Model {
  live: Set<Int>,
  drained: Set<Int> = Set(),
  flows: Map<u64, Flow> = Map(),
  uplinks: Map<Int, Figure> = Map(),
  reported: Map<Int, Figure> = Map(),
  owed: Map<Int, Figure> = Map(),
  crowded_until: Int = 0,
  silence_ns: Int?,
  waiting_since: Map<Int, Int> = Map(),
  silent: Set<Int> = Set(),
}

// Ends the waits and the silences whose time has come.
fn Model.pass_time(edit self, now: Int) {
  silence_ns = @silence_ns else return
  for path, since in copy @waiting_since {
    if now - since < silence_ns { continue }
    _ = @waiting_since.swap_remove(path)
    @reported[path] = Figure { level: 15, at: since + silence_ns }
    @silent.add(path)
  }

  @silent.retain(path => @reported[path].faded(now) > 0)
}

fn Model.start_wait(edit self, path: Int, now: Int) {
  if not @waiting_since.has(path) { @waiting_since[path] = now }
}

fn Model.paths_to_probe(self) -> List<Int> {
  @silent.keys().filter(path => @live.has(path) and not @waiting_since.has(path)).sorted()
}

fn Model.congestion(self, path: Int, now: Int) -> Int {
  max(@uplinks.get(path)?.faded(now) else 0, @reported.get(path)?.faded(now) else 0)
}

fn Model.must_use_drained(self) -> Bool {
  undrained = @live.difference(@drained)
  not undrained.is_empty()
    and @silent.has_all(undrained)
    and @live.any(path => @drained.has(path) and not @silent.has(path))
}

// Lower is better.
fn Model.rank(self, path: Int, must_use_drained: Bool, now: Int) -> (Bool, Int, Bool) {
  is_avoided = if must_use_drained { @silent.has(path) } else { @drained.has(path) }
  (is_avoided, @congestion(path, now), @silent.has(path))
}

fn Model.check_route(self, flow: u64, decision: Decision, now: Int) {
  path = decision.header.path
  must_use_drained = @must_use_drained()
  rank = @rank(path, must_use_drained, now)
  is_lowest = @live.all(other => rank <= @rank(other, must_use_drained, now))
  is_crowded = now < @crowded_until
  expect @live.has(path)
  if decision.reason is :shared { expect is_crowded }
  if decision.reason is :new_flowlet | :failed_over { expect is_lowest }

  if @flows.get(flow) is some(known) and now - known.sent_at < pause {
    expect path == known.path or known.has_lost_path
    if not is_crowded {
      expect decision.reason == if @live.has(known.path) { :continued } else { :failed_over }
    }
  } else if is_crowded {
    expect decision.reason != :continued
  } else {
    expect decision.reason == :new_flowlet
  }
}

fn Model.sent(edit self, flow: u64, header: Header, has_reports: Bool, now: Int) {
  @flows[flow] = Flow { sent_at: now, path: header.path }
  @start_wait(header.path, now)
  if @flows.count((_, known) => now - known.sent_at < pause) > 7 { @crowded_until = now + pause }

  if has_reports and @silent.has(header.path) {
    expect header.feedback is none
  } else if header.feedback is some(feedback) {
    expect @owed.swap_remove(feedback.path)?.faded(now) == feedback.congestion
  } else {
    expect @owed.is_empty()
  }
}

fn Model.received(edit self, header: Header, now: Int) {
  if header.kind != :report {
    @owed[header.path] = Figure { level: header.congestion, at: now }
  }

  if header.feedback is some(feedback) {
    @reported[feedback.path] = Figure { level: feedback.congestion, at: now }
    _ = @waiting_since.swap_remove(feedback.path)
    _ = @silent.swap_remove(feedback.path)
  }
}

fn Model.lose_path(edit self, path: Int) {
  _ = @live.swap_remove(path)
  for _, edit flow in @flows {
    if flow.path == path { flow.has_lost_path = true }
  }
}

data Errand { peer: Int, path: Int, at: Int }

// What leaf 0 has to send of its own accord, to any leaf, in the order of the calls that caused it.
data Agenda { report_ns: Int?, reports: List<Errand> = [], probes: List<Errand> = [] }

fn Agenda.sent(edit self, header: Header, model: Model, now: Int) {
  @reports.retain(it => it.peer != header.destination or it.path != header.feedback?.path)
  for path in model.paths_to_probe() { add_once(edit @probes, header.destination, path, now) }
}

fn Agenda.received(edit self, header: Header, now: Int) {
  report_ns = @report_ns else return
  if header.kind != :report {
    add_once(edit @reports, header.source, header.path, now + report_ns)
  }
}

fn add_once(edit errands: List<Errand>, peer: Int, path: Int, at: Int) {
  if not errands.any(it => it.peer == peer and it.path == path) {
    errands.push(Errand { peer, path, at })
  }
}

fn Agenda.next(edit self, edit models: List<Model>, now: Int) -> Header? {
  while @reports.find_where(it => it.at <= now) is some(index) {
    Errand { peer, path, .. } = @reports.remove(index)
    edit model = models[peer]
    way = if model.live.has(path) { path } else { model.live.keys().min() else continue }
    mark = model.owed.swap_remove(path) else panic("a report has a mark")
    feedback = Feedback { path, congestion: mark.faded(now) }
    return Header { source: 0, destination: peer, path: way, feedback, kind: :report }
  }

  while not @probes.is_empty() {
    Errand { peer, path, .. } = @probes.remove(0)
    if not models[peer].paths_to_probe().has(path) { continue }
    models[peer].start_wait(path, now)
    return Header { source: 0, destination: peer, path, kind: :probe }
  }

  none
}

fn random_header(edit rng: random.Rng, source: Int, paths: PathCount) -> Header {
  kind: Kind = if rng.chance(0.8) { :packet } else if rng.chance(0.5) { :report } else { :probe }
  has_feedback = kind == :report or (kind == :packet and rng.chance(0.8))
  feedback = Feedback { path: rng.below(paths), congestion: rng.below(16) }
  Header {
    source,
    destination: 0,
    path: rng.below(paths),
    congestion: rng.below(16),
    feedback: if has_feedback { feedback } else { none },
    kind,
  }
}

fn run(
  seed: u64,
  paths: PathCount,
  flows: Int,
  has_uplink_news: Bool,
  report_ns: Int? = none,
  silence_ns: Int? = none,
  has_drains: Bool = false,
) {
  settings = Settings {
    leaves: 3,
    paths,
    pause_ns: pause,
    fade_step_ns: fade_step,
    buckets: 1,
    report_ns,
    silence_ns,
  }

  var agenda = Agenda { report_ns }
  var leaf = Leaf.new(0, settings), rng = random.new(seed), now = 0
  var models =
    List.filled(3, Model { live: Set.of(List.filled_by(paths, path => path)), silence_ns })
  for _ in 0..500 {
    now += if rng.chance(0.02) { rng.below(3 * pause) } else { rng.below(2) }
    for edit model in models { model.pass_time(now) }
    peer = rng.between(1, 2)
    path = rng.below(paths)
    if has_uplink_news and rng.chance(0.2) {
      uplink = rng.below(paths)
      level = rng.below(16)
      leaf.record_uplink(uplink, level, now)
      for edit model in models { model.uplinks[uplink] = Figure { level, at: now } }
    }

    while rng.chance(0.2) { expect leaf.next_due(now) == agenda.next(edit models, now) }

    edit model = models[peer]
    if has_drains and rng.chance(0.2) {
      drain = rng.below(paths)
      is_drained = rng.chance(0.5)
      leaf.set_drained(peer, drain, is_drained)
      if is_drained { model.drained.add(drain) } else { _ = model.drained.swap_remove(drain) }
    }

    match rng.below(20) {
      0 => {
        leaf.set_live(peer, path, false)
        model.lose_path(path)
      }
      1..=2 => {
        leaf.set_live(peer, path, true)
        model.live.add(path)
      }
      3..=7 => {
        header = random_header(edit rng, peer, paths)
        leaf.receive(header, now)
        model.received(header, now)
        agenda.received(header, now)
      }
      _ if model.live.is_empty() => expect leaf.send(peer, 0, now) fails :no_live_path(_)
      else => {
        flow = u64(rng.below(flows))
        decision = leaf.send(peer, flow, now)
        expect decision.header.source == 0 and decision.header.destination == peer
        expect decision.header.congestion == 0 and decision.header.kind == :packet
        model.check_route(flow, decision, now)
        model.sent(flow, decision.header, has_reports: report_ns is not none, now)
        agenda.sent(decision.header, model, now)
      }
    }

    expect leaf.congestion(peer, path, now) == model.congestion(path, now)
    expect leaf.is_silent(peer, path, now) == model.silent.has(path)
    expect leaf.is_live(peer, path) == model.live.has(path)
    expect leaf.is_drained(peer, path) == model.drained.has(path)
  }
}

test "a leaf follows the model while its flows fit" (seed: u64, paths: PathCount) {
  run(seed, paths, flows: 7, has_uplink_news: each(false, true))
}

test "a leaf follows the model when its flows overflow" (seed: u64, paths: PathCount) {
  run(seed, paths, flows: 16, has_uplink_news: each(false, true))
}

test "a leaf follows the model with reports" (seed: u64, many_paths: PathCount) {
  paths = each(1 + many_paths % 4, many_paths)
  run(seed, paths, flows: 7, has_uplink_news: true, report_ns: each(0, 10))
}

test "a leaf follows the model with silence and probes" (
  seed: u64,
  many_paths: PathCount,
  wait: u8,
) {
  paths = each(1 + many_paths % 4, many_paths)
  run(
    seed,
    paths,
    flows: 7,
    has_uplink_news: true,
    report_ns: each(none, 10),
    silence_ns: 1 + wait % 60,
  )
}

test "a leaf follows the model with drains" (seed: u64, many_paths: PathCount, wait: u8) {
  paths = each(1 + many_paths % 4, many_paths)
  (flows, report_ns, silence_ns): (Int, Int?, Int?) = each((16, none, none), (7, 10, 1 + wait % 60))
  run(seed, paths, flows, has_uplink_news: true, report_ns, silence_ns, has_drains: true)
}
