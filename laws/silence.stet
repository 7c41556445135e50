// A path is silent only for good reason, and a working one comes back.

part of proved

// When the first and the last packet or probe went down a path, since any feedback about it.
pub data Unanswered { first_at: Nanos, last_at: Nanos }

// Makes the calls on a new leaf, and watches what goes in and out of it. Returns what's unanswered
// on a path, and whether the leaf then says that it's silent.
pub fn silence_after(
  id: LeafId,
  settings: Settings,
  calls: [Call],
  to: LeafId,
  path: PathId,
  asked_at: Nanos,
) -> (Unanswered?, Bool) {
  require id < settings.leaves

  spec silence = settings.silence_ns else 0
  spec fade = 15 * settings.fade_step_ns

  // It's silent only if something has gone a whole silence time with no feedback, and only until
  // the last thing that was sent has had that time and faded.
  claim if succeeds and result is (unanswered, true) {
    settings.silence_ns is not none
      and unanswered is some(Unanswered { first_at, last_at })
      and first_at + silence <= asked_at < last_at + silence + fade
  }

  // Nothing puts the silence off.
  claim if succeeds and settings.silence_ns is not none and result is (some(sent), is_silent) {
    is_silent or not (sent.first_at + silence <= asked_at < sent.first_at + silence + fade)
  }

  var leaf = Leaf.new(id, settings), unanswered: Unanswered? = none
  for call in calls {
    invariant leaf.settings == settings and explains_wait(unanswered, leaf, to, path)

    answer = make(edit leaf, call)
    if answer.tries(to, path) {
      now = leaf.latest_time
      unanswered = Unanswered { first_at: unanswered?.first_at else now, last_at: now }
    } else if answer is :done and call is :receive(header, _) {
      if header.source == to and header.feedback?.path == path { unanswered = none }
    }
  }

  (unanswered, leaf.is_silent(to, path, asked_at))
}

// Sends a packet that's never answered, on a path that had nothing unanswered. Returns its path,
// and that path's congestion later on.
pub fn congestion_unanswered(
  edit leaf: Leaf,
  to: LeafId,
  flow: FlowId,
  sent_at: Nanos,
  asked_at: Nanos,
) -> (PathId, Congestion) {
  // When the wait runs out, the returned figure becomes 15, and fades as usual.
  claim if succeeds and leaf.settings.silence_ns is some(silence) and result is (path, figure) {
    age = asked_at - sent_at - silence
    returned = if age < 0 { (old leaf).returned(to, path, asked_at) } else { leaf.faded(15, age) }
    (old leaf).wait(to, path) != Wait {} or figure == max(leaf.uplink(path, asked_at), returned)
  }

  path = leaf.send(to, flow, sent_at).header.path
  spec ends_at = sent_at + (leaf.settings.silence_ns else 0)
  spec is_new = leaf.settings.silence_ns is not none and (old leaf).wait(to, path) == Wait {}
  prove if is_new { leaf.wait(to, path) == Wait { ends_at } }
  prove if is_new and asked_at < ends_at { leaf.silence(to, path, asked_at) == 0 }
  proof worst_figure_clears_last(ends_at, asked_at, leaf.settings.fade_step_ns)

  (path, leaf.congestion(to, path, asked_at))
}

// A packet to a leaf, the probes that follow it, and the reports that come back.
pub data Exchange {
  flow: FlowId,
  sent_at: Nanos,
  arrived_at: Nanos,
  reported_at: Nanos,
  returned_at: Nanos,
}

// Makes the exchange between two leaves in any state. Only this path carries anything to the
// receiver, and every report gets back. Returns whether the path is then silent.
pub fn is_silent_though_working(
  edit sender: Leaf,
  edit receiver: Leaf,
  path: PathId,
  exchange: Exchange,
) -> Bool {
  // Once its wait has run out, a silent path that works is back after any one packet to its leaf.
  spec must_recover = (old sender).needs_probe(old receiver.id, path, exchange.sent_at)
    and (old receiver).can_reach(old sender.id)
    and is_due(old receiver, exchange.arrived_at, exchange.reported_at)

  claim if succeeds and must_recover { not result }

  Exchange { flow, sent_at, arrived_at, reported_at, returned_at } = exchange
  from = sender.id
  to = receiver.id
  var header = sender.send(to, flow, sent_at).header
  while header.destination != to or header.path != path or header.kind == :report {
    invariant if must_recover {
      header.source == from
        and (sender.can_probe(to, path, sent_at)
          or (header.destination == to and header.path == path and header.kind != :report))
    }

    header = sender.next_due(sent_at) else return true
  }

  receiver.receive(header, arrived_at)
  while receiver.next_due(reported_at) is some(report) {
    invariant if must_recover {
      receiver.can_report(from, path, reported_at) or sender.wait(to, path) == Wait {}
    }

    if report.destination == from { sender.receive(report, returned_at) }
  }

  sender.is_silent(to, path, returned_at)
}

spec fn explains_wait(unanswered: Unanswered?, leaf: Leaf, to: LeafId, path: PathId) -> Bool {
  wait = leaf.wait(to, path)
  silence = leaf.settings.silence_ns else return wait == Wait {}
  Unanswered { first_at, last_at } = unanswered else return wait == Wait {}
  first_end = first_at + silence
  fade = 15 * leaf.settings.fade_step_ns
  is_first_wait = wait.ends_at == first_end and wait.silent_until == 0
  is_later_wait =
    first_end <= leaf.latest_time and first_end + fade <= wait.silent_until <= wait.ends_at + fade

  last_at <= leaf.latest_time
    and first_end <= wait.ends_at <= last_at + silence
    and (is_first_wait or is_later_wait)
}

// A 15 clears 15 steps on, and any figure that clears by then is no higher in the meantime.
proof fn worst_figure_clears_last(set_at: Int, now: Int, step: Int) {
  require step >= 1
  claim if now >= set_at {
    (set_at + 15 * step - now).ceil_div(step) == 15 - (now - set_at) / step
  }

  claim every clears_at: Int {
    if now >= set_at and clears_at <= set_at + 15 * step {
      (clears_at - now).ceil_div(step) <= 15 - (now - set_at) / step
    }
  }
}
