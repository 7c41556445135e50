// A figure fades at a steady rate, and only later news of the same kind about its own path replaces
// it. So no live path is shunned for good, unless it's drained. A silence is a third kind of
// figure, which laws/silence describes. It's 0 unless there's a silence time.

part of proved

// Gives a leaf a header and then makes other calls. Returns the congestion of a path to the
// header's source after all that.
pub fn congestion_after(
  edit leaf: Leaf,
  header: Header,
  heard_at: Nanos,
  calls: [Call],
  path: PathId,
  asked_at: Nanos,
) -> Congestion {
  claim if succeeds and header.feedback is some(feedback) and feedback.path == path {
    has_feedback(calls, header.source, path)
      or leaf.returned(header.source, path, asked_at)
        == leaf.faded(feedback.congestion, asked_at - heard_at)
  }

  claim if succeeds {
    result == max(leaf.uplink(path, asked_at), far_figure(leaf, header.source, path, asked_at))
  }

  leaf.receive(header, heard_at)
  make_all(edit leaf, calls)
  leaf.congestion(header.source, path, asked_at)
}

// Gives a leaf a figure for an uplink and then makes other calls. Returns the congestion of that
// path to any leaf after all that.
pub fn congestion_after_uplink(
  edit leaf: Leaf,
  path: PathId,
  figure: Congestion,
  given_at: Nanos,
  calls: [Call],
  to: LeafId,
  asked_at: Nanos,
) -> Congestion {
  claim if succeeds and not has_uplink_figure(calls, path) {
    result == max(leaf.faded(figure, asked_at - given_at), far_figure(leaf, to, path, asked_at))
  }

  leaf.record_uplink(path, figure, given_at)
  make_all(edit leaf, calls)
  leaf.congestion(to, path, asked_at)
}

// Whatever a leaf has heard of a path so far, it has forgotten 15 steps later. Only a silence can
// be left, and with no silence time there is none.
pub fn stale_congestion(
  edit leaf: Leaf,
  calls: [Call],
  to: LeafId,
  path: PathId,
  asked_at: Nanos,
) -> Congestion {
  spec is_stale = asked_at >= old leaf.latest_time + 15 * old leaf.settings.fade_step_ns

  claim if succeeds and is_stale and not has_news(calls, to, path) {
    result == leaf.silence(to, path, asked_at)
  }

  make_all(edit leaf, calls)
  leaf.congestion(to, path, asked_at)
}

// How many flowlets were given a path, and whether one of them took the path in question.
pub data Choices { made: Size = 0, has_retried: Bool = false }

// Makes the calls, and counts the choices that come after a path's figure has had time to fade.
// With a silence time, that includes a whole wait, and anything else that tries the path restarts
// it.
pub fn choices_once_stale(edit leaf: Leaf, calls: [Call], to: LeafId, path: PathId) -> Choices {
  // However jammed a path was, it's retried within one round of the paths.
  spec stays_live = (old leaf).is_live(to, path) and not calls.has(:set_live(to, path, false))
  spec stays_undrained =
    not (old leaf).is_drained(to, path) and not calls.has(:set_drained(to, path, true))
  spec is_left_alone = stays_live and stays_undrained and not has_news(calls, to, path)

  claim if is_left_alone and result.made >= leaf.settings.paths { result.has_retried }

  time_to_fade = (leaf.settings.silence_ns else 0) + 15 * leaf.settings.fade_step_ns
  var stale_at = leaf.latest_time + time_to_fade
  var choices = Choices {}
  for call in calls {
    invariant choices.made == 0 or leaf.latest_time >= stale_at
    invariant leaf.settings == old leaf.settings and stale_at <= leaf.latest_time + time_to_fade
    invariant if is_left_alone { leaf.is_live(to, path) and not leaf.is_drained(to, path) }
    invariant if is_left_alone {
      every time: Nanos {
        time < stale_at or (leaf.uplink(path, time) == 0 and leaf.returned(to, path, time) == 0)
      }
    }

    invariant if is_left_alone and not choices.has_retried {
      is_calm_from(leaf, to, path, stale_at)
    }

    invariant if is_left_alone and not choices.has_retried {
      choices.made + leaf.ties_ahead(to, path) < leaf.settings.paths
    }

    prove every time: Nanos {
      if is_left_alone and not choices.has_retried and time >= max(stale_at, leaf.latest_time) {
        leaf.is_least_congested(to, path, time) and not leaf.loses_tie(to, path, time)
      }
    }

    spec before = leaf
    answer = make(edit leaf, call)
    prove if answer.tries(to, path) {
      leaf.wait(to, path) == before.wait_after_sending(to, path, leaf.latest_time)
    } else {
      leaf.wait(to, path) == before.wait(to, path) or leaf.wait(to, path) == Wait {}
    }

    is_choice = answer is :sent(Decision { header, reason })
      and header.destination == to
      and reason is :new_flowlet | :failed_over
    if is_choice and leaf.latest_time >= stale_at {
      choices.made += 1
      if answer.tries(to, path) { choices.has_retried = true }
    } else if answer.tries(to, path) and leaf.settings.silence_ns is not none {
      stale_at = leaf.latest_time + time_to_fade
      choices.made = 0
    }
  }

  choices
}

// A path's returned figure, counting any silence.
spec fn far_figure(leaf: Leaf, to: LeafId, path: PathId, time: Nanos) -> Int {
  max(leaf.returned(to, path, time), leaf.silence(to, path, time))
}

// Whether any silence is over by this time, even if no feedback comes.
spec fn is_calm_from(leaf: Leaf, to: LeafId, path: PathId, time: Int) -> Bool {
  wait = leaf.wait(to, path)
  wait.silent_until <= time
    and (wait.ends_at == not_waiting or wait.ends_at + 15 * leaf.settings.fade_step_ns <= time)
}

spec fn keeps_figures(before: Leaf, after: Leaf, calls: [Call]) -> Bool {
  every to: LeafId, path: PathId, time: Nanos {
    has_feedback(calls, to, path)
      or after.returned(to, path, time) == before.returned(to, path, time)
  }
}

spec fn keeps_uplinks(before: Leaf, after: Leaf, calls: [Call]) -> Bool {
  every path: PathId, time: Nanos {
    has_uplink_figure(calls, path) or after.uplink(path, time) == before.uplink(path, time)
  }
}

spec fn has_news(calls: [Call], to: LeafId, path: PathId) -> Bool {
  has_feedback(calls, to, path) or has_uplink_figure(calls, path)
}

spec fn has_uplink_figure(calls: [Call], path: PathId) -> Bool {
  any call in calls { call is :record_uplink(uplink, _, _) and uplink == path }
}

// Whether any of these calls brings feedback about this path.
spec fn has_feedback(calls: [Call], to: LeafId, path: PathId) -> Bool {
  any call in calls {
    call is :receive(header, _) and header.source == to and header.feedback?.path == path
  }
}
