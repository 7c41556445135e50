// A figure fades at a steady rate, and only newer feedback about its own path replaces it.

part of proved

// Gives a leaf a header and then makes other calls. Returns the congestion of a path to the
// header's source after all that.
pub fn congestion_after(
  edit leaf: Leaf,
  header: Header,
  heard_at: Nanos,
  calls: [Call],
  path: PathId,
  asked_at: Nanos,
) -> Congestion {
  claim if succeeds and header.feedback is some(feedback) and feedback.path == path {
    has_feedback(calls, header.source, path)
      or result == max(feedback.congestion - (asked_at - heard_at) / leaf.settings.fade_step_ns, 0)
  }

  leaf.receive(header, heard_at)
  make_all(edit leaf, calls)
  leaf.congestion(header.source, path, asked_at)
}

// Whatever a leaf has heard of a path so far, it has forgotten 15 steps later.
pub fn stale_congestion(
  edit leaf: Leaf,
  calls: [Call],
  to: LeafId,
  path: PathId,
  asked_at: Nanos,
) -> Congestion {
  spec is_stale = asked_at >= old leaf.latest_time + 15 * old leaf.settings.fade_step_ns

  claim if succeeds and is_stale and not has_feedback(calls, to, path) { result == 0 }

  make_all(edit leaf, calls)
  leaf.congestion(to, path, asked_at)
}

spec fn keeps_figures(before: Leaf, after: Leaf, calls: [Call]) -> Bool {
  every to: LeafId, path: PathId, time: Nanos {
    has_feedback(calls, to, path)
      or after.recorded(to, path, time) == before.recorded(to, path, time)
  }
}

// Whether any of these calls brings feedback about this path.
spec fn has_feedback(calls: [Call], to: LeafId, path: PathId) -> Bool {
  any call in calls {
    call is :receive(header, _) and header.source == to and header.feedback?.path == path
  }
}
