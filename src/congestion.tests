fn CongestionTable.lowest_with(
  self,
  uplinks: CongestionTable,
  candidates: PathSet,
  now: Nanos,
) -> PathSet {
  @lowest(candidates, now, path => @both_clear_at(uplinks, path))
}

test "a figure loses one level in each step, and stays at zero" {
  var table = CongestionTable.new(2, fade_step: 100)
  table.record(1, 2, now: 1050)
  expect [1050, 1149, 1150, 1249, 1250, 9999].map(now => table.get(1, now)) == [2, 2, 1, 1, 0, 0]
  expect table.get(0, now: 1050) == 0
}

test "a new figure replaces the old one, even if it's lower" {
  var table = CongestionTable.new(1, fade_step: 100)
  table.record(0, 15, now: 0)
  table.record(0, 3, now: 1)
  expect table.get(0, now: 1) == 3
}

test "the longest step and the latest time don't overflow" {
  now = (1 << 62) - 1
  var table = CongestionTable.new(1, fade_step: (1 << 58) - 1)
  table.record(0, 15, now)
  expect table.get(0, now) == 15
  expect table.lowest_with(table, PathSet.first(1), now) == PathSet.first(1)
}

test "the lowest paths are the candidates whose worse figure is the smallest" (
  count: PathCount,
  chosen: u64,
  figures: [(Congestion, u8); 64],
  uplink_figures: [(Congestion, u8)?; 64],
  fade_step: FadeStep,
) {
  var table = CongestionTable.new(count, fade_step), now = 0
  var uplinks = CongestionTable.new(count, fade_step)
  has_uplink_figures = each(false, true)
  for path, (congestion, wait) in figures[..count] {
    table.record(path, congestion, now)
    now += wait
    if has_uplink_figures and uplink_figures[path] is some((uplink_congestion, uplink_wait)) {
      uplinks.record(path, uplink_congestion, now)
      now += uplink_wait
    }
  }

  candidates = PathSet { bits: chosen & PathSet.first(count).bits }
  paths = List.filled_by(count, path => path).filter(path => candidates.has(path))
  worse = List.filled_by(count, path => max(table.get(path, now), uplinks.get(path, now)))
  smallest = paths.map(path => worse[path]).min() else return
  lowest = table.lowest_with(uplinks, candidates, now)
  for path in 0..64 {
    expect lowest.has(path) == (paths.has(path) and worse[path] == smallest)
  }
}
