// Empties the queue from the front.
fn LaneQueue.take_all(edit self) -> List<(Lane, Int)> {
  var line = List<(Lane, Int)>()
  while @front_due() is some(due) {
    expect @take_due(due - 1) is none
    line.push((@take_due(due) else panic("it's due"), due))
  }

  line
}

test "a lane that joins again keeps its place and its time, unless it has left" {
  first = Lane { leaf: 2, path: 1 }
  second = Lane { leaf: 0, path: 0 }
  var queue = LaneQueue.new(leaves: 3, paths: 2)
  has_left = each(false, true)
  queue.join(first, due: 10)
  queue.join(second, due: 20)
  if has_left { queue.leave(first) }
  queue.join(first, due: 30)
  expect queue.take_all()
    == if has_left { [(second, 20), (first, 30)] } else { [(first, 10), (second, 20)] }
  expect queue.take_due(now: 99) is none
}

test "a queue keeps the same order as a plain list" (steps: List<(Bool, u8, u8)>) {
  var queue = LaneQueue.new(leaves: 3, paths: 2), line = List<(Lane, Int)>()
  for due, (joins, leaf, path) in steps {
    lane = Lane { leaf: leaf % 3, path: path % 2 }
    if joins {
      queue.join(lane, due)
      if line.all(((other, _)) => other != lane) { line.push((lane, due)) }
    } else {
      queue.leave(lane)
      line.retain(((other, _)) => other != lane)
    }

    var emptied = copy queue
    expect emptied.take_all() == line
  }
}
