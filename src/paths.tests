test "the first paths are those below the count" (count: PathCount, path: PathId) {
  expect PathSet.first(count).has(path) == (path < count)
}

test "adding or removing a path leaves the others alone" (set: PathSet, path: PathId) {
  var larger = copy set, smaller = copy set
  larger.add(path)
  smaller.remove(path)
  for other in 0..max_paths {
    expect larger.has(other) == (set.has(other) or other == path)
    expect smaller.has(other) == (set.has(other) and other != path)
  }
}

test "a rotation visits each candidate in turn, and starts again after the last" {
  var candidates = PathSet {}, rotation = Rotation { next: 3 }
  for path in [0, 2, 40, 63] { candidates.add(path) }
  for path in [40, 63, 0, 2, 40] { expect rotation.pick(candidates) == path }
}
