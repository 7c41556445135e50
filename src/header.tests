const sample = Header { source: 0x0102, destination: 0xfffe, path: 63, congestion: 9 }

test "a header's bytes are as documented" {
  expect sample.encode() == [1, 2, 0xff, 0xfe, 63, 9, 0xff, 0]

  returning = Header { ..sample, feedback: Feedback { path: 5, congestion: 15 } }
  expect returning.encode() == [1, 2, 0xff, 0xfe, 63, 9, 5, 15]
}

test "a report or a probe says so beside its mark" {
  report = Header { ..sample, kind: :report, feedback: Feedback { path: 5, congestion: 15 } }
  expect report.encode() == [1, 2, 0xff, 0xfe, 63, 0x49, 5, 15]
  expect Header { ..sample, kind: :probe }.encode() == [1, 2, 0xff, 0xfe, 63, 0x89, 0xff, 0]
}

test "an unknown kind, a report without feedback and a probe with it are refused" {
  var bytes = [u8(0); header_size]
  (mark, feedback_path) = each((0xc0, 0), (0xc0, 0xff), (0x50, 0), (0x40, 0xff), (0x80, 0))
  bytes[5] = u8(mark)
  bytes[6] = u8(feedback_path)
  expect Header.decode(bytes) is none
}

test "a header reads back, whatever follows it" (header: Header, payload: List<u8>) {
  expect Header.decode(concat([header.encode(), payload])) == header
}

test "with no feedback, the last byte is ignored, and is written as 0" {
  header = Header { source: 0, destination: 1, path: 1, congestion: 9 }
  expect Header.decode([0, 0, 0, 1, 1, 9, 255, 200]) == header
  expect header.encode() == [0, 0, 0, 1, 1, 9, 255, 0]
}

test "a short packet has no header" {
  expect Header.decode(sample.encode()[..each(0..header_size)]) is none
}

test "a field that's out of range is refused" {
  var bytes = [u8(0); header_size]
  (at, value) = each((4, 64), (5, 16), (6, 64), (6, 254), (7, 16))
  bytes[at] = u8(value)
  expect Header.decode(bytes) is none
}

test "a quiet link doesn't hide a busy one before it" {
  var header = Header { source: 0, destination: 1, path: 0 }
  for congestion in [3, 12, 5] { header.stamp(congestion) }
  expect header.congestion == 12
}
