fn packed(lists: [List<u64>]) -> Distances { Distances.of(lists.map(list => gaps.pack(list))) }

fn bytes_of(distances: Distances) -> List<u8> {
  var bytes = List<u8>()
  distances.write(edit bytes)
  bytes
}

test "three corners' distances, saved by hand" {
  bytes = bytes_of(packed([[6, 7], [], [1, 256]]))
  expect bytes[..10] == [3, 0, 0, 0, 0, 0, 0, 0, 2, 0b10_00_01]  // The rows' sizes
  expect bytes[10..] == [0x16, 1, 255]                           // The rows
}

test "each corner's distances are read back, and so is all that's saved" (lists: List<List<u64>>) {
  distances = packed(lists)
  expect distances.corner_count() == lists.size
  for corner, list in lists { expect gaps.unpack(distances.row(corner), list.size) == list }

  bytes = bytes_of(distances) + [7]
  var input = cursor.new(bytes)
  expect Distances.read(edit input) == distances and input.rest == [7]
}

test "rows that run past the end are refused" {
  bytes = bytes_of(packed([[6, 7], [], [1, 256]]))
  var input = cursor.new(bytes[..each(10..bytes.size)])
  expect Distances.read(edit input) fails BadIndex.malformed
}
