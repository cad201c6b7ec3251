// What follows a row is the next one, so it mustn't matter.
fn read_back(distances: [u64]) -> List<u64> {
  unpack(pack(distances) + List.filled(padding, u8(255)), distances.size)
}

test "rows, packed by hand" {
  expect pack([6, 7, 11, 11, 18]) == [0b00_001_110, 0b0_111_000_1]

  // Three bits would do for each of these gaps, but there's room for four.
  expect pack([6, 7]) == [0b0001_0110]
  expect pack([]).is_empty() and pack([0, 0]).is_empty()
}

test "any distances are read back" (drawn: List<u64>, width: Width) {
  distances = drawn.map(distance => if width == 0 { 0 } else { distance >> (64 - width) })
  expect read_back(distances) == distances
  expect read_back(distances.sorted()) == distances.sorted()
}

test "the largest gap of each width doesn't spill into its neighbors" {
  width = each(1..=64)
  count = each(1, 2, 3, 8, 17)
  wide = each(0, count / 2, count - 1)
  largest = u64.max_value() >> (64 - width)
  distances = List.filled_by(count, at => if at < wide { 0 } else { largest })
  expect pack(distances).size == (count * width).ceil_div(8)
  expect read_back(distances) == distances
}

test "any bytes are a row of any length" (row: List<u8>, count: u8) {
  expect unpack(row + List.filled(padding, u8(0)), count).size == count
}
