// A set of small numbers, kept as the bits of a row of words, lowest bit first.

pub fn words_needed(bit_count: Size) -> Size { bit_count.ceil_div(64) }

pub fn has(row: [u64], bit: Size) -> Bool {
  require bit < row.size * 64

  (row[bit / 64] >> (bit % 64)) & 1 == 1
}

pub inline fn add(edit row: [u64], bit: Size) {
  require bit < row.size * 64
  claim every each in 0..row.size * 64 { has(row, each) == (has(old row, each) or each == bit) }

  row[bit / 64] |= u64(1) << (bit % 64)
}

pub inline fn remove(edit row: [u64], bit: Size) {
  require bit < row.size * 64
  claim every each in 0..row.size * 64 { has(row, each) == (has(old row, each) and each != bit) }

  row[bit / 64] &= ~(u64(1) << (bit % 64))
}

// Visits the numbers in the set, in order.
pub inline fn for_each(row: [u64], visit: fn(Size)) {
  for at, word in row {
    var left = word
    while left != 0 {
      visit(at * 64 + left.trailing_zeros())
      left &= left - 1
    }
  }
}

// Returns the first number from `start` on that's in the set.
pub fn first_from(row: [u64], start: Size) -> Size? {
  claim if result is some(first) { start <= first < row.size * 64 and has(row, first) }
  claim every bit in start..(result else row.size * 64) { not has(row, bit) }

  var wanted = u64.max_value() <<% (start % 64)
  for at in start / 64..row.size {
    invariant wanted
      == if at == start / 64 { u64.max_value() <<% (start % 64) } else { u64.max_value() }

    if row[at] & wanted != 0 { return at * 64 + (row[at] & wanted).trailing_zeros() }
    wanted = u64.max_value()
  }

  none
}

// Adds the numbers from `start` up to, but not including, `end`.
pub fn add_range(edit row: [u64], start: Size, end: Size) {
  require start <= end <= row.size * 64
  claim every bit in 0..row.size * 64 { has(row, bit) == (has(old row, bit) or start <= bit < end) }

  for next in start..end { row[next / 64] |= u64(1) << (next % 64) }
}

// Returns the first number from `start` on that's not in the set, which may be just past the row.
pub fn first_missing(row: [u64], start: Size) -> Size {
  require start < row.size * 64
  claim start <= result <= row.size * 64
  claim every bit in start..result { has(row, bit) }
  claim result == row.size * 64 or not has(row, result)

  var wanted = u64.max_value() <<% (start % 64)
  for at in start / 64..row.size {
    invariant every bit in start..at * 64 { has(row, bit) }
    invariant wanted
      == if at == start / 64 { u64.max_value() <<% (start % 64) } else { u64.max_value() }

    missing = ~row[at] & wanted
    if missing != 0 { return at * 64 + missing.trailing_zeros() }
    wanted = u64.max_value()
  }

  row.size * 64
}

pub fn has_all(row: [u64], other: [u64]) -> Bool {
  require row.size == other.size

  var missing = u64(0)
  for at, word in other { missing |= word & ~row[at] }
  missing == 0
}

pub fn add_all(edit row: [u64], other: [u64]) {
  require row.size == other.size

  for at, word in other { row[at] |= word }
}
