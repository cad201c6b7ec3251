// Where each corner's row is.

part of distances

// The total of the sizes before a corner's.
spec fn start_of(sizes: Column, corner: Int) -> Int {
  decreases corner
  claim result >= 0

  if 0 < corner <= sizes.size { start_of(sizes, corner - 1) + sizes.at(corner - 1) } else { 0 }
}

proof fn starts_rise(sizes: Column, early: Int, late: Int) {
  require 0 <= early <= late <= sizes.size
  claim start_of(sizes, early) <= start_of(sizes, late)
  decreases late

  if early < late { starts_rise(sizes, early, late - 1) }
}

// Whether these are the starts of the blocks, as far as the corner `end`.
spec fn are_starts(starts: [Size], sizes: Column, end: Int) -> Bool {
  starts.size == end.ceil_div(block_size)
    and every block, start in starts { start == start_of(sizes, block * block_size) }
}

pub spec fn Distances.row_at(self, corner: Int) -> [u8] {
  (start, end) = (start_of(@sizes, corner), start_of(@sizes, corner + 1))
  if start <= end <= @bytes.size { @bytes[start..end] } else { [] }
}

// Whether a corner has these distances.
pub spec fn Distances.has(self, corner: Int, distances: [u64]) -> Bool {
  gaps.holds(@row_at(corner), distances)
}

pub spec fn Distances.saved_bytes(self) -> [u8] {
  @sizes.saved_bytes() + @bytes[..@bytes.size - padding]
}
