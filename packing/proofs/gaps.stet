// What a row's bits mean.

part of gaps

spec fn fits(gap: u64, width: Width) -> Bool { width == 64 or gap >> width == 0 }

spec fn has_gap(bytes: [u8], start: Int, width: Width, gap: u64) -> Bool {
  fits(gap, width) and every k in 0..width { bit_at(bytes, start + k) == has_bit(gap, k) }
}

// Whether a row has these distances.
pub spec fn holds(row: [u8], distances: [u64]) -> Bool {
  opaque

  // A proof's lists may be longer than any that a program can have.
  if max(row.size, distances.size) > 1 << 48 { return false }
  width = width_of(row.size, distances.size)
  every at in 0..distances.size { has_gap(row, at * width, width, gap_before(distances, at)) }
}

proof fn is_only_gap(padded: [u8], distances: [u64], at: Int, gap: u64) {
  require padded.size >= padding, 0 <= at < distances.size

  spec width = width_of(padded.size - padding, distances.size)

  require holds(padded[..padded.size - padding], distances), has_gap(padded, at * width, width, gap)

  claim gap == gap_before(distances, at)

  prove has_gap(padded[..padded.size - padding], at * width, width, gap_before(distances, at))
  prove at * width + width <= 8 * (padded.size - padding)
}
