// Packs one corner's distances as the gaps between them, which take fewer bits than they do.
//
// The first gap is from 0. They all have the same width, lowest bit first, and that's the most that
// fits in the row's bytes. So a reader that knows how many there are needn't be told it.
//
// Gaps are counted modulo 2^64. A build's distances only rise, but this way any bytes are a row.

part proofs/gaps

import ../common/column { bit_at, has_number, padding }

type Width = Int where 0 <= it <= 64

fn width_of(row_size: Size, count: Size) -> Width {
  claim count * result <= 8 * row_size

  if count == 0 { 0 } else { min(8 * row_size / count, 64) }
}

inline fn gap_before(distances: [u64], at: Size) -> u64 {
  require at < distances.size

  if at == 0 { distances[0] } else { distances[at] -% distances[at - 1] }
}

pub fn pack(distances: [u64]) -> List<u8> {
  claim never panics
  claim terminates
  claim holds(result, distances)

  var largest = u64(0)
  for at in 0..distances.size {
    invariant every done in 0..at { gap_before(distances, done) <= largest }

    largest = max(largest, gap_before(distances, at))
  }

  size = (distances.size * largest.bit_width()).ceil_div(8)
  width = width_of(size, distances.size)
  prove distances.size == 0 or width >= largest.bit_width()

  var row = List.filled(size + padding, u8(0))
  for at in 0..distances.size {
    invariant every done in 0..at {
      has_gap(row, done * width, width, gap_before(distances, done))
    }

    invariant every bit in at * width..8 * row.size { not bit_at(row, bit) }

    add_gap(edit row, at * width, width, gap_before(distances, at))
  }

  row.truncate(size)
  row
}

inline fn add_gap(edit bytes: [u8], start: Size, width: Width, gap: u64) {
  proved require start + width <= 8 * (bytes.size - padding) and fits(gap, width)
  claim every bit in 0..8 * bytes.size {
    bit_at(bytes, bit) == (bit_at(old bytes, bit) or has_bit(gap, bit - start))
  }

  column.add_bits(edit bytes, start, u32.wrap(gap))
  if width > 32 { column.add_bits(edit bytes, start + 32, u32(gap >> 32)) }
}

// Returns the distances in a row, which has to be followed by some bytes of padding.
pub fn unpack(padded: [u8], count: Size) -> List<u64> {
  require padded.size >= padding
  claim never panics
  claim terminates
  claim result.size == count
  claim every packed: List<u64> {
    if packed.size == count and holds(padded[..padded.size - padding], packed) { result == packed }
  }

  width = width_of(padded.size - padding, count)
  var distances = List.filled(count, u64(0)), distance = u64(0)
  for at in 0..count {
    invariant distances.size == count and distance == (distances.get(at - 1) else 0)
    invariant every packed: List<u64> {
      if packed.size == count and holds(padded[..padded.size - padding], packed) {
        every done in 0..at { distances[done] == packed[done] }
      }
    }

    gap = load_gap(padded, at * width, width)
    prove every packed: List<u64> {
      if packed.size == count and holds(padded[..padded.size - padding], packed) {
        gap == gap_before(packed, at)
      }
    } by {
      is_only_gap(padded, packed, at, gap)
    }

    distance = distance +% gap
    distances[at] = distance
  }

  distances
}

inline fn load_gap(bytes: [u8], start: Size, width: Width) -> u64 {
  proved require start + width <= 8 * (bytes.size - padding)
  claim has_gap(bytes, start, width, result)

  low = column.load_bits(bytes, start, min(width, 32))
  if width <= 32 { return low }
  (u64(column.load_bits(bytes, start + 32, width - 32)) << 32) | low
}
