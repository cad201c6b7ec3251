// How far each corner is from the pharmacies on its list, as a row of gaps for each corner.

part proofs/distances

import cursor { Cursor }
import ../common/column { Column, is_padded, padding }
import ../common/numbering { TooLarge }
import ../saved { BadIndex }
import ./gaps

// How many corners share an entry in `block_starts`. One each would take half as much as the rows.
const block_size = 16

pub type Distances {
  // How many bytes each corner's row has.
  sizes: Column,
  // Where the first row of each block of corners starts.
  block_starts: List<Size>,
  // The rows, one after another, and then some zeros.
  bytes: List<u8>,
}
  claim are_starts(@block_starts, @sizes, @sizes.size)
  claim @bytes.size == start_of(@sizes, @sizes.size) + padding and is_padded(@bytes)

// Joins what `gaps.pack` returned for each corner.
pub fn Distances.of(rows: [List<u8>]) -> Distances fails TooLarge {
  require rows.size <= column.max_size
  claim never panics
  claim if succeeds {
    result.corner_count() == rows.size
      and every corner, row in rows { result.row_at(corner) == row }
  }

  if rows.any(row => row.size > u32.max_value()) { fail TooLarge {} }
  sizes = Column.of(rows.map(row => u32(row.size)))
  prove every corner, row in rows { sizes.at(corner) == row.size } by {
    prove sizes.list()[corner] == row.size
  }

  var bytes = List<u8>()
  for corner, row in rows {
    invariant bytes.size == start_of(sizes, corner)
    invariant every done in 0..corner {
      start_of(sizes, done + 1) <= bytes.size
        and bytes[start_of(sizes, done)..start_of(sizes, done + 1)] == rows[done]
    }

    bytes.extend(row)
  }

  (block_starts, _) = add_up(sizes, bytes.size) else panic("the rows are all there")
  bytes.grow_by(padding, 0)
  Distances { sizes, block_starts, bytes }
}

// Returns where each block starts and where the last one ends, or none if that's past a limit.
fn add_up(sizes: Column, limit: Size) -> (List<Size>, Size)? {
  claim never panics
  claim terminates
  claim (result is none) == (start_of(sizes, sizes.size) > limit)
  claim if result is some((starts, total)) {
    are_starts(starts, sizes, sizes.size) and total == start_of(sizes, sizes.size)
  }

  var block_starts = List<Size>(), end = 0
  for corner in 0..sizes.size {
    invariant end == start_of(sizes, corner) <= limit and are_starts(block_starts, sizes, corner)

    if corner % block_size == 0 { block_starts.push(end) }
    end += sizes.at(corner)
    if end > limit { return none }
  }

  (block_starts, end)
}

pub fn Distances.corner_count(self) -> Size { @sizes.size }

// Returns a corner's row with its padding, and starts to fetch it.
pub inline fn Distances.row(self, corner: Size) -> [u8] {
  require corner < @corner_count()
  claim result.size >= padding and result[..result.size - padding] == @row_at(corner)

  var start = @block_starts[corner / block_size]
  for earlier in corner - corner % block_size..corner {
    invariant start == start_of(@sizes, earlier)

    proof starts_rise(@sizes, earlier + 1, @sizes.size)
    start += @sizes.at(earlier)
  }

  end = start + @sizes.at(corner) + padding
  @bytes.prefetch(start)
  @bytes.prefetch(end - 1)
  @bytes[start..end]
}

// Writes a column of the rows' sizes, and then the rows.
pub fn Distances.write(self, edit output: List<u8>) {
  claim output == old output + @saved_bytes()

  @sizes.write(edit output)
  output.extend(@bytes[..@bytes.size - padding])
}

pub fn Distances.read(edit input: Cursor) -> Distances {
  claim never panics
  claim terminates
  claim every distances: Distances {
    if (old input.rest).starts_with(distances.saved_bytes()) {
      succeeds and result == distances and old input.rest == distances.saved_bytes() + input.rest
    }
  }

  sizes = Column.read(edit input)
  (block_starts, end) = add_up(sizes, input.rest.size) else fail BadIndex.malformed
  var bytes = List<u8>()
  bytes.reserve_exact(end + padding)
  bytes.extend(input.bytes(end))
  bytes.grow_by(padding, 0)
  Distances { sizes, block_starts, bytes }
}
