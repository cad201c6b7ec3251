// How far each corner is from the pharmacies on its list, as a row of gaps for each corner.

import cursor { Cursor }
import ./column { Column, padding }
import ./gaps
import ./growing_tree { TooLarge }
import ./saved { BadIndex }

// How many corners share an entry in `block_starts`. One each would take half as much as the rows.
const block_size = 16

pub type Distances {
  // How many bytes each corner's row has.
  sizes: Column,
  // Where the first row of each block of corners starts.
  block_starts: List<Size>,
  // The rows, one after another, and then some zeros.
  bytes: List<u8>,
}

// Joins what `gaps.pack` returned for each corner.
pub fn Distances.of(rows: [List<u8>]) -> Distances fails TooLarge {
  if rows.any(row => row.size > u32.max_value()) { fail TooLarge {} }
  sizes = Column.of(rows.map(row => u32(row.size)))
  var bytes = List<u8>()
  for row in rows { bytes.extend(row) }

  (block_starts, _) = add_up(sizes, bytes.size) else panic("the rows are all there")
  bytes.grow_by(padding, 0)
  Distances { sizes, block_starts, bytes }
}

// Returns where each block starts and where the last one ends, or none if that's past a limit.
fn add_up(sizes: Column, limit: Size) -> (List<Size>, Size)? {
  var block_starts = List<Size>(), end = 0
  for corner in 0..sizes.size {
    if corner % block_size == 0 { block_starts.push(end) }
    end += sizes.at(corner)
    if end > limit { return none }
  }

  (block_starts, end)
}

pub fn Distances.corner_count(self) -> Size { @sizes.size }

// Returns a corner's row with its padding, and starts to fetch it.
pub inline fn Distances.row(self, corner: Size) -> [u8] {
  require corner < @corner_count()

  var start = @block_starts[corner / block_size]
  for earlier in corner - corner % block_size..corner { start += @sizes.at(earlier) }
  end = start + @sizes.at(corner) + padding
  @bytes.prefetch(start)
  @bytes.prefetch(end - 1)
  @bytes[start..end]
}

// Writes a column of the rows' sizes, and then the rows.
pub fn Distances.write(self, edit output: List<u8>) {
  @sizes.write(edit output)
  output.extend(@bytes[..@bytes.size - padding])
}

pub fn Distances.read(edit input: Cursor) -> Distances {
  sizes = Column.read(edit input)
  (block_starts, end) = add_up(sizes, input.rest.size) else fail BadIndex.malformed
  var bytes = List<u8>()
  bytes.reserve_exact(end + padding)
  bytes.extend(input.bytes(end))
  bytes.grow_by(padding, 0)
  Distances { sizes, block_starts, bytes }
}
