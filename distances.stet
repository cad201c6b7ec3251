// How far each corner is from the pharmacies on its list, as a row of gaps for each corner.

import cursor { Cursor }
import ./column { padding }
import ./gaps
import ./growing_tree { TooLarge }
import ./saved { BadIndex }

pub type Distances {
  // Corner n's row runs from starts[n] up to starts[n + 1].
  starts: List<Size>,
  // The rows, one after another, and then some zeros.
  bytes: List<u8>,
}

// Joins what `gaps.pack` returned for each corner.
pub fn Distances.of(rows: [List<u8>]) -> Distances fails TooLarge {
  var starts: List<Size> = [0], bytes = List<u8>()
  for row in rows {
    if row.size > u32.max_value() { fail TooLarge {} }
    bytes.extend(row)
    starts.push(bytes.size)
  }

  bytes.grow_by(padding, 0)
  Distances { starts, bytes }
}

pub fn Distances.corner_count(self) -> Size { @starts.size - 1 }

// Asks for a corner's row, so that the wait for it can overlap the wait for the corner's list.
pub inline fn Distances.prefetch(self, corner: Size) {
  require corner < @corner_count()

  @bytes.prefetch(@starts[corner])
  @bytes.prefetch(@starts[corner + 1])
}

// Returns the distances of a corner whose list has this many pharmacies.
pub fn Distances.at(self, corner: Size, count: Size) -> List<u64> {
  require corner < @corner_count()

  gaps.unpack(@bytes[@starts[corner]..@starts[corner + 1] + padding], count)
}

fn Distances.row_sizes(self) -> List<u32> {
  List.filled_by(@corner_count(), corner => u32(@starts[corner + 1] - @starts[corner]))
}

// Writes a column of the rows' sizes, and then the rows.
pub fn Distances.write(self, edit output: List<u8>) {
  column.write_list(edit output, @row_sizes())
  output.extend(@bytes[..@bytes.size - padding])
}

pub fn Distances.read(edit input: Cursor) -> Distances {
  sizes = column.read_list(edit input)
  if sizes.size > u32.max_value() { fail BadIndex.malformed }
  var starts = List.filled(sizes.size + 1, Size(0))
  for corner, size in sizes {
    if size > input.rest.size - starts[corner] { fail BadIndex.malformed }
    starts[corner + 1] = starts[corner] + size
  }

  var bytes = List<u8>()
  bytes.reserve_exact(starts[sizes.size] + padding)
  bytes.extend(input.bytes(starts[sizes.size]))
  bytes.grow_by(padding, 0)
  Distances { starts, bytes }
}
