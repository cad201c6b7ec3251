// A list of numbers that's packed into as few bits each as its largest number needs.

import cursor { Cursor }
import ./saved { BadIndex }

type Width = Int where 1 <= it <= 32

// Spare bytes at the end let even the last number be read with one 64-bit load.
const padding = 8

pub type Column { pub readonly size: Size, width: Width, bytes: List<u8> }
  where bytes.size == packed_size(size, width) + padding

fn packed_size(size: Size, width: Width) -> Int { (size * width + 7) / 8 }

pub fn Column.of(numbers: [u32]) -> Column {
  var all_bits = u32(1)
  for number in numbers { all_bits |= number }
  width = all_bits.bit_width()

  var bytes = List.filled(packed_size(numbers.size, width) + padding, u8(0))
  for at, number in numbers {
    bit = at * width
    bytes.store_le64(bit / 8, bytes.load_le64(bit / 8) | (u64(number) << (bit % 8)))
  }

  Column { size: numbers.size, width, bytes }
}

pub fn Column.at(self, position: Size) -> u32 {
  require position < @size

  bit = position * @width
  u32((@bytes.load_le64(bit / 8) >> (bit % 8)) & ((u64(1) << @width) - 1))
}

pub fn Column.list(self) -> List<u32> { List.filled_by(@size, position => @at(position)) }

pub fn Column.is_below(self, limit: Size) -> Bool {
  every position in 0..@size { @at(position) < limit }
}

// Writes the count, a byte for the width, and the numbers, lowest bit first, up to a whole byte.
pub fn Column.write(self, edit output: List<u8>) {
  saved.write_count(edit output, @size)
  output.push(u8(@width))
  output.extend(@bytes[..@bytes.size - padding])
}

pub fn Column.read(edit input: Cursor) -> Column {
  size = saved.read_count(edit input)
  width = Width.of(input.u8()) else fail BadIndex.malformed
  var bytes = copy input.bytes(packed_size(size, width))
  bytes.grow_by(padding, 0)
  Column { size, width, bytes }
}
