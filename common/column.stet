// A list of numbers that's packed into as few bits each as its largest number needs.

part proofs/column

import cursor { Cursor }
import ../saved { BadIndex }

type Width = Int where 1 <= it <= 32
type BitCount = Int where 0 <= it <= 32

// This many zeros follow any packed numbers in memory, so that even the last can be read with one
// 64-bit load. They aren't saved.
pub const padding = 8

pub spec fn is_padded(bytes: [u8]) -> Bool {
  bytes.size >= padding and every at in bytes.size - padding..bytes.size { bytes[at] == 0 }
}

pub const max_size = 1 << 32

pub type Column { pub readonly size: Size, width: Width, bytes: List<u8> }
  where bytes.size == packed_size(size, width) + padding
  claim is_padded(@bytes)

fn packed_size(size: Size, width: Width) -> Int { (size * width + 7) / 8 }

pub fn Column.of(numbers: [u32]) -> Column {
  require numbers.size <= max_size
  claim never panics
  claim terminates
  claim result.holds(numbers)

  var all_bits = u32(1)
  for number in numbers { all_bits |= number }

  width = all_bits.bit_width()
  prove every number in numbers { u64(number) >> width == 0 }

  var bytes = List.filled(packed_size(numbers.size, width) + padding, u8(0))
  for at, number in numbers {
    invariant every earlier in 0..at { has_number(bytes, earlier * width, width, numbers[earlier]) }
    invariant every bit in at * width..8 * bytes.size { not bit_at(bytes, bit) }

    add_bits(edit bytes, at * width, number)
  }

  Column { size: numbers.size, width, bytes }
}

pub inline fn add_bits(edit bytes: [u8], start: Size, number: u32) {
  require start / 8 + 8 <= bytes.size
  claim every bit in 0..8 * bytes.size {
    bit_at(bytes, bit) == (bit_at(old bytes, bit) or has_bit(number, bit - start))
  }

  word = bytes.load_le64(start / 8) | (u64(number) << (start % 8))
  proof loads_bits(bytes, start / 8)
  prove every k in 0..64 {
    has_bit(word, k) == (has_bit(bytes.load_le64(start / 8), k) or has_bit(number, k - start % 8))
  }

  bytes.store_le64(start / 8, word)
}

pub inline fn load_bits(bytes: [u8], start: Size, width: BitCount) -> u32 {
  require start / 8 + 8 <= bytes.size
  claim has_number(bytes, start, width, result)

  proof loads_bits(bytes, start / 8)
  number = u32((bytes.load_le64(start / 8) >> (start % 8)) & ((u64(1) << width) - 1))
  prove every k in 0..width {
    has_bit(number, k) == has_bit(bytes.load_le64(start / 8), start % 8 + k)
  }

  number
}

pub fn Column.at(self, position: Size) -> u32 {
  require position < @size
  claim has_number(@bytes, position * @width, @width, result)

  load_bits(@bytes, position * @width, @width)
}

pub fn Column.list(self) -> List<u32> {
  claim result.size == @size and every position, number in result { number == @at(position) }
  claim every numbers: List<u32> {
    if @holds(numbers) { result == numbers }
  }

  list = List.filled_by(@size, position => @at(position))
  prove every numbers: List<u32> {
    every at, number in numbers {
      if @holds(numbers) { list[at] == number }
    }
  } by {
    if @holds(numbers) {
      is_only_number(@bytes, at * @width, @width, list[at], number)
    }
  }

  list
}

// Writes the count, a byte for the width, and the numbers, lowest bit first, up to a whole byte.
pub fn Column.write(self, edit output: List<u8>) {
  claim output == old output + @saved_bytes()

  saved.write_count(edit output, @size)
  output.push(u8(@width))
  output.extend(@bytes[..@bytes.size - padding])
}

pub fn Column.read(edit input: Cursor) -> Column {
  claim every column: Column {
    if (old input.rest).starts_with(column.saved_bytes()) {
      succeeds and result == column and old input.rest == column.saved_bytes() + input.rest
    }
  }

  size = saved.read_count(edit input)
  width = Width.of(input.u8()) else fail BadIndex.malformed
  var bytes = copy input.bytes(packed_size(size, width))
  bytes.grow_by(padding, 0)
  Column { size, width, bytes }
}

pub spec fn list_bytes(numbers: [u32]) -> [u8] {
  if numbers.size <= max_size { Column.of(numbers).saved_bytes() } else { [] }
}

pub fn write_list(edit output: List<u8>, numbers: [u32]) {
  require numbers.size <= max_size
  claim output == old output + list_bytes(numbers)

  Column.of(numbers).write(edit output)
}

pub fn read_list(edit input: Cursor) -> List<u32> {
  claim every numbers: List<u32> {
    if numbers.size <= max_size and (old input.rest).starts_with(list_bytes(numbers)) {
      succeeds and result == numbers and old input.rest == list_bytes(numbers) + input.rest
    }
  }

  column = Column.read(edit input)

  column.list()
}
