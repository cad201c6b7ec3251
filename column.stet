// A list of numbers that's packed into as few bits each as its largest number needs.

type Width = Int where 1 <= it <= 32

// Spare bytes at the end let even the last number be read with one 64-bit load.
const padding = 8

pub type Column { pub readonly size: Size, width: Width, bytes: List<u8> }
  where bytes.size == packed_size(size, width) + padding

fn packed_size(size: Size, width: Width) -> Int { (size * width + 7) / 8 }

pub fn Column.of(numbers: [u32]) -> Column {
  var all_bits = u32(1)
  for number in numbers { all_bits |= number }
  width = all_bits.bit_width()

  var bytes = List.filled(packed_size(numbers.size, width) + padding, u8(0))
  for at, number in numbers {
    bit = at * width
    bytes.store_le64(bit / 8, bytes.load_le64(bit / 8) | (u64(number) << (bit % 8)))
  }

  Column { size: numbers.size, width, bytes }
}

pub fn Column.at(self, position: Size) -> u32 {
  require position < @size

  bit = position * @width
  u32((@bytes.load_le64(bit / 8) >> (bit % 8)) & ((u64(1) << @width) - 1))
}
