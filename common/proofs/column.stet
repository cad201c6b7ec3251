// What a column's bits mean.

part of column

pub spec fn bit_at(bytes: [u8], bit: Int) -> Bool {
  0 <= bit < 8 * bytes.size and has_bit(bytes[bit / 8], bit % 8)
}

pub spec fn has_number(bytes: [u8], start: Int, width: BitCount, number: u32) -> Bool {
  u64(number) >> width == 0
    and every k in 0..width { bit_at(bytes, start + k) == has_bit(number, k) }
}

pub spec fn Column.holds(self, numbers: [u32]) -> Bool {
  @size == numbers.size
    and every at, number in numbers { has_number(@bytes, at * @width, @width, number) }
}

pub spec fn Column.saved_bytes(self) -> [u8] {
  saved.count_bytes(@size) + [u8(@width)] + @bytes[..@bytes.size - padding]
}

proof fn loads_bits(bytes: [u8], at: Int) {
  require 0 <= at <= bytes.size - 8
  claim every k in 0..64 { has_bit(bytes.load_le64(at), k) == bit_at(bytes, 8 * at + k) }
}

pub proof fn is_only_number(bytes: [u8], start: Int, width: BitCount, a: u32, b: u32) {
  require has_number(bytes, start, width, a), has_number(bytes, start, width, b)
  claim a == b
}
