test "a column, packed by hand" {
  column = Column.of([6, 1, 4])
  expect column.width == 3 and column.bytes[..2] == [0b00_001_110, 0b1]
}

test "numbers of any width are read back" (numbers: List<u32>, width: Width) {
  narrowed = numbers.map(number => number >> (32 - width))
  expect Column.of(narrowed).list() == narrowed
}

test "the largest number of each width doesn't spill into its neighbors" {
  width = each(1..=32)
  largest = u32.max_value() >> (32 - width)
  numbers = List.filled_by(17, at => if at % 2 == 0 { largest } else { 0 })
  column = Column.of(numbers)
  expect column.width == width and column.list() == numbers
}
