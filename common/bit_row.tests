type Bit = Int where 0 <= it <= 192

test "a row agrees with a plain list" (ranges: List<(Bit, Bit)>) {
  var row = [u64(0); 3], plain = List.filled(192, false)
  for (a, b) in ranges {
    add_range(edit row, min(a, b), max(a, b))
    plain[min(a, b)..max(a, b)].fill(true)
  }

  for bit in 0..192 {
    expect has(row, bit) == plain[bit]
    expect first_from(row, bit) == plain[bit..].find(true).map(further => bit + further)
    expect first_missing(row, bit) == (plain[bit..].find(false) else (192 - bit)) + bit
  }
}

test "numbers are added, removed and visited in order" {
  var row = [u64(0); 3], visited = List<Int>()
  for bit in [191, 64, 5, 63, 0] { add(edit row, bit) }
  remove(edit row, 5)
  for_each(row, bit => visited.push(bit))
  expect visited == [0, 63, 64, 191]
}
