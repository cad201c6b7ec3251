type Bit = Int where 0 <= it <= 192

test "a row agrees with a plain list" (ranges: List<(Bit, Bit)>) {
  var row = [u64(0); 3], plain = List.filled(192, false)
  for (a, b) in ranges {
    add_range(edit row, min(a, b), max(a, b))
    plain[min(a, b)..max(a, b)].fill(true)
  }

  for bit in 0..192 {
    expect has(row, bit) == plain[bit]
    expect first_missing(row, bit) == (plain[bit..].find(false) else (192 - bit)) + bit
  }
}
