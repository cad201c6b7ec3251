import random

test "a visit's parts are read back, at their largest too" {
  (at, its_key, arc) = each((0, 0, 0), (5, 9, 4), ((1 << 29) - 1, u32.max_value(), 7))
  visit = new(u32(at), u32(its_key), u32(arc))
  expect corner(visit) == at and key(visit) == its_key and back(visit) == arc
}

test "visits are sorted, whether a corner has one or many" {
  corner_bits = each(0, 3, 9, 10, 18, 19, 28)
  batch_size = each(0, 20, 700)
  var rng = random.new(1), sorter = Sorter {}
  batches = List.filled_by(3, _ => List.filled_by(batch_size, _ => {
    new(u32(rng.below(1 << corner_bits)), u32(rng.below(1 << 32)), u32(rng.below(5)))
  }))

  count = sorter.sort(batches, corner_bits)
  expect sorter.sorted[..count] == batches.flatten().sorted()
}
