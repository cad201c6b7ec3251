import random

test "visits are sorted, whether a corner has one or many" {
  corner_bits = each(0, 3, 9, 10, 18, 19, 28)
  batch_size = each(0, 20, 700)
  var rng = random.new(1)
  batches = List.filled_by(3, _ => List.filled_by(batch_size, _ => {
    visit.new(u32(rng.below(1 << corner_bits)), u32(rng.below(1 << 32)), u32(rng.below(5)))
  }))

  expect sort(batches, corner_bits) == batches.flatten().sorted()
}
