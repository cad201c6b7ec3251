import random

test "a list keeps its id as the table grows, and no other list has it until it's cleared" {
  var tree = GrowingTree(), plain = Map<(ListId, Rank), ListId>(), rng = random.new(1)
  for step in 0..40_000 {
    if step == 20_000 or step == 20_010 {
      tree.clear()
      plain.clear()
    }

    list = ListId(rng.below(min(plain.size + 1, 1000)))
    pharmacy = Rank(rng.below(10))
    id = tree.append(list, pharmacy)
    expect id == plain.get_or_insert((list, pharmacy), ListId(plain.size + 1))
    expect tree.nodes[id - 1] == Node { parent: list, last: pharmacy }
  }
}
