import ./growing_tree { GrowingTree, empty_list }

// With only three, generated lists often begin alike.
type FewRanks = Rank where it < 3

fn tree_of(lists: [List<Rank>], is_added_backward: Bool = false) -> ListTree {
  var tree = GrowingTree(), ids = List.filled(lists.size, empty_list)
  for step in 0..lists.size {
    corner = if is_added_backward { lists.size - 1 - step } else { step }
    for pharmacy in lists[corner] { ids[corner] = tree.append(ids[corner], pharmacy) }
  }

  ListTree.pack(tree.nodes, ids, pharmacy_count: 100)
}

test "lists share cells, and the largest subtree needs no link" {
  tree = tree_of([[7, 2], [5], [], [7, 3, 2], [7, 2], [7], [6]])
  expect tree.cells == Column.of([7, 3, 2, 101, 2, 100, 5, 100, 6])
  expect tree.corners == Column.of([5, 7, 0, 3, 5, 1, 9])
}

test "every list is read back, and each beginning is stored once" (drawn: List<List<FewRanks>>) {
  lists = drawn.map(list => list.map(rank => Rank(rank)))
  tree = tree_of(lists)
  var beginnings = Set<List<Rank>>()
  for corner, list in lists {
    expect tree.list(corner) == list
    for size in 1..=list.size { beginnings.add(list[..size]) }
  }

  // Every list that doesn't begin another takes one link, apart from the first.
  cells = tree.cells.list()
  leaves = beginnings.count(
    list => not lists.any(other => other.size > list.size and other.starts_with(list))
  )
  expect cells.count(cell => cell < 100) == beginnings.size
  expect cells.count(cell => cell >= 100) == max(leaves - 1, 0)
  expect tree_of(lists, is_added_backward: true) == tree
}
