import ./growing_tree { GrowingTree }

// With only three, generated lists often begin alike.
type FewRanks = Rank where it < 3

fn tree_of(lists: [List<Rank>], is_added_backward: Bool = false) -> ListTree {
  var tree = GrowingTree(), ids = List.filled(lists.size, empty_list)
  for step in 0..lists.size {
    corner = if is_added_backward { lists.size - 1 - step } else { step }
    for pharmacy in lists[corner] { ids[corner] = tree.append(ids[corner], pharmacy) }
  }

  ListTree.pack(tree.nodes, ids)
}

test "nodes are shared, and are in dictionary order" {
  tree = tree_of([[7, 2], [5], [], [7, 1, 2], [7, 2], [7]])
  expect tree.corners == Column.of([5, 1, 0, 4, 5, 2])
  expect tree.parents == Column.of([0, 0, 2, 3, 2])
  expect tree.lasts == Column.of([5, 7, 1, 2, 2])
}

test "every list is read back, and each beginning is stored once" (drawn: List<List<FewRanks>>) {
  lists = drawn.map(list => list.map(rank => Rank(rank)))
  tree = tree_of(lists)
  var beginnings = Set<List<Rank>>()
  for corner, list in lists {
    expect tree.list(corner) == list
    for size in 1..=list.size { beginnings.add(list[..size]) }
  }

  expect tree.node_count() == beginnings.size
  expect tree_of(lists, is_added_backward: true) == tree
}
