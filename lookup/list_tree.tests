import cursor
import random
import ../packing/growing_tree { GrowingTree, empty_list }
import ../packing/zone
import ./stored_once { all_records, expect_stored_once }

// With only three, generated lists often begin alike.
type FewRanks = Rank where it < 3

fn tree_of(lists: [List<Rank>], is_added_backward: Bool = false) -> ListTree {
  var tree = GrowingTree(), ids = List.filled(lists.size, empty_list)
  for step in 0..lists.size {
    corner = if is_added_backward { lists.size - 1 - step } else { step }
    for pharmacy in lists[corner] { ids[corner] = tree.append(ids[corner], pharmacy) }
  }

  pharmacy_count = (lists.flatten().max() else 0) + 1
  ListTree.pack(branch.split(tree.nodes, ids, pharmacy_count))
}

// Checks that each list is read back, that each beginning is stored once, and that the tree is the
// same when it's loaded, or built in another order.
fn expect_packed(lists: [List<Rank>]) -> ListTree {
  tree = tree_of(lists)
  expect tree.packed.is_sound()
  for corner, list in lists { expect tree.list(corner) == list }
  expect_stored_once(tree)
  expect tree_of(lists, is_added_backward: true) == tree

  var bytes = List<u8>()
  tree.packed.write(edit bytes)
  var input = cursor.new(bytes)
  expect PackedTree.read(edit input, tree.packed.pharmacy_count) == tree.packed
  tree
}

test "lists share records, and the way that most corners go needs no link" {
  tree = expect_packed([[7, 2], [5], [], [7, 3, 2], [7, 2], [7], [6]])
  expect tree.packed.tables == [[5, 6, 7, 2, 3]]
  expect tree.packed.zone_records(0) == concat([
    [0, 0, 0, 0],
    [4, 0, 0, 1, 0],      // [5]
    [9, 0, 0, 1, 1],      // [6]
    [14, 0, 0, 2, 2, 3],  // [7, 2]
    [14, 0, 1, 0],        // [7]
    [14, 0, 1, 2, 4, 3],  // [7, 3, 2]
  ])
  expect List.filled_by(7, corner => tree.packed.place_of(corner)) == [14, 4, 0, 24, 14, 20, 9]
}

test "every list is read back, and each beginning is stored once" (drawn: List<List<FewRanks>>) {
  lists = drawn.map(list => list.map(rank => Rank(rank)))
  tree = expect_packed(lists)

  // Each different list takes one record, and so does the empty list. A way that's too long for a
  // record takes another after each full one.
  records = all_records(tree)
  extra = records.size - Set.of(lists + [List<Rank>()]).size
  expect 0 <= extra <= records.count(record => record.codes.size == zone.max_added)
}

test "lists may be longer than a record, and have more pharmacies than a zone" {
  long = List.filled_by(700, rank => Rank(rank))
  fork = each(1, 254, 255, 256, 510, 699)
  tree = expect_packed([long, long, long[..fork] + [Rank(800)], long[..fork]])
  expect tree.packed.tables.size > 2
}

test "a list may keep more of its parent's than a byte can count, in one zone" {
  long = List.filled(600, Rank(0))
  expect expect_packed([[1], long, long, long[..300] + [Rank(1)]]).packed.tables.size == 1
}

test "a branch may have more bytes than a zone, and so may its neighbors together" {
  set_time_limit(120s)
  first_count = each(1, 5)
  var rng = random.new(1)
  lists = List.filled_by(3000, _ => {
    List.filled_by(30, at => Rank(rng.below(if at == 0 { first_count } else { 5 })))
  })

  expect expect_packed(lists).packed.tables.size > 1
}

test "a place takes another byte when there are more than 256 zones" {
  set_time_limit(120s)
  lists = List.filled_by(257, first => List.filled_by(129, at => Rank(first * 129 + at)))
  expect expect_packed(lists[..256]).packed.place_size == 3
  expect expect_packed(lists).packed.place_size == 4
}
