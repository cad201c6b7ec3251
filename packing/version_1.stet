// Reads the tree of an index that was saved in the format's first version.
//
// That tree is a column with each corner's place, and then a column of cells. Each list, or
// beginning of one, has a cell with its last pharmacy, and is read backward from there. Where the
// rest of it isn't in the cells just before, a link says where to carry on. The lists [A B C],
// [A B D] and [E] are stored as:
//
//   place   1   2   3   4           5   6           7
//   cell    A   B   C   link to 2   D   link to 0   E
//
// A cell below the count of pharmacies is a rank, and any other is a link plus that count. Place 0
// is the empty list.

import cursor { Cursor }
import ../common/column { Column }
import ../common/numbering { Rank, TooLarge }
import ../saved { BadIndex }
import ./branch
import ./growing_tree { ListId, Node, are_known, empty_list, is_tree, node_limit }
import ./packed_tree { PackedTree }

pub fn read_tree(edit input: Cursor, pharmacy_count: Rank) -> PackedTree {
  claim never panics
  claim terminates
  claim if succeeds { result.pharmacy_count == pharmacy_count }

  places = column.read_list(edit input)
  cells = Column.read(edit input)
  if places.size > u32.max_value() or places.any(place => place > cells.size) {
    fail BadIndex.malformed
  }

  // The list that ends at each place.
  var lists: List<ListId> = [empty_list], nodes = List<Node>()
  for at in 0..cells.size {
    invariant lists.size == at + 1 and every list in lists { list <= nodes.size }

    cell = cells.at(at)
    if cell < pharmacy_count {
      nodes.push(Node { parent: lists[at], last: cell })
      if nodes.size == node_limit { fail BadIndex.malformed }
      lists.push(ListId(nodes.size))
    } else {
      // A link has to lead backward.
      lists.push(lists.get(cell - pharmacy_count) else fail BadIndex.malformed)
    }
  }

  corner_lists = places.map(place => lists[place])
  PackedTree.pack(branch.split(nodes, corner_lists, pharmacy_count)) catch TooLarge(_) {
    fail BadIndex.malformed
  }
}
