// Reads the tree of an index that was saved in the format's first version.
//
// That tree is a column with each corner's place, and then a column of cells. Each list, or
// beginning of one, has a cell with its last pharmacy, and is read backward from there. Where the
// rest of it isn't in the cells just before, a link says where to carry on. The lists [A B C],
// [A B D] and [E] are stored as:
//
//   place   1   2   3   4           5   6           7
//   cell    A   B   C   link to 2   D   link to 0   E
//
// A cell below the count of pharmacies is a rank, and any other is a link plus that count. Place 0
// is the empty list.

import cursor { Cursor }
import ./branch
import ./column { Column }
import ./growing_tree { ListId, Node, empty_list }
import ./packed_tree { PackedTree }
import ./saved { BadIndex }

pub fn read_tree(edit input: Cursor, pharmacy_count: Size) -> PackedTree {
  corners = Column.read(edit input)
  cells = Column.read(edit input)
  if not corners.is_below(cells.size + 1) { fail BadIndex.malformed }

  // The list that ends at each place.
  var lists: List<ListId> = [empty_list], nodes = List<Node>()
  for at in 0..cells.size {
    cell = cells.at(at)
    if cell < pharmacy_count {
      nodes.push(Node { parent: lists[at], last: cell })
      lists.push(ListId.of(nodes.size) else fail BadIndex.malformed)
    } else {
      // A link has to lead backward.
      lists.push(lists.get(cell - pharmacy_count) else fail BadIndex.malformed)
    }
  }

  if u32.of(corners.size) is none { fail BadIndex.malformed }
  corner_lists = List.filled_by(corners.size, corner => lists[corners.at(corner)])
  PackedTree.pack(branch.split(nodes, corner_lists, pharmacy_count) catch _ {
    fail BadIndex.malformed
  })
}
