// A list of pharmacies for each corner, kept as one tree.
//
// Each node stands for a list. It holds the list's last pharmacy, and the id of the list without
// that pharmacy, its parent. So lists that begin alike share those nodes, and a corner is just an
// id.

import cursor { Cursor }
import ./column { Column }
import ./growing_tree { ListId, Node, Rank, empty_list }
import ./saved { BadIndex }

// Packs the tree, given each corner's list.
pub fn ListTree.pack(nodes: [Node], corner_lists: [ListId]) -> ListTree {
  new_ids = depth_first_ids(nodes)
  var parents = List.filled(nodes.size, empty_list), lasts = List.filled(nodes.size, Rank(0))
  for at, node in nodes {
    new_at = new_ids[at + 1] - 1
    parents[new_at] = new_ids[node.parent]
    lasts[new_at] = node.last
  }

  ListTree {
    corners: Column.of(corner_lists.map(list => new_ids[list])),
    parents: Column.of(parents),
    lasts: Column.of(lasts),
  }
}

// Returns each list's position in dictionary order. That puts a node close to its parent, so a
// lookup touches little memory, and it doesn't depend on the order in which the lists were added.
fn depth_first_ids(nodes: [Node]) -> List<ListId> {
  // A parent is always added before its children.
  var subtree_sizes = List.filled(nodes.size + 1, u32(1))
  for at, node in reverse nodes { subtree_sizes[node.parent] += subtree_sizes[at + 1] }

  // First work out how far each node is from its parent, with siblings in order of rank.
  var by_rank = List.filled_by(nodes.size, at => u32(at))
  by_rank.sort_by_int(at => nodes[at].last)
  var ids = List.filled(nodes.size + 1, empty_list), placed = List.filled(nodes.size + 1, u32(1))
  for at in by_rank {
    parent = nodes[at].parent
    ids[at + 1] = placed[parent]
    placed[parent] += subtree_sizes[at + 1]
  }

  for at, node in nodes { ids[at + 1] += ids[node.parent] }

  ids
}

pub type ListTree {
  // Each corner's list.
  corners: Column,
  // Each node's parent, and its last pharmacy.
  parents: Column,
  lasts: Column,
}

pub fn ListTree.corner_count(self) -> Size { @corners.size }

pub fn ListTree.node_count(self) -> Size { @parents.size }

// Visits the pharmacies on a corner's list, from the last to the first.
pub inline fn ListTree.visit_backward(self, corner: Size, visit: fn(Rank)) {
  require corner < @corner_count()

  var list = @corners.at(corner)
  while list != empty_list {
    visit(@lasts.at(list - 1))
    list = @parents.at(list - 1)
  }
}

pub fn ListTree.list(self, corner: Size) -> List<Rank> {
  require corner < @corner_count()

  var pharmacies = List<Rank>()
  @visit_backward(corner, pharmacy => pharmacies.push(pharmacy))
  pharmacies.reverse()
  pharmacies
}

pub fn ListTree.has_ranks_below(self, limit: Size) -> Bool { @lasts.is_below(limit) }

pub fn ListTree.write(self, edit output: List<u8>) {
  @corners.write(edit output)
  @parents.write(edit output)
  @lasts.write(edit output)
}

pub fn ListTree.read(edit input: Cursor) -> ListTree {
  corners = Column.read(edit input)
  parents = Column.read(edit input)
  lasts = Column.read(edit input)
  if not is_tree(corners, parents, lasts) { fail BadIndex.malformed }
  ListTree { corners, parents, lasts }
}

// Whether every id is a list's, and following parents always leads to the empty list.
fn is_tree(corners: Column, parents: Column, lasts: Column) -> Bool {
  lasts.size == parents.size
    and corners.is_below(parents.size + 1)
    and every node in 0..parents.size { parents.at(node) <= node }
}
