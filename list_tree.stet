// A list of pharmacies for each corner, packed as one tree in which lists share their beginnings.
//
// The tree is a column of cells. Each list, or beginning of one, has a cell with its last pharmacy,
// and is read backward from there. Where the rest of it isn't in the cells just before, a link says
// where to carry on. The lists [A B C], [A B D] and [E] are stored as:
//
//   place   1   2   3   4           5   6           7
//   cell    A   B   C   link to 2   D   link to 0   E
//
// Their corners have the places 3, 5 and 7. Place 0 is the empty list, where all reading ends.

import cursor { Cursor }
import ./column { Column }
import ./growing_tree { ListId, Node, Rank }
import ./saved { BadIndex }

type Place = u32

pub type ListTree {
  // A cell below this number is a pharmacy's rank. Any other is a link, plus this number.
  pub readonly pharmacy_count: Size,
  // The place of each corner's list.
  corners: Column,
  // The cell at place n is at position n - 1.
  cells: Column,
} where is_tree(pharmacy_count, corners, cells)

pub fn ListTree.pack(nodes: [Node], corner_lists: [ListId], pharmacy_count: Size) -> ListTree {
  (places, cell_count) = lay_out(nodes)
  var cells = List.filled(cell_count, u32(0))
  for at, node in nodes {
    place = places[at + 1]
    parent = places[node.parent]
    cells[place - 1] = node.last
    if parent != place - 1 { cells[place - 2] = u32(pharmacy_count + parent) }
  }

  corners = Column.of(corner_lists.map(list => places[list]))
  ListTree { pharmacy_count, corners, cells: Column.of(cells) }
}

// Returns the place of each list, by its id, and how many cells they take.
//
// The order is depth first, and the child with the largest subtree directly follows its parent. So
// each link that a lookup follows at least doubles the subtree that it's in, and there can be few.
// Ties go by rank, so the layout doesn't depend on the order in which the lists were added.
fn lay_out(nodes: [Node]) -> (List<Place>, Size) {
  // The cells that each subtree takes, if it begins with a link. One child doesn't need its link.
  var spans = List.filled(nodes.size + 1, u32(0))
  for at, node in reverse nodes {
    spans[at + 1] += if spans[at + 1] == 0 { 2 } else { 1 }
    spans[node.parent] += spans[at + 1]
  }

  var largest_first = List.filled_by(nodes.size, at => u32(at))
  largest_first.sort_by_int(at => nodes[at].last)
  largest_first.sort_by_int(at => -Int(spans[at + 1]))

  // Work out how far each node is from its parent, and then add the parent's own place.
  var places = List.filled(nodes.size + 1, Place(0)), used = List.filled(nodes.size + 1, u32(0))
  for at in largest_first {
    parent = nodes[at].parent
    places[at + 1] = used[parent] + 1
    used[parent] += spans[at + 1]
  }

  for at, node in nodes { places[at + 1] += places[node.parent] }

  (places, if nodes.is_empty() { 0 } else { spans[0] - 1 })
}

pub fn ListTree.corner_count(self) -> Size { @corners.size }

// The list that ends at a place.
spec fn ListTree.list_at(self, place: Int) -> [Rank] {
  decreases place

  if not 0 < place <= @cells.size { return [] }
  cell = @cells.at(place - 1)
  if cell < @pharmacy_count {
    @list_at(place - 1) + [cell]
  } else {
    @list_at(cell - @pharmacy_count)
  }
}

// A corner's list, as claims see it.
pub spec fn ListTree.ranks(self, corner: Size) -> [Rank] {
  if corner < @corner_count() { @list_at(@corners.at(corner)) } else { [] }
}

// Returns the first pharmacy on a corner's list that passes a test.
pub inline fn ListTree.first_where(self, corner: Size, test: pure fn(Rank) -> Bool) -> Rank? {
  require corner < @corner_count()
  claim result == @ranks(corner).first_where(test)

  var place: Size = @corners.at(corner), first: Rank? = none
  while place > 0 {
    invariant place <= @cells.size
    invariant @ranks(corner).first_where(test) == (@list_at(place).first_where(test) else first)
    decreases place

    cell = @cells.at(place - 1)
    if cell < @pharmacy_count {
      if test(cell) { first = cell }
      place -= 1
    } else {
      place = cell - @pharmacy_count
    }
  }

  first
}

pub fn ListTree.list(self, corner: Size) -> List<Rank> {
  require corner < @corner_count()

  var backward = List<Rank>(), place: Size = @corners.at(corner)
  while place > 0 {
    decreases place

    cell = @cells.at(place - 1)
    if cell < @pharmacy_count {
      backward.push(cell)
      place -= 1
    } else {
      place = cell - @pharmacy_count
    }
  }

  backward.reversed()
}

pub fn ListTree.write(self, edit output: List<u8>) {
  @corners.write(edit output)
  @cells.write(edit output)
}

pub fn ListTree.read(edit input: Cursor, pharmacy_count: Size) -> ListTree {
  corners = Column.read(edit input)
  cells = Column.read(edit input)
  if not is_tree(pharmacy_count, corners, cells) { fail BadIndex.malformed }
  ListTree { pharmacy_count, corners, cells }
}

// Whether every corner has a place, and every link leads backward, so that reading has to end.
fn is_tree(pharmacy_count: Size, corners: Column, cells: Column) -> Bool {
  corners.is_below(cells.size + 1)
    and every at in 0..cells.size { cells.at(at) <= pharmacy_count + at }
}
