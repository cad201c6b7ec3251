// The tree of lists while the search is still adding to them.
//
// Each node stands for a list. It holds the list's last pharmacy, and the id of the list without
// that pharmacy, its parent. So lists that begin alike share those nodes, and a list is just an id.

// The list with id n is node n - 1, which leaves 0 for the empty list.
pub type ListId = u32
pub const empty_list: ListId = 0

// A pharmacy's position when all of them are in order of their numbers.
pub type Rank = u32

pub data Node { parent: ListId, last: Rank }

// A tree has fewer nodes than this, so that its lists can be counted in 32 bits.
pub const node_limit = u32.max_value()

// Whether each parent comes before its children.
pub spec fn is_tree(nodes: [Node]) -> Bool {
  nodes.size < node_limit and every at, node in nodes { node.parent <= at }
}

// Whether all of a tree's lists begin with its first node.
pub spec fn is_branch(nodes: [Node]) -> Bool {
  is_tree(nodes) and every at, node in nodes { at == 0 or node.parent != empty_list }
}

pub spec fn are_known(nodes: [Node], pharmacy_count: Int) -> Bool {
  every node in nodes { node.last < pharmacy_count }
}

// The list that has this id.
pub spec fn list_of(nodes: [Node], id: Int) -> [Rank] {
  decreases id
  claim result.size <= max(id, 0)

  node = nodes.get(id - 1) else return []
  if node.parent < id { list_of(nodes, node.parent) + [node.last] } else { [] }
}

data Entry { node: Node, id: ListId }
const vacant = Entry { node: Node { parent: empty_list, last: 0 }, id: empty_list }

pub type GrowingTree {
  // A parent always comes before its children.
  pub readonly nodes: List<Node>,
  // A hash table with linear probing, whose size is a power of two.
  entries: List<Entry>,
}

pub fn GrowingTree.new() -> GrowingTree {
  GrowingTree { nodes: [], entries: List.filled(4, vacant) }
}

// Returns the list that has one more pharmacy at its end, and adds it if it's new.
pub inline fn GrowingTree.append(edit self, list: ListId, pharmacy: Rank) -> ListId {
  node = Node { parent: list, last: pharmacy }
  at = @probe(node)
  if @entries[at] != vacant { return @entries[at].id }

  @nodes.push(node)
  id = ListId(@nodes.size)
  @entries[at] = Entry { node, id }
  if @nodes.size > @entries.size / 4 { @grow() }
  id
}

// Empties the tree, and keeps enough room for one like it.
pub fn GrowingTree.clear(edit self) {
  @entries.truncate(max(4 << @nodes.size.bit_width(), 2048))
  @entries.fill(vacant)
  @nodes.clear()
}

// Fibonacci hashing takes the top bits of the product, which depend on all of the key.
fn GrowingTree.home(self, node: Node) -> Size {
  key = (u64(node.parent) << 32) | node.last
  Size((key *% 0x9e37_79b9_7f4a_7c15).mul_high(u64(@entries.size)))
}

// Returns where a node's entry is, or else the vacant place where it belongs.
fn GrowingTree.probe(self, node: Node) -> Size {
  var at = @home(node)
  while @entries[at].id != empty_list and @entries[at].node != node {
    at = (at + 1) & (@entries.size - 1)
  }

  at
}

fn GrowingTree.grow(edit self) {
  for entry in replace(edit @entries, List.filled(2 * @entries.size, vacant)) {
    if entry != vacant { @entries[@probe(entry.node)] = entry }
  }
}
