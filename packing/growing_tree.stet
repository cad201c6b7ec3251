// A tree of lists that can be added to. Once the search is over, gather.stet grows one for each
// branch in turn, and branch.stet lays its nodes out as records.
//
// Each node stands for a list. It holds the list's last pharmacy, and the id of the list without
// that pharmacy, its parent. So lists that begin alike share those nodes, and a list is just an id.

import ../common/numbering { Rank, TooLarge }

// The list with id n is node n - 1, which leaves 0 for the empty list.
pub type ListId = u32
pub const empty_list: ListId = 0

pub data Node { parent: ListId, last: Rank }

// A tree has fewer nodes than this, so that its lists can be counted in 32 bits.
pub const node_limit = u32.max_value()

// Whether each parent comes before its children.
pub spec fn is_tree(nodes: [Node]) -> Bool {
  nodes.size < node_limit and every at, node in nodes { node.parent <= at }
}

// Whether all of a tree's lists begin with its first node.
pub spec fn is_branch(nodes: [Node]) -> Bool {
  is_tree(nodes) and every at, node in nodes { at == 0 or node.parent != empty_list }
}

pub spec fn are_known(nodes: [Node], pharmacy_count: Int) -> Bool {
  every node in nodes { node.last < pharmacy_count }
}

// The list that has this id.
pub spec fn list_of(nodes: [Node], id: Int) -> [Rank] {
  decreases id
  claim result.size <= max(id, 0)

  node = nodes.get(id - 1) else return []
  if node.parent < id { list_of(nodes, node.parent) + [node.last] } else { [] }
}

data Entry { node: Node, id: ListId }
const vacant = Entry { node: Node { parent: empty_list, last: 0 }, id: empty_list }

pub type GrowingTree {
  pub readonly nodes: List<Node>,
  // A hash table with linear probing.
  entries: List<Entry>,
}
  claim is_tree(@nodes) and 4 <= @entries.size <= 8 << 32
  claim are_entries(@entries, @nodes) and taken(@entries) <= @nodes.size <= @entries.size / 4

spec fn taken(entries: [Entry]) -> Int { entries.count(entry => entry.id != empty_list) }

spec fn are_entries(entries: [Entry], nodes: [Node]) -> Bool {
  every entry in entries { entry == vacant or nodes.get(entry.id - 1) == entry.node }
}

pub fn GrowingTree.new() -> GrowingTree {
  claim result.nodes.is_empty()

  GrowingTree { nodes: [], entries: List.filled(4, vacant) }
}

// Returns the list that has one more pharmacy at its end, and adds it if it's new.
pub inline fn GrowingTree.append(edit self, list: ListId, pharmacy: Rank) -> ListId fails TooLarge {
  proved require list <= @nodes.size
  claim if succeeds {
    @nodes == old @nodes or @nodes == old @nodes + [Node { parent: list, last: pharmacy }]
  }

  claim if succeeds {
    0 < result <= @nodes.size and list_of(@nodes, result) == list_of(old @nodes, list) + [pharmacy]
  }

  node = Node { parent: list, last: pharmacy }
  at = probe(@entries, node)
  if @entries[at] != vacant { return @entries[at].id }

  if @nodes.size + 1 == node_limit { fail TooLarge {} }
  @nodes.push(node)
  id = ListId(@nodes.size)
  @entries[at] = Entry { node, id }
  if @nodes.size > @entries.size / 4 { @entries = doubled(@entries, proof_only(@nodes)) }
  id
}

// Empties the tree, and keeps enough room for one like it.
pub fn GrowingTree.clear(edit self) {
  claim @nodes.is_empty()

  @entries.truncate(max(4 << @nodes.size.bit_width(), 2048))
  @entries.fill(vacant)
  @nodes.clear()
}

// Fibonacci hashing takes the top bits of the product, which depend on all of the key.
fn home(node: Node, entry_count: Size) -> Size {
  key = (u64(node.parent) << 32) | node.last
  Size((key *% 0x9e37_79b9_7f4a_7c15).mul_high(u64(entry_count)))
}

// Returns where a node's entry is, or else the vacant place where it belongs.
fn probe(entries: [Entry], node: Node) -> Size {
  proved require taken(entries) < entries.size
  claim never panics
  claim terminates
  claim result < entries.size and (entries[result].id == empty_list or entries[result].node == node)

  spec free = entries.find_where(entry => entry.id == empty_list) else -1
  var at = home(node, entries.size)
  while entries[at].id != empty_list and entries[at].node != node {
    decreases if at <= free { free - at } else { free + entries.size - at }

    at = if at + 1 == entries.size { 0 } else { at + 1 }
  }

  at
}

fn doubled(entries: [Entry], nodes: ProofOnly<[Node]>) -> List<Entry> {
  proved require entries.size <= 4 << 32 and are_entries(entries, nodes)
  claim result.size == 2 * entries.size
    and are_entries(result, nodes)
    and taken(result) <= taken(entries)

  var larger = List.filled(2 * entries.size, vacant)
  for at, entry in entries {
    invariant larger.size == 2 * entries.size
      and are_entries(larger, nodes)
      and taken(larger) <= taken(entries[..at])

    if entry != vacant { larger[probe(larger, entry.node)] = entry }
  }

  larger
}
