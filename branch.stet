// Lays out a branch of the tree, which is all of the lists that begin with one pharmacy.
//
// A record follows the way that most corners go, from where it leaves its parent to the end of a
// list. So each link that a lookup follows at least doubles the corners that share its way, and
// most lookups follow two or three. The records that lead to large subtrees come first, and then
// each small subtree, so those links stay within a few cache lines.

import ./growing_tree { ListId, Node, Rank, empty_list }
import ./roads { Corner }
import ./zone { Codes, Link, Place, Zone, max_added, max_bytes }

pub data Branch {
  // Nearly every branch fits in one zone, and most share it with others in the end.
  zones: List<Zone> = [],
  // For each of its corners, its list's offset, and its zone if there's a choice.
  offsets: List<u16> = [],
  zone_numbers: List<u32> = [],
}

// Returns the place of the list of one of its corners, in its own zones.
pub inline fn Branch.place(self, at: Size) -> Place {
  if @zones.size == 1 { @offsets[at] } else { Int(@zone_numbers[at]) * max_bytes + @offsets[at] }
}

pub data Branches {
  // One for every pharmacy, by rank.
  all: List<Branch>,
  // The first branch's corners, then the second's, and so on. Those with an empty list come last.
  corners: List<Corner>,
}

// Returns the corners in order of their first pharmacies, and where each pharmacy's begin. A corner
// that has none is given `pharmacy_count` for its first.
pub fn group_corners(firsts: [Rank], pharmacy_count: Size) -> (List<Corner>, List<Size>) {
  // Each entry begins as the end of its pharmacy's part, and moves to the start as that is filled.
  var starts = List.filled(pharmacy_count + 1, Size(0))
  for first in firsts { starts[first] += 1 }
  for rank in 0..pharmacy_count { starts[rank + 1] += starts[rank] }

  var corners = List.filled(firsts.size, Corner(0))
  for corner, first in reverse firsts {
    starts[first] -= 1
    corners[starts[first]] = Corner(corner)
  }

  (corners, starts)
}

// What's known of a list. Its children are the lists that have one more pharmacy.
data Fork {
  // How many corners have a list that begins with this one.
  weight: u32 = 0,
  // How many lists, and beginnings of them, begin with it.
  size: u32 = 1,
  heaviest_child: ListId = empty_list,
  // The other children are chained from here, by `sibling`.
  other_child: ListId = empty_list,
  sibling: ListId = empty_list,
  is_used: Bool = false,
  place: Place = 0,
}

// A list whose last pharmacy will be the first in a new record.
data Waiting { list: ListId, link: Link? }

// A subtree of this size takes about the four cache lines that a lookup fetches together.
const small_size = 160

// Scratch space, which is used again for each branch.
pub type Layout {
  codes: Codes,
  forks: List<Fork> = [],
  waiting: List<Waiting> = [],
  small: List<Waiting> = [],
  ranks: List<Rank> = [],
  record: List<u8> = [],
  zone: Zone = Zone {},
  full_zones: List<Zone> = [],
}

pub fn Layout.new(pharmacy_count: Size) -> Layout { Layout { codes: Codes(pharmacy_count) } }

// The first node is the branch's first pharmacy. The result doesn't depend on the others' order.
pub fn Layout.branch(edit self, nodes: [Node], corner_lists: [ListId]) -> Branch {
  if corner_lists.is_empty() { return Branch {} }

  @weigh(nodes, corner_lists)
  @waiting.push(Waiting { list: 1, link: none })
  while @waiting.pop() is some(next) {
    if @forks[next.list].size > small_size { @add_way(nodes, next) } else { @small.push(next) }
  }

  swap(edit @waiting, edit @small)
  @waiting.reverse()
  while @waiting.pop() is some(next) { @add_way(nodes, next) }
  @end_zone()
  var branch = Branch { zones: @full_zones.take() }
  branch.offsets = corner_lists.map(list => u16(@forks[list].place % max_bytes))
  if branch.zones.size > 1 {
    branch.zone_numbers = corner_lists.map(list => u32(@forks[list].place / max_bytes))
  }

  branch
}

fn Layout.weigh(edit self, nodes: [Node], corner_lists: [ListId]) {
  @forks.clear()
  @forks.grow_to(nodes.size + 1, Fork {})
  edit forks = @forks[..]
  for list in corner_lists {
    forks[list].weight += 1
    forks[list].is_used = true
  }

  for at, Node { parent, last } in reverse nodes {
    var child = ListId(at + 1)
    weight = forks[child].weight
    forks[parent].weight += weight
    forks[parent].size += forks[child].size
    rival = forks[parent].heaviest_child
    if rival == empty_list {
      forks[parent].heaviest_child = child
      continue
    }

    if (weight, nodes[rival - 1].last) > (forks[rival].weight, last) {
      forks[parent].heaviest_child = child
      child = rival
    }

    forks[child].sibling = forks[parent].other_child
    forks[parent].other_child = child
  }
}

// Adds the record that follows the heaviest way from a list, and queues the ways that leave it.
fn Layout.add_way(edit self, nodes: [Node], from: Waiting) {
  var list = from.list
  @ranks.clear()
  while list != empty_list and @ranks.size < max_added {
    @ranks.push(nodes[list - 1].last)
    list = @forks[list].heaviest_child
  }

  if not @codes.has_room(@ranks) or not @zone.has_room(@ranks.size) { @end_zone() }
  @record.clear()
  for rank in @ranks { @record.push(@codes.code(rank)) }
  place = @zone.add(@full_zones.size, from.link, @record)

  already_waiting = @waiting.size
  var link = Link { parent: place, kept: from.link?.kept else 0 }
  list = from.list
  for left in reverse 0..@ranks.size {
    link.kept += 1
    fork = @forks[list]
    if fork.is_used {
      @forks[list].place = if left == 0 { place } else { @add_stop(link) }
    }

    var child = fork.other_child
    while child != empty_list {
      @waiting.push(Waiting { list: child, link })
      child = @forks[child].sibling
    }

    list = fork.heaviest_child
  }

  if list != empty_list { @waiting.push(Waiting { list, link }) }

  // The lightest is taken first, which leaves most records close to their parents.
  if @waiting.size - already_waiting > 1 {
    @waiting[already_waiting..].sort_by(each => {
      (-Int(@forks[each.list].weight), each.link?.kept else 0, nodes[each.list - 1].last)
    })
  }
}

// Adds a record for a list that ends partway through another's.
fn Layout.add_stop(edit self, link: Link) -> Place {
  if not @zone.has_room(0) { @end_zone() }
  @zone.add(@full_zones.size, link, [])
}

fn Layout.end_zone(edit self) {
  @full_zones.push(Zone { ranks: @codes.finish(), records: @zone.records })
  @zone.records.clear()
}

// Splits a whole tree into its branches, and lays out each.
pub fn split(nodes: [Node], corner_lists: [ListId], pharmacy_count: Size) -> Branches {
  // Each list's first pharmacy, and its id among the lists that begin with that one.
  var homes = List.filled(nodes.size + 1, (Rank(pharmacy_count), empty_list))
  var branch_nodes = List.filled(pharmacy_count, List<Node>())
  for at, Node { parent, last } in nodes {
    first = if parent == empty_list { last } else { homes[parent].0 }
    edit own = branch_nodes[first]
    if parent != empty_list or own.is_empty() { own.push(Node { parent: homes[parent].1, last }) }
    homes[at + 1] = (first, if parent == empty_list { 1 } else { ListId(own.size) })
  }

  (corners, starts) = group_corners(corner_lists.map(list => homes[list].0), pharmacy_count)
  var layout = Layout(pharmacy_count)
  all = List.filled_by(pharmacy_count, first => {
    own_corners = corners[starts[first]..starts[first + 1]]
    layout.branch(branch_nodes[first], own_corners.map(corner => homes[corner_lists[corner]].1))
  })

  Branches { all, corners }
}
