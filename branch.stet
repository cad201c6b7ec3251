// Lays out a branch of the tree, which is all of the lists that begin with one pharmacy.
//
// A record follows the way that most corners go, from where it leaves its parent to the end of a
// list. So each link that a lookup follows at least doubles the corners that share its way, and
// most lookups follow two or three. The records that lead to large subtrees come first, and then
// each small subtree, so those links stay within a few cache lines.

import ./growing_tree { ListId, Node, Rank, empty_list }
import ./roads { Corner }
import ./zone { Codes, Link, Place, Zone, max_added }

pub data CornerList { corner: Corner, list: ListId }

pub data Branch {
  // Nearly every branch fits in one zone, and most share it with others in the end.
  zones: List<Zone> = [],
  // Its corners, and the places of their lists in those zones.
  corners: List<Corner> = [],
  places: List<Place> = [],
}

// What's known of a list. Its children are the lists that have one more pharmacy.
data Fork {
  // How many corners have a list that begins with this one.
  weight: u32 = 0,
  // How many lists, and beginnings of them, begin with it.
  size: u32 = 1,
  heaviest_child: ListId = empty_list,
  // The other children are chained from here, by `sibling`.
  other_child: ListId = empty_list,
  sibling: ListId = empty_list,
  is_used: Bool = false,
  place: Place = 0,
}

// A list whose last pharmacy will be the first in a new record.
data Waiting { list: ListId, link: Link? }

// A subtree of this size takes about the four cache lines that a lookup fetches together.
const small_size = 160

// Scratch space, which is used again for each branch.
pub type Layout {
  codes: Codes,
  forks: List<Fork> = [],
  waiting: List<Waiting> = [],
  small: List<Waiting> = [],
  ranks: List<Rank> = [],
  record: List<u8> = [],
  zone: Zone = Zone {},
  full_zones: List<Zone> = [],
}

pub fn Layout.new(pharmacy_count: Size) -> Layout { Layout { codes: Codes(pharmacy_count) } }

// The first node is the branch's first pharmacy. The result doesn't depend on the others' order.
pub fn Layout.branch(edit self, nodes: [Node], corners: [CornerList]) -> Branch {
  if corners.is_empty() { return Branch {} }

  @weigh(nodes, corners)
  @waiting.push(Waiting { list: 1, link: none })
  while @waiting.pop() is some(next) {
    if @forks[next.list].size > small_size { @add_way(nodes, next) } else { @small.push(next) }
  }

  swap(edit @waiting, edit @small)
  @waiting.reverse()
  while @waiting.pop() is some(next) { @add_way(nodes, next) }
  @end_zone()
  Branch {
    zones: @full_zones.take(),
    corners: corners.map(each => each.corner),
    places: corners.map(each => @forks[each.list].place),
  }
}

fn Layout.weigh(edit self, nodes: [Node], corners: [CornerList]) {
  @forks.clear()
  @forks.grow_to(nodes.size + 1, Fork {})
  edit forks = @forks[..]
  for CornerList { list, .. } in corners {
    forks[list].weight += 1
    forks[list].is_used = true
  }

  for at, Node { parent, last } in reverse nodes {
    var child = ListId(at + 1)
    weight = forks[child].weight
    forks[parent].weight += weight
    forks[parent].size += forks[child].size
    rival = forks[parent].heaviest_child
    if rival == empty_list {
      forks[parent].heaviest_child = child
      continue
    }

    if (weight, nodes[rival - 1].last) > (forks[rival].weight, last) {
      forks[parent].heaviest_child = child
      child = rival
    }

    forks[child].sibling = forks[parent].other_child
    forks[parent].other_child = child
  }
}

// Adds the record that follows the heaviest way from a list, and queues the ways that leave it.
fn Layout.add_way(edit self, nodes: [Node], from: Waiting) {
  var list = from.list
  @ranks.clear()
  while list != empty_list and @ranks.size < max_added {
    @ranks.push(nodes[list - 1].last)
    list = @forks[list].heaviest_child
  }

  if not @codes.has_room(@ranks) or not @zone.has_room(@ranks.size) { @end_zone() }
  @record.clear()
  for rank in @ranks { @record.push(@codes.code(rank)) }
  place = @zone.add(@full_zones.size, from.link, @record)

  already_waiting = @waiting.size
  var link = Link { parent: place, kept: from.link?.kept else 0 }
  list = from.list
  for left in reverse 0..@ranks.size {
    link.kept += 1
    fork = @forks[list]
    if fork.is_used {
      @forks[list].place = if left == 0 { place } else { @add_stop(link) }
    }

    var child = fork.other_child
    while child != empty_list {
      @waiting.push(Waiting { list: child, link })
      child = @forks[child].sibling
    }

    list = fork.heaviest_child
  }

  if list != empty_list { @waiting.push(Waiting { list, link }) }

  // The lightest is taken first, which leaves most records close to their parents.
  if @waiting.size - already_waiting > 1 {
    @waiting[already_waiting..].sort_by(each => {
      (-Int(@forks[each.list].weight), each.link?.kept else 0, nodes[each.list - 1].last)
    })
  }
}

// Adds a record for a list that ends partway through another's.
fn Layout.add_stop(edit self, link: Link) -> Place {
  if not @zone.has_room(0) { @end_zone() }
  @zone.add(@full_zones.size, link, [])
}

fn Layout.end_zone(edit self) {
  @full_zones.push(Zone { ranks: @codes.finish(), records: @zone.records })
  @zone.records.clear()
}

// Splits a whole tree into its branches, and lays out each. They're in order of rank.
pub fn split(nodes: [Node], corner_lists: [ListId], pharmacy_count: Size) -> List<Branch> {
  // Each list's first pharmacy, and its id among the lists that begin with that one.
  var homes = List.filled(nodes.size + 1, (Rank(0), empty_list))
  var branch_nodes = List.filled(pharmacy_count, List<Node>())
  for at, Node { parent, last } in nodes {
    first = if parent == empty_list { last } else { homes[parent].0 }
    edit own = branch_nodes[first]
    if parent != empty_list or own.is_empty() { own.push(Node { parent: homes[parent].1, last }) }
    homes[at + 1] = (first, if parent == empty_list { 1 } else { ListId(own.size) })
  }

  var corners = List.filled(pharmacy_count, List<CornerList>())
  for corner, id in corner_lists {
    (first, list) = homes[id]
    if id != empty_list {
      corners[first].push(CornerList { corner: Corner(corner), list })
    }
  }

  var layout = Layout(pharmacy_count)
  List.filled_by(pharmacy_count, first => layout.branch(branch_nodes[first], corners[first]))
}
