// Lays out a branch of the tree, which is all of the lists that begin with one pharmacy.
//
// A record follows the way that most corners go, from where it leaves its parent to the end of a
// list. So each link that a lookup follows at least doubles the corners that share its way, and
// most lookups follow two or three. The records that lead to large subtrees come first, and then
// each small subtree, so those links stay within a few cache lines.

part proofs/branch

import ../common/buckets
import ../common/numbering { Rank, TooLarge }
import ../roads { Corner }
import ./forks { Fork, are_forks, has_children, is_child }
import ./growing_tree { ListId, Node, are_known, empty_list, is_branch, is_tree, list_of }
import ./zone { Atlas, Link, Place, Zone, has_list, max_added, max_bytes }
import ./zone_writer { ZoneWriter, are_zones, leads_to }

pub data Branch {
  // Nearly every branch fits in one zone, and most share it with others in the end.
  zones: List<Zone> = [],
  // For each of its corners, its list's offset, and its zone if there's a choice.
  offsets: List<u16> = [],
  zone_numbers: List<u32> = [],
  atlas: ProofOnly<Atlas> = proof_only([]),
}

// Returns the place of the list of one of its corners, in its own zones.
pub inline fn Branch.place(self, at: Size) -> Place {
  require at < @offsets.size, @zones.size == 1 or at < @zone_numbers.size

  if @zones.size == 1 { @offsets[at] } else { Int(@zone_numbers[at]) * max_bytes + @offsets[at] }
}

pub spec fn Branch.is_valid(self, pharmacy_count: Size) -> Bool {
  are_zones(@zones, @atlas, pharmacy_count) and zone.is_linked(@atlas)
}

// Whether one of its corners has this list.
pub spec fn Branch.has(self, at: Int, list: [Rank]) -> Bool {
  0 <= at < @offsets.size
    and (@zones.size == 1 or at < @zone_numbers.size)
    and has_list(@atlas, @place(at), list)
}

// The first branch's corners, then the second's, and so on. Those with an empty list come last.
pub data Groups {
  corners: List<Corner>,
  // Where each branch's corners begin, and then where the last one's end.
  starts: List<Size>,
}

// Whether each corner is in the group of its first pharmacy, and in no other.
pub spec fn Groups.follow(self, firsts: [Rank], pharmacy_count: Size) -> Bool {
  @corners.size == firsts.size <= u32.max_value()
    and @starts.size == pharmacy_count + 1
    and (every rank in 0..pharmacy_count {
      @starts[rank] <= @starts[rank + 1] <= @corners.size
        and every at in @starts[rank]..@starts[rank + 1] { firsts.get(@corners[at]) == rank }
    })
    and every corner, first in firsts {
      at = buckets.position(firsts, corner)
      first >= pharmacy_count
        or (@starts[first] <= at < @starts[first + 1] and @corners[at] == corner)
    }
}

// A corner that has no first pharmacy is given `pharmacy_count` for it.
pub fn Groups.of(firsts: [Rank], pharmacy_count: Rank) -> Groups {
  proved require firsts.size <= u32.max_value()
    and every first in firsts { first <= pharmacy_count }
  claim never panics
  claim terminates
  claim result.follow(firsts, pharmacy_count)

  // Each entry begins as the end of its pharmacy's part, and moves to the start as that is filled.
  var starts = List.filled(Int(pharmacy_count) + 1, Size(0))
  for corner, first in firsts {
    invariant starts.size == pharmacy_count + 1
      and every rank, count in starts { count == buckets.count_before(firsts, corner, rank) }

    starts[first] += 1
  }

  prove every rank, count in starts {
    buckets.start_of(firsts, rank + 1) == buckets.start_of(firsts, rank) + count
  }

  for rank in 0..Int(pharmacy_count) {
    invariant starts.size == pharmacy_count + 1 and every each, count in starts {
      count
        == buckets.start_of(firsts, each + 1)
          - if each <= rank { 0 } else { buckets.start_of(firsts, each) }
    }

    starts[rank + 1] += starts[rank]
  }

  proof buckets.arranges(firsts)
  var corners = List.filled(firsts.size, Corner(0))
  for corner, first in reverse firsts {
    invariant every rank, start in starts {
      start == buckets.start_of(firsts, rank) + buckets.count_before(firsts, corner, rank)
    }

    invariant every done in corner..firsts.size { corners[buckets.position(firsts, done)] == done }

    prove starts[first] == buckets.position(firsts, corner) + 1
    starts[first] -= 1
    corners[starts[first]] = Corner(corner)
  }

  prove every rank in 0..Int(pharmacy_count) {
    every at in starts[rank]..starts[rank + 1] { firsts.get(corners[at]) == rank }
  } by {
    buckets.has_key(firsts, at, rank)
  }

  Groups { corners, starts }
}

pub data Branches {
  // One for every pharmacy, by rank.
  all: List<Branch>,
  groups: Groups,
  // Each corner's list, and the first pharmacy on it.
  lists: ProofOnly<List<List<Rank>>>,
  firsts: ProofOnly<List<Rank>>,
}

// The first pharmacy on each of some lists, as `Groups.of` takes them.
pub spec fn are_firsts(firsts: [Rank], lists: [List<Rank>], pharmacy_count: Size) -> Bool {
  firsts.size == lists.size and every corner, list in lists {
    if list.is_empty() {
      firsts[corner] == pharmacy_count
    } else {
      firsts[corner] == list[0] < pharmacy_count
    }
  }
}

// Whether a branch has the lists of the corners in its pharmacy's group.
pub spec fn Branch.has_group(self, groups: Groups, rank: Int, lists: [List<Rank>]) -> Bool {
  0 <= rank < groups.starts.size - 1
    and @is_valid(groups.starts.size - 1)
    and groups.starts[rank] + @offsets.size == groups.starts[rank + 1] <= groups.corners.size
    and every at in 0..@offsets.size {
      lists.get(groups.corners[groups.starts[rank] + at]) is some(list) and @has(at, list)
    }
}

// Whether these branches give each corner its list.
pub spec fn Branches.are_valid(self) -> Bool {
  @all.size <= Rank.max_value()
    and are_firsts(@firsts, @lists, @all.size)
    and @groups.follow(@firsts, @all.size)
    and every rank, branch in @all { branch.has_group(@groups, rank, @lists) }
}

// A list whose last pharmacy will be the first in a new record.
data Waiting { list: ListId, link: Link? }

// A subtree of this size takes about the four cache lines that a lookup fetches together.
const small_size = 160

// Scratch space, which is used again for each branch.
pub type Layout {
  writer: ZoneWriter,
  // By id, each list's fork, and its place if a corner has it.
  forks: List<Fork> = [],
  places: List<Place> = [],
  waiting: List<Waiting> = [],
  small: List<Waiting> = [],
  ranks: List<Rank> = [],
  // By id, whether each list's last pharmacy has been written.
  is_done: ProofOnly<List<Bool>> = proof_only([]),
}

pub fn Layout.new(pharmacy_count: Size) -> Layout {
  claim result.pharmacy_count() == pharmacy_count

  Layout { writer: ZoneWriter(pharmacy_count) }
}

pub spec fn Layout.pharmacy_count(self) -> Size { @writer.pharmacy_count() }

// The first node is the branch's first pharmacy. The result doesn't depend on the others' order.
pub fn Layout.branch(edit self, nodes: [Node], corner_lists: [ListId]) -> Branch fails TooLarge {
  proved require is_branch(nodes) and are_known(nodes, @pharmacy_count())
  proved require corner_lists.size <= u32.max_value()
  proved require every list in corner_lists { 0 < list <= nodes.size }
  claim never panics
  claim terminates
  claim if succeeds {
    @pharmacy_count() == old @pharmacy_count() and result.is_valid(@pharmacy_count())
  }

  claim if succeeds {
    result.offsets.size == corner_lists.size
      and every at, list in corner_lists { result.has(at, list_of(nodes, list)) }
  }

  if corner_lists.is_empty() { return Branch {} }

  forks.weigh(edit @forks, nodes, corner_lists)
  @add_ways(nodes)
  spec atlas = @writer.atlas
  var branch = Branch { zones: @writer.finish(), atlas: proof_only(atlas) }
  branch.offsets = corner_lists.map(list => u16(@places[list] % max_bytes))
  if branch.zones.size > 1 {
    branch.zone_numbers = corner_lists.map(list => u32(@places[list] / max_bytes))
  }

  branch
}

// Adds the ways that lead to large subtrees, and then each small subtree.
fn Layout.add_ways(edit self, nodes: [Node]) fails TooLarge {
  proved require nodes.size > 0 and @knows(nodes)
  claim never panics
  claim terminates
  claim if succeeds {
    @forks == old @forks and @pharmacy_count() == old @pharmacy_count()
  }

  claim if succeeds {
    @places.size >= @forks.size and every list in 1..@forks.size { @has_place(nodes, list) }
  }

  @places.grow_to(@forks.size, 0)
  @waiting.clear()
  @small.clear()
  @waiting.push(Waiting { list: 1, link: none })
  @is_done = proof_only(range_list(0, @forks.size).map(list => list == empty_list))
  while @waiting.pop() is some(next) {
    invariant @forks == old @forks and @pharmacy_count() == old @pharmacy_count()
    invariant @is_under_way(nodes) and @has_queued(nodes, empty_list)
    decreases (@is_done.count(is_done => not is_done), @waiting.size)

    if @forks[next.list].size > small_size { @add_way(nodes, next) } else { @small.push(next) }
  }

  swap(edit @waiting, edit @small)
  @waiting.reverse()
  while @waiting.pop() is some(next) {
    invariant @forks == old @forks
      and @pharmacy_count() == old @pharmacy_count()
      and @small.is_empty()
    invariant @is_under_way(nodes) and @has_queued(nodes, empty_list)
    decreases @is_done.count(is_done => not is_done)

    @add_way(nodes, next)
  }

  prove every list in 1..@forks.size { not is_due(nodes, @is_done, list) }
  prove every list in 0..@forks.size { @is_done[list] }
}

// Adds the record that follows the heaviest way from a list, and queues the ways that leave it.
fn Layout.add_way(edit self, nodes: [Node], from: Waiting) fails TooLarge {
  proved require @is_under_way(nodes)
    and @has_queued(nodes, from.list)
    and can_begin(from, nodes, @writer.atlas)
  claim never panics
  claim terminates
  claim @forks == old @forks and @small == old @small and @pharmacy_count() == old @pharmacy_count()
  claim if succeeds { @is_under_way(nodes) and @has_queued(nodes, empty_list) }
  claim if succeeds {
    @is_done.count(is_done => not is_done) < (old @is_done).count(is_done => not is_done)
  }

  way = follow_way(edit @ranks, @forks, nodes, from.list)
  spec beginning = list_of(nodes, nodes[from.list - 1].parent)
  place = @writer.add(from.link, @ranks, proof_only(beginning))
  proof @stays_under_way(old self, nodes)

  already_waiting = @waiting.size
  var link = Link { parent: place, kept: from.link?.kept else 0 }, list = from.list
  spec ranks = @ranks
  for step in 0..@ranks.size {
    invariant link.parent == place and link.kept == beginning.size + step and list == way[step]
    invariant @is_under_way(nodes) and @has_queued(nodes, list)
    invariant zone.listing_at(@writer.atlas, place) is some(listing)
      and listing.list == beginning + ranks
      and listing.shape.kept == beginning.size

    prove list_of(nodes, list) == beginning + ranks[..step + 1]
    link.kept += 1
    @pass(nodes, list, link, is_last: step + 1 == @ranks.size)
    list = @forks[list].heaviest_child
  }

  if list != empty_list {
    prove can_begin(Waiting { list, link }, nodes, @writer.atlas)
    @waiting.push(Waiting { list, link })
  }

  prove @is_under_way(nodes) and @has_queued(nodes, empty_list)
  sort_lightest_last(edit @waiting, already_waiting, @forks, nodes)
}

// Collects the pharmacies on the heaviest way from a list, as far as one record can hold them.
inline fn follow_way(
  edit ranks: List<Rank>,
  forks: [Fork],
  nodes: [Node],
  first: ListId,
) -> ProofOnly<List<ListId>> {
  proved require is_branch(nodes) and are_forks(forks, nodes) and 0 < first <= nodes.size
  claim 0 < ranks.size <= max_added and is_way(result, ranks, forks, nodes) and result[0] == first

  var list = first
  spec var way: List<ListId> = [first]
  ranks.clear()
  while list != empty_list and ranks.size < max_added {
    invariant ranks.size <= max_added
      and is_way(way, ranks, forks, nodes)
      and way[0] == first
      and way[ranks.size] == list

    ranks.push(nodes[list - 1].last)
    list = forks[list].heaviest_child
    spec way = way + [list]
  }

  proof_only(way)
}

// Goes past a list on a way, which `link` leads to. It gets a place, and its other children wait.
inline fn Layout.pass(edit self, nodes: [Node], list: ListId, link: Link, is_last: Bool)
    fails TooLarge {
  proved require list != empty_list and @is_under_way(nodes) and @has_queued(nodes, list)
  proved require leads_to(@writer.atlas, link, list_of(nodes, list))
  proved require if is_last { has_list(@writer.atlas, link.parent, list_of(nodes, list)) }
  claim @forks == old @forks and @small == old @small and @ranks == old @ranks
  claim @pharmacy_count() == old @pharmacy_count() and @waiting.size >= old @waiting.size
  claim if succeeds { zone.has_all(@writer.atlas, old @writer.atlas, 0) }
  claim if succeeds {
    @is_under_way(nodes) and @has_queued(nodes, @forks[list].heaviest_child)
  }

  claim if succeeds {
    @is_done.count(is_done => not is_done) == (old @is_done).count(is_done => not is_done) - 1
  }

  prove is_due(nodes, @is_done, list) and has_children(@forks, nodes, list, 0)
  if @forks[list].is_used {
    // A list that ends partway through another's record needs one of its own.
    place = if is_last {
      link.parent
    } else {
      @writer.add(link, [], proof_only(list_of(nodes, list)))
    }

    proof @stays_under_way(old self, nodes)
    @places[list] = place
  }

  queue_others(edit @waiting, @forks, list, link, proof_only(nodes))
  @is_done = proof_only(@is_done.with_item_at(list, true))
}

inline fn queue_others(
  edit waiting: List<Waiting>,
  forks: [Fork],
  list: ListId,
  link: Link,
  nodes: ProofOnly<[Node]>,
) {
  proved require is_branch(nodes) and has_children(forks, nodes, list, 0)
  claim (old waiting).is_prefix_of(waiting)
  claim every at in old waiting.size..waiting.size {
    waiting[at].link == link and is_child(nodes, waiting[at].list, list)
  }

  claim every child in 1..nodes.size + 1 {
    times_in(waiting, child)
      == times_in(old waiting, child)
        + Int(is_child(nodes, child, list) and child != forks[list].heaviest_child)
  }

  var child = forks[list].other_child
  spec others = forks[list].others
  spec var done = 0
  while child != empty_list {
    invariant 0 <= done <= others.size and child == (others.get(done) else empty_list)

    invariant every each in 1..nodes.size + 1 {
      times_in(waiting, each) == times_in(old waiting, each) + Int(others[..done].has(ListId(each)))
    }

    decreases others.size - done

    prove not others[..done].has(child)
    waiting.push(Waiting { list: child, link })
    child = forks[child].sibling
    spec done += 1
  }
}

// The lightest is taken first, which leaves most records close to their parents.
inline fn sort_lightest_last(edit waiting: [Waiting], start: Size, forks: [Fork], nodes: [Node]) {
  proved require start <= waiting.size and forks.size == nodes.size + 1
  proved require every each in waiting { 0 < each.list <= nodes.size }
  claim is_permutation(waiting, old waiting)

  if waiting.size - start > 1 {
    waiting[start..].sort_by(each => {
      (-Int(forks[each.list].weight), each.link?.kept else 0, nodes[each.list - 1].last)
    })
  }
}

// Splits a whole tree into its branches, and lays out each.
pub fn split(nodes: [Node], corner_lists: [ListId], pharmacy_count: Rank) -> Branches
    fails TooLarge {
  proved require is_tree(nodes) and are_known(nodes, pharmacy_count)
  proved require corner_lists.size <= u32.max_value()
    and every list in corner_lists { list <= nodes.size }
  claim never panics
  claim terminates
  claim if succeeds { result.are_valid() and result.all.size == pharmacy_count }
  claim if succeeds {
    result.lists == corner_lists.map(list => list_of(nodes, list))
  }

  (homes, branch_nodes) = find_homes(nodes, pharmacy_count)
  spec lists = corner_lists.map(list => list_of(nodes, list))
  firsts = corner_lists.map(list => homes[list].first)
  groups = Groups.of(firsts, pharmacy_count)
  var layout = Layout(pharmacy_count), all = List<Branch>()
  for first, own_nodes in branch_nodes {
    invariant layout.pharmacy_count() == pharmacy_count and all.size == first
    invariant every rank, branch in all { branch.has_group(groups, rank, lists) }

    corners = groups.corners[groups.starts[first]..groups.starts[first + 1]]
    own_lists = corners.map(corner => homes[corner_lists[corner]].id)

    laid_out = layout.branch(own_nodes, own_lists)
    all.push(laid_out)
  }

  Branches { all, groups, lists: proof_only(lists), firsts: proof_only(firsts) }
}

// A list's first pharmacy, and its id among the lists that begin with that one.
data Home { first: Rank, id: ListId }

// Returns each list's home, and the nodes of each pharmacy's branch.
fn find_homes(nodes: [Node], pharmacy_count: Rank) -> (List<Home>, List<List<Node>>) {
  proved require is_tree(nodes) and are_known(nodes, pharmacy_count)
  claim result.0.size == nodes.size + 1 and are_homes(result.0, result.1, nodes, pharmacy_count)

  var homes: List<Home> = [Home { first: pharmacy_count, id: empty_list }]
  var branch_nodes = List.filled(pharmacy_count, List<Node>())
  homes.reserve_exact(nodes.size)
  for at, Node { parent, last } in nodes {
    invariant homes.size == at + 1 and are_homes(homes, branch_nodes, nodes, pharmacy_count)

    first = if parent == empty_list { last } else { homes[parent].first }
    edit own = branch_nodes[first]
    spec earlier = own
    if parent != empty_list or own.is_empty() { own.push(Node { parent: homes[parent].id, last }) }
    prove every id in 0..earlier.size + 1 { list_of(own, id) == list_of(earlier, id) }

    id = if parent == empty_list { 1 } else { ListId(own.size) }
    homes.push(Home { first, id })
  }

  (homes, branch_nodes)
}
