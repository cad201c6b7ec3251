// Gathers the lists that the search left in the junctions, and packs them, a branch at a time.

import parallel
import ../common/numbering { Rank, TooLarge }
import ../lookup/list_tree { ListTree }
import ../roads { Corner }
import ../search/junction { Entry, Junction, Overflows, has_overflow }
import ./branch { Branch, Branches, Groups, Layout }
import ./growing_tree { GrowingTree, ListId, Node, empty_list }
import ./growing_tree { are_known, is_branch, list_of }

// Each batch of branches needs scratch space as large as the list of pharmacies.
const max_batches = 64
const min_batch_corners = 4096

// How many lists a branch remembers, so that other corners that have them needn't walk the tree.
const memo_bits = 8

// The overflows are by region, and a region's size is two to the power `region_bits`.
data Lists<E: Entry + Plain + Equal> {
  junctions: [Junction<E>],
  overflows: [Overflows],
  region_bits: Int where 0 <= it < 32,
  pharmacy_count: Rank,
  all: ProofOnly<List<List<Rank>>>,
}

// Whether each corner's junction and Overflow have this list.
pub spec fn have_lists<E: Entry + Plain + Equal>(
  junctions: [Junction<E>],
  overflows: [Overflows],
  region_bits: Int,
  pharmacy_count: Rank,
  lists: [List<Rank>],
) -> Bool {
  0 <= region_bits < 32
    and junctions.size == lists.size
    and lists.size <= u32.max_value()
    and every corner, list in lists {
      overflows.get(corner >> region_bits) is some(region)
        and junctions[corner].has_list(region.get(Corner(corner)), list)
        and every rank in list { rank < pharmacy_count }
    }
}

spec fn Lists.are_valid(self) -> Bool {
  have_lists(@junctions, @overflows, @region_bits, @pharmacy_count, @all)
}

pub fn pack<E: Entry + Plain + Equal>(
  take junctions: List<Junction<E>>,
  overflows: [Overflows],
  region_bits: Size,
  pharmacy_count: Rank,
  all: ProofOnly<List<List<Rank>>>,
) -> ListTree fails TooLarge {
  proved require have_lists(junctions, overflows, region_bits, pharmacy_count, all)
  claim never panics
  claim if succeeds {
    result.packed.pharmacy_count == pharmacy_count and result.has(all)
  }

  branches = Lists { junctions, overflows, region_bits, pharmacy_count, all }.branches()

  // The junctions are most of a build's memory, so they're freed before the tree is made.
  junctions = []
  ListTree.pack(branches)
}

fn Lists.branches(self) -> Branches fails TooLarge {
  proved require @are_valid()
  claim never panics
  claim if succeeds {
    result.are_valid() and result.lists == @all and result.all.size == @pharmacy_count
  }

  firsts = parallel.filled_by(@junctions.size, corner => @first_pharmacy(Corner(corner)))
  prove branch.are_firsts(firsts, @all, @pharmacy_count)
  groups = Groups.of(firsts, @pharmacy_count)
  known_firsts: ProofOnly<List<Rank>> = proof_only(firsts)
  batch_count = (@junctions.size / min_batch_corners).clamp(1, max_batches)
  batch_size = max(Int(@pharmacy_count).ceil_div(batch_count), 1)
  var all = List.filled(@pharmacy_count, Branch {})
  var is_laid_out = List.filled(all.size.ceil_div(batch_size), false)
  parallel.each_index(is_laid_out.size, batch => {
    invariant if is_laid_out[..batch].all(it_is => it_is) {
      every rank in 0..min(batch * batch_size, all.size) { all[rank].has_group(groups, rank, @all) }
    }

    is_laid_out[batch] =
      @lay_out(edit all.chunk_up_to(batch, batch_size), batch * batch_size, groups, known_firsts)
  })

  if is_laid_out.has(false) { fail TooLarge {} }
  Branches { all, groups, lists: @all, firsts: known_firsts }
}

spec fn Lists.are_grouped(self, groups: Groups, firsts: [Rank]) -> Bool {
  @are_valid()
    and branch.are_firsts(firsts, @all, @pharmacy_count)
    and groups.follow(firsts, @pharmacy_count)
}

// Returns a corner's first pharmacy, or `pharmacy_count` if it has none.
inline fn Lists.first_pharmacy(self, corner: Corner) -> Rank {
  proved require @are_valid() and corner < @junctions.size
  claim result == (@all[corner].get(0) else @pharmacy_count)

  junction = @junctions[corner]
  if junction.sample & has_overflow != 0 { return @beginning(corner)[0] }
  number = junction.recent[0].number()
  if number == 0 { @pharmacy_count } else { number - 1 }
}

fn Lists.beginning(self, corner: Corner) -> [Rank] {
  @overflows[corner >> @region_bits][corner].ranks
}

// Lays out some pharmacies' branches, from this rank on. Returns false if one is too large.
simd fn Lists.lay_out(
  self,
  edit branches: [Branch],
  first: Size,
  groups: Groups,
  firsts: ProofOnly<List<Rank>>,
) -> Bool {
  proved require @are_grouped(groups, firsts) and first + branches.size <= @pharmacy_count
  claim never panics
  claim if result {
    every at, laid_out in branches { laid_out.has_group(groups, first + at, @all) }
  }

  var layout = Layout(@pharmacy_count), tree = GrowingTree(), lists = List<ListId>()
  var memo: Memo = [0; 1 << memo_bits]
  for at in 0..branches.size {
    invariant every done in 0..at { branches[done].has_group(groups, first + done, @all) }

    rank = first + at
    (start, end) = (groups.starts[rank], groups.starts[rank + 1])
    @grow(
      edit tree,
      edit lists,
      edit memo,
      groups.corners,
      start,
      end,
      Rank(rank),
    ) catch TooLarge(_) {
      return false
    }

    laid_out = layout.branch(tree.nodes, lists) catch TooLarge(_) { return false }
    branches[at] = laid_out
  }

  true
}

// By a hash of its list, the position of an earlier corner.
type Memo = [Size; 1 << memo_bits]

// Makes the tree of the lists of some corners, which begin with one pharmacy, and finds their ids.
inline fn Lists.grow(
  self,
  edit tree: GrowingTree,
  edit lists: List<ListId>,
  edit memo: Memo,
  corners: [Corner],
  start: Size,
  end: Size,
  first: Rank,
) fails TooLarge {
  proved require @are_valid() and first < @pharmacy_count and start <= end <= corners.size
  proved require every at in start..end { @all.get(corners[at])?.get(0) == first }
  claim if succeeds {
    begins_with(tree.nodes, first, @pharmacy_count)
      and @are_ids(lists, tree.nodes, corners[start..end])
  }

  lists.clear()
  tree.clear()
  _ = tree.append(empty_list, first)
  for at in start..end {
    invariant begins_with(tree.nodes, first, @pharmacy_count)
      and @are_ids(lists, tree.nodes, corners[start..at])

    if corners.get(at + 16) is some(coming) { @junctions.prefetch(coming) }
    corner = corners[at]
    junction = @junctions[corner]
    if junction.sample & has_overflow == 0 {
      edit earlier = memo[junction.hash() >> (32 - memo_bits)]
      if start <= earlier < at and @junctions[corners[earlier]].has_list_of(junction) {
        proof @have_one_list(corners[earlier], corner)
        lists.push(lists[earlier - start])
        continue
      }

      earlier = at
    }

    list = @add_list(edit tree, corner, proof_only(first))

    lists.push(list)
  }
}

inline fn Lists.add_list(
  self,
  edit tree: GrowingTree,
  corner: Corner,
  first: ProofOnly<Rank>,
) -> ListId fails TooLarge {
  proved require @are_valid() and @all.get(corner)?.get(0) == first
  proved require begins_with(tree.nodes, first, @pharmacy_count)
  claim if succeeds {
    begins_with(tree.nodes, first, @pharmacy_count) and (old tree.nodes).is_prefix_of(tree.nodes)
  }

  claim if succeeds {
    0 < result <= tree.nodes.size and list_of(tree.nodes, result) == @all[corner]
  }

  junction = @junctions[corner]
  beginning: [Rank] = if junction.sample & has_overflow != 0 { @beginning(corner) } else { [] }
  spec ranks = @all[corner]
  prove junction.has_list(@overflows[corner >> @region_bits].get(corner), ranks)

  // The first pharmacy is the tree's first node.
  var list = ListId(1)
  for at in 1..max(beginning.size, 1) {
    invariant 0 < list <= tree.nodes.size and list_of(tree.nodes, list) == ranks[..at]

    list = tree.append(list, beginning[at])
  }

  count = junction.recent_count()
  for at in Int(beginning.is_empty())..count {
    invariant 0 < list <= tree.nodes.size
      and list_of(tree.nodes, list) == ranks[..beginning.size + at]

    list = tree.append(list, junction.recent[at].number() - 1)
  }

  list
}

spec fn begins_with(nodes: [Node], first: Rank, pharmacy_count: Rank) -> Bool {
  is_branch(nodes) and are_known(nodes, pharmacy_count) and nodes.get(0)?.last == first
}

// Whether these are the ids of some corners' lists.
spec fn Lists.are_ids(self, ids: [ListId], nodes: [Node], corners: [Corner]) -> Bool {
  ids.size == corners.size and every at, id in ids {
    0 < id <= nodes.size and @all.get(corners[at]) == list_of(nodes, id)
  }
}

proof fn Lists.have_one_list(self, a: Corner, b: Corner) {
  require @are_valid(), a < @all.size, b < @all.size, @junctions[a].recent == @junctions[b].recent
  require @junctions[a].sample & has_overflow == 0, @junctions[b].sample & has_overflow == 0
  claim @all[a] == @all[b]
}
