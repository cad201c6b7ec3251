// Gathers the lists that the search left in the junctions, and packs them, a branch at a time.

import parallel
import ./branch { Branch, Branches, Layout }
import ./growing_tree { GrowingTree, ListId, Rank, empty_list }
import ./junction { Entry, Junction, Overflows, has_overflow }
import ./list_tree { ListTree }
import ./roads { Corner }

// Each batch of branches needs scratch space as large as the list of pharmacies.
const max_batches = 64
const min_batch_corners = 4096

// How many lists a branch remembers, so that other corners that have them needn't walk the tree.
const memo_bits = 8

// The overflows are by region, and a region's size is two to the power `region_bits`.
data Lists<E: Entry + Plain + Equal> {
  junctions: [Junction<E>],
  overflows: [Overflows],
  region_bits: Size,
}

pub fn pack<E: Entry + Plain + Equal>(
  take junctions: List<Junction<E>>,
  overflows: [Overflows],
  region_bits: Size,
  pharmacy_count: Size,
) -> ListTree {
  branches = Lists { junctions, overflows, region_bits }.branches(pharmacy_count)

  // The junctions are most of a build's memory, so they're freed before the tree is made.
  junctions = []
  ListTree.pack(branches) catch _ { panic("too large") }
}

fn Lists.branches(self, pharmacy_count: Size) -> Branches {
  groups = branch.Groups.of(@first_pharmacies(pharmacy_count), Rank(pharmacy_count))
  branch.Groups { corners, starts } = groups
  batch_count = (corners.size / min_batch_corners).clamp(1, max_batches)
  batches = parallel.filled_by(batch_count, batch => {
    first = pharmacy_count * batch / batch_count
    end = pharmacy_count * (batch + 1) / batch_count
    @lay_out(corners, starts[first..=end], pharmacy_count)
  })

  var all = List<Branch>()
  for batch in take batches { all.append(batch) }
  Branches { all, groups, lists: proof_only([]), firsts: proof_only([]) }
}

// Returns each corner's first pharmacy, or `pharmacy_count` if it has none.
fn Lists.first_pharmacies(self, pharmacy_count: Size) -> List<Rank> {
  parallel.filled_by(@junctions.size, corner => {
    junction = @junctions[corner]
    if junction.sample & has_overflow != 0 { return @beginning(Corner(corner))[0] }
    number = junction.recent[0].number()
    if number == 0 { Rank(pharmacy_count) } else { number - 1 }
  })
}

fn Lists.beginning(self, corner: Corner) -> [Rank] {
  @overflows[corner >> @region_bits][corner].ranks
}

// Lays out the branches whose corners lie between these bounds.
simd fn Lists.lay_out(
  self,
  corners: [Corner],
  bounds: [Size],
  pharmacy_count: Size,
) -> List<Branch> {
  var layout = Layout(pharmacy_count), tree = GrowingTree(), lists = List<ListId>()
  var branches = List<Branch>()

  // By a hash of its list, the position of an earlier corner.
  var memo = [Size(0); 1 << memo_bits]
  for number in 1..bounds.size {
    start = bounds[number - 1]
    tree.clear()
    lists.clear()
    for at in start..bounds[number] {
      if corners.get(at + 16) is some(coming) { @junctions.prefetch(coming) }
      corner = corners[at]
      junction = @junctions[corner]
      var list = empty_list
      if junction.sample & has_overflow != 0 {
        for rank in @beginning(corner) {
          list = tree.append(list, rank) catch _ { panic("too large") }
        }
      } else {
        edit earlier = memo[junction.hash() >> (32 - memo_bits)]
        if start <= earlier < at and @junctions[corners[earlier]].has_list_of(junction) {
          lists.push(lists[earlier - start])
          continue
        }

        earlier = at
      }

      for entry in junction.recent[..junction.recent_count()] {
        list = tree.append(list, entry.number() - 1) catch _ { panic("too large") }
      }

      lists.push(list)
    }

    branches.push(layout.branch(tree.nodes, lists) catch _ { panic("too large") })
  }

  branches
}
