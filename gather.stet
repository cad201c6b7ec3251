// Gathers the lists that the search left in the junctions, and packs them, a branch at a time.

import parallel
import ./branch { Branch, CornerList, Layout }
import ./growing_tree { GrowingTree, ListId, Rank, empty_list }
import ./junction { Entry, Junction, Overflows, has_overflow }
import ./list_tree { ListTree }
import ./roads { Corner }

// Each batch of branches needs scratch space as large as the list of pharmacies.
const max_batches = 64
const min_batch_corners = 4096

// How many lists a branch remembers, so that other corners that have them needn't walk the tree.
const memo_bits = 8

// The overflows are by region, and a region's size is two to the power `region_bits`.
data Lists<E: Entry + Plain + Equal> {
  junctions: [Junction<E>],
  overflows: [Overflows],
  region_bits: Size,
}

pub fn pack<E: Entry + Plain + Equal>(
  take junctions: List<Junction<E>>,
  overflows: [Overflows],
  region_bits: Size,
  pharmacy_count: Size,
) -> ListTree {
  corner_count = junctions.size
  branches = Lists { junctions, overflows, region_bits }.branches(pharmacy_count)
  junctions = []
  ListTree.pack(branches, corner_count)
}

fn Lists.branches(self, pharmacy_count: Size) -> List<Branch> {
  (corners, starts) = @by_first_pharmacy(pharmacy_count)
  batch_count = (corners.size / min_batch_corners).clamp(1, max_batches)
  batches = parallel.filled_by(batch_count, batch => {
    first = pharmacy_count * batch / batch_count
    end = pharmacy_count * (batch + 1) / batch_count
    @lay_out(corners, starts[first..=end], pharmacy_count)
  })

  var branches = List<Branch>()
  for batch in take batches { branches.append(batch) }
  branches
}

// Returns the corners in order of their first pharmacies, and where each pharmacy's begin. Those
// that have none come last.
fn Lists.by_first_pharmacy(self, pharmacy_count: Size) -> (List<Corner>, List<Size>) {
  firsts = parallel.filled_by(@junctions.size, corner => {
    junction = @junctions[corner]
    if junction.sample & has_overflow != 0 { return @beginning(Corner(corner))[0] }
    number = junction.recent[0].number()
    if number == 0 { Rank(pharmacy_count) } else { number - 1 }
  })

  // Each entry begins as the end of its pharmacy's part, and moves to the start as that is filled.
  var starts = List.filled(pharmacy_count + 1, Size(0))
  for first in firsts { starts[first] += 1 }
  for rank in 0..pharmacy_count { starts[rank + 1] += starts[rank] }

  var corners = List.filled(firsts.size, Corner(0))
  for corner, first in reverse firsts {
    starts[first] -= 1
    corners[starts[first]] = Corner(corner)
  }

  (corners, starts)
}

fn Lists.beginning(self, corner: Corner) -> [Rank] {
  @overflows[corner >> @region_bits][corner].ranks
}

// Lays out the branches whose corners lie between these bounds.
simd fn Lists.lay_out(
  self,
  corners: [Corner],
  bounds: [Size],
  pharmacy_count: Size,
) -> List<Branch> {
  var layout = Layout(pharmacy_count), tree = GrowingTree(), lists = List<CornerList>()
  var branches = List<Branch>()

  // By a hash of its list, the position of an earlier corner.
  var memo = [Size(0); 1 << memo_bits]
  for number in 1..bounds.size {
    start = bounds[number - 1]
    tree.clear()
    lists.clear()
    for at in start..bounds[number] {
      if corners.get(at + 16) is some(coming) { @junctions.prefetch(coming) }
      corner = corners[at]
      junction = @junctions[corner]
      var list = empty_list
      if junction.sample & has_overflow != 0 {
        for rank in @beginning(corner) { list = tree.append(list, rank) }
      } else {
        edit earlier = memo[junction.hash() >> (32 - memo_bits)]
        if start <= earlier < at and @junctions[corners[earlier]].has_list_of(junction) {
          lists.push(CornerList { corner, list: lists[earlier - start].list })
          continue
        }

        earlier = at
      }

      for entry in junction.recent[..junction.recent_count()] {
        list = tree.append(list, entry.number() - 1)
      }

      lists.push(CornerList { corner, list })
    }

    branches.push(layout.branch(tree.nodes, lists))
  }

  branches
}
