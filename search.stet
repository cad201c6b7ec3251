// Works out every corner's list in one search, which spreads from all of the pharmacies at once.
//
// Pharmacies arrive at a corner in order of distance, and then of rank. One joins the corner's list
// if it's open at some time when none before it is, and only then does it spread further. Stopping
// it loses nothing: whoever passes through that corner can always reach an open pharmacy from there
// that is closer, or as close and of lower rank.

import ./bit_row
import ./list_tree { GrowingTree, ListTree, Rank, empty_list }
import ./roads { Corner, RoadMap }
import ./timetable { Timetable }

// Where a pharmacy stands, and when it's open.
pub data Source { corner: Corner, schedule: u32 }

// A route has fewer than 2^32 roads, so its length fits in 64 bits.
data Arrival { distance: u64, pharmacy: Rank, corner: Corner }

fn is_earlier(a: Arrival, b: Arrival) -> Bool {
  (a.distance, a.pharmacy) < (b.distance, b.pharmacy)
}

// The sources are in order of rank.
pub fn find_lists(map: RoadMap, sources: [Source], timetable: Timetable) -> ListTree {
  var tree = GrowingTree(), lists = List.filled(map.corner_count(), empty_list)

  // Each corner has a row, with the slots in which something on its list is open.
  row_size = timetable.row_size
  var covered = List.filled(map.corner_count() * row_size, u64(0))

  var queue = Heap<Arrival>()
  for rank, source in sources {
    queue.push(Arrival { distance: 0, pharmacy: Rank(rank), corner: source.corner }, is_earlier)
  }

  while queue.pop(is_earlier) is some(Arrival { distance, pharmacy, corner }) {
    hours = timetable.row(sources[pharmacy].schedule)
    if bit_row.has_all(covered.chunk(corner, row_size), hours) { continue }
    bit_row.add_all(edit covered.chunk(corner, row_size), hours)
    lists[corner] = tree.append(lists[corner], pharmacy)

    for approach in map.approaches_to(corner) {
      if bit_row.has_all(covered.chunk(approach.from, row_size), hours) { continue }
      next = Arrival { distance: distance + approach.length, pharmacy, corner: approach.from }
      queue.push(next, is_earlier)
    }
  }

  tree.pack(lists)
}
