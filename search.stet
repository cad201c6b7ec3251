// Works out every corner's list in one search, which spreads from all of the pharmacies at once.
//
// Pharmacies arrive at a corner in order of distance, and then of rank. One joins the corner's list
// if it's open at some time when none before it is, and only then does it spread further. Stopping
// it loses nothing: whoever passes through that corner can always reach an open pharmacy from there
// that is closer, or as close and of lower rank.

import ./arrivals { Arrival, ArrivalQueue }
import ./bit_row
import ./branch
import ./growing_tree { GrowingTree, ListId, Rank, empty_list }
import ./list_tree { ListTree }
import ./roads { Approach, Corner, RoadMap }
import ./timetable { Timetable }

// Where a pharmacy stands, and when it's open.
pub data Source { corner: Corner, schedule: u32 }

type Search {
  queue: ArrivalQueue,
  tree: GrowingTree,
  // Each corner's list so far.
  lists: List<ListId>,
  // A row for each corner, with the slots in which something on its list is open.
  covered: List<u64>,
  // Corners that the current pharmacy has reached by roads with no length.
  coincident: List<Corner>,
}

// The sources are in order of rank.
pub fn find_lists(map: RoadMap, sources: [Source], timetable: Timetable) -> ListTree {
  var search = Search {
    queue: ArrivalQueue(),
    tree: GrowingTree(),
    lists: List.filled(map.corner_count(), empty_list),
    covered: List.filled(map.corner_count() * timetable.row_size, 0),
    coincident: [],
  }

  for rank, source in sources {
    search.queue.push(Arrival { distance: 0, pharmacy: Rank(rank), corner: source.corner })
  }

  while search.queue.take_nearest() is some(arrivals) {
    for at, arrival in arrivals {
      search.prefetch(map, arrivals[at..], timetable.row_size)
      hours = timetable.row(sources[arrival.pharmacy].schedule)
      search.arrive(map, arrival, hours)

      // These can't wait in the queue, or a pharmacy of higher rank could get there first.
      while search.coincident.pop() is some(corner) {
        search.arrive(map, Arrival { ..arrival, corner }, hours)
      }
    }
  }

  ListTree.pack(branch.split(search.tree.nodes, search.lists, sources.size), map.corner_count())
}

fn Search.arrive(edit self, map: RoadMap, arrival: Arrival, hours: [u64]) {
  Arrival { distance, pharmacy, corner } = arrival
  if @is_covered(corner, hours) { return }
  bit_row.add_all(edit @covered.chunk(corner, hours.size), hours)
  @lists[corner] = @tree.append(@lists[corner], pharmacy)

  for Approach { from, length } in map.approaches_to(corner) {
    if @is_covered(from, hours) { continue }
    if length == 0 {
      @coincident.push(from)
    } else {
      @queue.push(Arrival { distance: distance + length, pharmacy, corner: from })
    }
  }
}

fn Search.is_covered(self, corner: Corner, hours: [u64]) -> Bool {
  bit_row.has_all(@covered.chunk(corner, hours.size), hours)
}

// The search would mostly wait for memory, so this asks for what the coming arrivals will need.
// Each stage reads what the one above it fetched.
inline fn Search.prefetch(self, map: RoadMap, coming: [Arrival], row_size: Size) {
  if coming.get(16) is some(arrival) {
    map.prefetch_start(arrival.corner)
    @lists.prefetch(arrival.corner)
    @prefetch_row(arrival.corner, row_size)
  }

  if coming.get(8) is some(arrival) {
    map.approaches_to(arrival.corner).prefetch(0)
    @tree.prefetch_append(@lists[arrival.corner], arrival.pharmacy)
  }

  if coming.get(4) is some(arrival) {
    for approach in map.approaches_to(arrival.corner) { @prefetch_row(approach.from, row_size) }
  }
}

inline fn Search.prefetch_row(self, corner: Corner, row_size: Size) {
  @covered.prefetch(corner * row_size)
  @covered.prefetch(corner * row_size + row_size - 1)
}
