// A road map, arranged for the search.
//
// The search advances in steps of distance, which nearly every road is at least as long as. A road
// of an ordinary length becomes an arc in a junction, and the rest are kept here.

import parallel
import ./bit_row
import ./junction { Entry, Junction, Target, arc_count, has_other_roads }
import ./roads { Corner, Road }

// A way of arriving at a corner.
pub data Approach { to: Corner, from: Corner, length: u32 }

// At most one road in this many is shorter than a step, unless it has no length at all. That only
// affects speed, so it goes by a sample of the roads.
const short_road_rarity = 64
const max_sample_size = 4096
const max_ring_size = 1024

// Each part reads all of the roads, so there are few.
const part_count = 4
const min_part_size = 1 << 16

// How many corners share an entry in `other_starts`.
const block_size = 8

pub type StepBits = Int where 0 <= it < 32

pub type Network {
  // A step's length is two to this power.
  pub readonly step_bits: StepBits,
  // The search keeps this many steps apart, from the current one on. It's a power of two.
  pub readonly ring_size: Int where 2 <= it <= max_ring_size,
  // The corners that a road shorter than a step leads from. It's empty if there are none.
  crowded: List<u64>,
  // The approaches that aren't arcs, in order of `to`, and where each block of corners has its own.
  others: List<Approach> = [],
  other_starts: List<Size> = [],
}

pub fn Network.build<E: Entry + Plain + Equal>(
  corner_count: u32,
  roads: [Road],
  max_step_bits: Size,
) -> (Network, List<Junction<E>>) {
  var network = Network.measure(corner_count, roads, max_step_bits)
  var junctions = List.filled(corner_count, Junction<E>.empty())
  part_size = max(junctions.size.ceil_div(part_count), min_part_size)
  bounds = List.filled_by(junctions.size.ceil_div(part_size) + 1, part => {
    min(part * part_size, junctions.size)
  })

  network.others = parallel
    .map_parts(edit junctions, bounds, (number, edit part) => {
      network.add_arcs(edit part, bounds[number], corner_count, roads)
    })
    .flatten()

  if not network.others.is_empty() {
    var starts = List.filled(junctions.size / block_size + 2, Size(0))
    for other in network.others { starts[other.to / block_size + 1] += 1 }
    for block in 1..starts.size { starts[block] += starts[block - 1] }
    network.other_starts = starts
  }

  (network, junctions)
}

// Chooses the length of a step.
fn Network.measure(corner_count: u32, roads: [Road], max_step_bits: Size) -> Network {
  var shortest = u32.max_value(), longest = u32(0)
  for road in roads {
    shortest = min(shortest, road.length)
    longest = max(longest, road.length)
  }

  stride = roads.size / max_sample_size + 1
  sample = List.filled_by(roads.size / stride, at => roads[at * stride].length).sorted()
  short_length = sample.get(sample.size / short_road_rarity) else 0
  step_bits = min((short_length | 1).bit_width() - 1, max_step_bits)

  var crowded = List<u64>()
  if shortest >> step_bits == 0 {
    crowded.grow_to(bit_row.words_needed(corner_count), 0)
    for road in roads {
      if road.length >> step_bits != 0 { continue }
      bit_row.add(edit crowded, road.from)
      if not road.is_one_way { bit_row.add(edit crowded, road.to) }
    }
  }

  ring_size = min(1 << (Int(longest >> step_bits) + 1).bit_width(), max_ring_size)
  Network { step_bits, ring_size, crowded }
}

// Fills in the junctions from corner `first` on, and returns their other approaches in order.
fn Network.add_arcs<E: Entry + Plain + Equal>(
  self,
  edit part: [Junction<E>],
  first: Size,
  corner_count: u32,
  roads: [Road],
) -> List<Approach> {
  // If a new page of zeros were read first, writing it would then interrupt every core.
  for at in 0..part.size by 32 { part[at].sample = 0 }

  // Every corner's arcs are counted, so that an arc knows which of its target's leads back.
  var arc_counts = List.filled(corner_count, u8(0)), others = List<Approach>()
  for Road { from, to, length, is_one_way } in roads {
    forth = @next_arc(edit arc_counts[to], from, length)
    back = if is_one_way { arc_count } else { @next_arc(edit arc_counts[from], to, length) }
    if edit part.get(to - first) is some(junction) {
      add_arc(edit junction, forth, back, Approach { to, from, length }, edit others)
    }

    if edit part.get(from - first) is some(junction) and not is_one_way {
      add_arc(edit junction, back, forth, Approach { to: from, from: to, length }, edit others)
    }
  }

  others.sort_by_int(other => other.to)
  others
}

// Takes a corner's next arc for a road from another, or returns `arc_count` if it can't have one.
inline fn Network.next_arc(self, edit count: u8, from: Corner, length: u32) -> Size {
  fits = length <= u16.max_value() and from <= Target.max_value() / 8
  if count == arc_count or not fits or not @is_ordinary(from, length) { return arc_count }
  count += 1
  count - 1
}

inline fn add_arc<E: Entry + Plain + Equal>(
  edit junction: Junction<E>,
  arc: Size,
  back: Size,
  approach: Approach,
  edit others: List<Approach>,
) {
  if arc < arc_count {
    junction.targets[arc] = approach.from * 8 + u32(back)
    junction.lengths[arc] = u16(approach.length)
  } else {
    junction.sample |= has_other_roads
    others.push(approach)
  }
}

// Whether a pharmacy that arrives at a corner can arrive again, or bring another, in the same step.
pub inline fn Network.is_crowded(self, corner: Corner) -> Bool {
  not @crowded.is_empty() and bit_row.has(@crowded, corner)
}

// Whether a road from this corner ends in a later step that's within the ring, and the corner can
// take a whole step's arrivals together.
pub inline fn Network.is_ordinary(self, from: Corner, length: u32) -> Bool {
  length >> @step_bits < @ring_size - 1 and not @is_crowded(from)
}

// These ask for what `other_approaches` will read. The second needs what the first has fetched.
pub inline fn Network.prefetch_start(self, corner: Corner) {
  @other_starts.prefetch(corner / block_size)
}

pub inline fn Network.prefetch_others(self, corner: Corner) {
  if @other_starts.get(corner / block_size) is some(start) {
    for further in 0..20 by 5 { @others.prefetch(start + further) }
  }
}

// The approaches to a corner that aren't among its arcs. It has to have some.
pub fn Network.other_approaches(self, corner: Corner) -> [Approach] {
  block = @others[@other_starts[corner / block_size]..@other_starts[corner / block_size + 1]]
  block[
    block.partition_point(other => other.to < corner)..block.partition_point(
      other => other.to <= corner
    )
  ]
}
