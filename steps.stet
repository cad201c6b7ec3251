// The search advances in steps of distance, which nearly every road is at least as long as.

import ./bit_row
import ./roads { Corner, Road }
import ./routes { are_on_map }

// At most one road in this many is shorter than a step, unless it has no length at all. That only
// affects speed, so it goes by a sample of the roads.
const short_road_rarity = 64
const max_sample_size = 4096
const max_ring_size = 1024

pub type StepBits = Int where 0 <= it < 32
pub type RingSize = Int where 2 <= it <= max_ring_size and it & (it - 1) == 0

pub type Steps {
  // A step's length is two to this power.
  pub readonly bits: StepBits,
  // The search keeps this many steps apart, from the current one on.
  pub readonly ring_size: RingSize,
  // The corners that a road shorter than a step leads from. It's empty if there are none.
  crowded: List<u64>,
}

// Whether each corner that a short road leads from is crowded.
pub spec fn Steps.suit(self, roads: [Road]) -> Bool {
  every road in roads {
    if road.length >> @bits == 0 {
      @is_crowded(road.from) and (road.is_one_way or @is_crowded(road.to))
    }
  }
}

// Chooses the length of a step.
pub fn Steps.of(corner_count: u32, roads: [Road], max_bits: Size) -> Steps {
  proved require are_on_map(roads, corner_count)
  claim never panics
  claim result.bits <= max_bits and result.suit(roads)

  var shortest = u32.max_value(), longest = u32(0)
  for at, road in roads {
    invariant every earlier in roads[..at] { earlier.length >= shortest }

    shortest = min(shortest, road.length)
    longest = max(longest, road.length)
  }

  stride = roads.size / max_sample_size + 1
  sample = List.filled_by(roads.size / stride, at => roads[at * stride].length).sorted()
  short_length = sample.get(sample.size / short_road_rarity) else 0
  bits = min((short_length | 1).bit_width() - 1, max_bits)

  var crowded = List<u64>()
  if shortest >> bits == 0 {
    crowded.grow_to(bit_row.words_needed(corner_count), 0)
    for at, road in roads {
      invariant crowded.size * 64 >= corner_count and every earlier in roads[..at] {
        if earlier.length >> bits == 0 {
          bit_row.has(crowded, earlier.from)
            and (earlier.is_one_way or bit_row.has(crowded, earlier.to))
        }
      }

      if road.length >> bits != 0 { continue }
      bit_row.add(edit crowded, road.from)
      if not road.is_one_way { bit_row.add(edit crowded, road.to) }
    }
  }

  ring_size = min(1 << (Int(longest >> bits) + 1).bit_width(), max_ring_size)
  Steps { bits, ring_size, crowded }
}

// Whether a pharmacy that arrives at a corner can arrive again, or bring another, in the same step.
pub inline fn Steps.is_crowded(self, corner: Corner) -> Bool {
  corner / 64 < @crowded.size and bit_row.has(@crowded, corner)
}

// Whether a road from this corner ends in a later step that's within the ring, and the corner can
// take a whole step's arrivals together.
pub inline fn Steps.is_ordinary(self, from: Corner, length: u32) -> Bool {
  length >> @bits < @ring_size - 1 and not @is_crowded(from)
}
