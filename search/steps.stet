// The search advances in steps of distance, whose length is chosen to suit most of the roads.

import ../claims/routes { are_on_map }
import ../common/bit_row
import ../roads { Corner, Road }

const max_ring_size = 1024

pub type StepBits = Int where 0 <= it < 32
pub type RingSize = Int where 2 <= it <= max_ring_size and it & (it - 1) == 0

pub type Steps {
  // A step's length is two to this power.
  pub readonly bits: StepBits,
  // The search keeps this many steps apart, from the current one on.
  pub readonly ring_size: RingSize,
  // The corners that a road shorter than a step leads from. It's empty if there are none.
  crowded: List<u64>,
}

// Whether each corner that a short road leads from is crowded.
pub spec fn Steps.suit(self, roads: [Road]) -> Bool {
  every road in roads {
    if road.length >> @bits == 0 {
      @is_crowded(road.from) and (road.is_one_way or @is_crowded(road.to))
    }
  }
}

// Chooses the length of a step.
pub fn Steps.of(corner_count: u32, roads: [Road], max_bits: Size) -> Steps {
  proved require are_on_map(roads, corner_count)
  claim never panics
  claim result.bits <= max_bits and result.suit(roads)

  var shortest = u32.max_value(), longest = u32(0)
  for at, road in roads {
    invariant every earlier in roads[..at] { earlier.length >= shortest }

    shortest = min(shortest, road.length)
    longest = max(longest, road.length)
  }

  bits = choose_bits(roads, max_bits)

  var crowded = List<u64>()
  if shortest >> bits == 0 {
    crowded.grow_to(bit_row.words_needed(corner_count), 0)
    for at, road in roads {
      invariant crowded.size * 64 >= corner_count and every earlier in roads[..at] {
        if earlier.length >> bits == 0 {
          bit_row.has(crowded, earlier.from)
            and (earlier.is_one_way or bit_row.has(crowded, earlier.to))
        }
      }

      if road.length >> bits != 0 { continue }
      bit_row.add(edit crowded, road.from)
      if not road.is_one_way { bit_row.add(edit crowded, road.to) }
    }
  }

  ring_size = min(1 << (Int(longest >> bits) + 1).bit_width(), max_ring_size)
  Steps { bits, ring_size, crowded }
}

// A road that's shorter than a step, or too long for the ring, is followed on one core. A short one
// costs more, since it holds up the other roads at its corners too.
const short_road_cost = 2
const long_road_cost = 1

// Fewer steps are quicker, so a longer step is worth making one more road in this many a short one.
const short_road_rarity = 64

// Returns the longest step that costs little more than the best. The choice only affects speed.
fn choose_bits(roads: [Road], max_bits: Size) -> StepBits {
  claim result <= max_bits

  // By a step's bits, how many roads become short at that length, and how many now fit the ring.
  var made_short = [Size(0); 33], made_to_fit = [Size(0); 33]
  for road in roads {
    made_short[road.length.bit_width()] += 1
    made_to_fit[(road.length / (max_ring_size - 1)).bit_width()] += 1
  }

  var costs = List<Int>(), short_count = 0, long_count = roads.size
  for bits in 0..=min(max_bits, 31) {
    short_count += made_short[bits]
    long_count -= made_to_fit[bits]
    costs.push(short_road_cost * short_count + long_road_cost * long_count)
  }

  least = costs.min() else panic("there's a choice")
  leeway = short_road_cost * roads.size / short_road_rarity
  costs.find_last_where(cost => cost - leeway <= least) else panic("the least is one of them")
}

// Whether a pharmacy that arrives at a corner can arrive again, or bring another, in the same step.
pub inline fn Steps.is_crowded(self, corner: Corner) -> Bool {
  corner / 64 < @crowded.size and bit_row.has(@crowded, corner)
}

// Whether a road from this corner ends in a later step that's within the ring, and the corner can
// take a whole step's arrivals together.
pub inline fn Steps.is_ordinary(self, from: Corner, length: u32) -> Bool {
  length >> @bits < @ring_size - 1 and not @is_crowded(from)
}
