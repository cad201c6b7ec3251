// What the search knows of a corner. It all fits in a cache line, since fetching that line is most
// of the cost of a visit.

import masks
import ./coverage { Chunk, Coverage, no_slots, sample_size }
import ./growing_tree { Rank }
import ./roads { Corner }

// A pharmacy's rank plus one, which leaves 0 for none. It's a u16 unless there are too many.
pub trait Entry {
  of_number(number: u32) -> Self
  number(self) -> u32
}

pub u16 is Entry {
  fn of_number(number: u32) -> u16 { u16(number) }
  fn number(self) -> u32 { self }
}

pub u32 is Entry {
  fn of_number(number: u32) -> u32 { number }
  fn number(self) -> u32 { self }
}

pub const recent_size = 16
pub const arc_count = 4

// A corner times 8, plus which of its arcs leads straight back, or `arc_count` if none does.
pub type Target = u32

pub data Junction<E: Entry + Plain + Equal> {
  // The end of the corner's list. The beginning of a longer one is in an Overflow.
  recent: [E; recent_size],
  // The sampled slots in which something on its list is open, and two flags.
  sample: u64 = 0,
  // Its arcs lead to the corners that have a road to this one. A spare arc has no length.
  targets: [Target; arc_count] = [0; arc_count],
  lengths: [u16; arc_count] = [0; arc_count],
}

pub const has_overflow = u64(1) << sample_size
pub const has_other_roads = u64(1) << (sample_size + 1)

// The beginning of a long list, and all the slots in which any of it is open.
pub data Overflow { ranks: List<Rank>, covered: List<Chunk> }
pub type Overflows = Map<Corner, Overflow>

pub fn Junction.empty() -> Junction<E> { Junction { recent: [E.of_number(0); recent_size] } }

pub inline fn Junction.recent_count(self) -> Size {
  masks.bitmask_x16(k => @recent[k] == E.of_number(0)).trailing_zeros()
}

pub inline fn Junction.has_recent(self, rank: Rank) -> Bool {
  entry = E.of_number(rank + 1)
  masks.bitmask_x16(k => @recent[k] == entry) != 0
}

// Adds a pharmacy to the corner's list and returns true, unless the list already covers its hours.
pub inline fn Junction.offer(
  edit self,
  corner: Corner,
  rank: Rank,
  coverage: Coverage,
  edit overflows: Overflows,
) -> Bool {
  if @has_recent(rank) { return false }
  sample = coverage.samples[rank]
  var count = @recent_count()
  if sample & ~@sample == 0 and @covers(corner, count, rank, coverage, overflows) { return false }

  if count == recent_size {
    @overflow(corner, coverage, edit overflows)
    count = 0
  }

  @recent[count] = E.of_number(rank + 1)
  @sample |= sample
  true
}

inline fn Junction.covers(
  self,
  corner: Corner,
  count: Size,
  rank: Rank,
  coverage: Coverage,
  overflows: Overflows,
) -> Bool {
  earlier: [Chunk] = if @sample & has_overflow != 0 { overflows[corner].covered } else { [] }
  for number in 0..coverage.chunk_count {
    var missing = copy coverage.chunk(rank, number)
    if earlier.get(number) is some(covered) {
      for k in 0..missing.size { missing[k] &= ~covered[k] }
      if is_empty(missing) { continue }
    }

    for entry in @recent[..count] {
      open = coverage.chunk(entry.number() - 1, number)
      for k in 0..missing.size { missing[k] &= ~open[k] }
    }

    if not is_empty(missing) { return false }
  }

  true
}

inline fn is_empty(chunk: Chunk) -> Bool {
  var slots = u64(0)
  for k in 0..chunk.size { slots |= chunk[k] }
  slots == 0
}

// Moves the recent pharmacies to the corner's Overflow.
simd fn Junction.overflow(
  edit self,
  corner: Corner,
  coverage: Coverage,
  edit overflows: Overflows,
) {
  edit overflow = overflows.get_or_insert_by(corner, () => {
    Overflow { ranks: [], covered: List.filled(coverage.chunk_count, no_slots) }
  })

  overflow.ranks.reserve_exact(recent_size)
  for edit entry in @recent {
    overflow.ranks.push(entry.number() - 1)
    for number, edit covered in overflow.covered {
      open = coverage.chunk(entry.number() - 1, number)
      for k in 0..open.size { covered[k] |= open[k] }
    }

    entry = E.of_number(0)
  }

  @sample |= has_overflow
}

// Whether two junctions have the same list, if the second's has no Overflow.
pub inline fn Junction.has_list_of(self, other: Junction<E>) -> Bool {
  @sample & has_overflow == 0
    and masks.bitmask_x16(k => @recent[k] == other.recent[k]) == u16.max_value()
}

const multipliers: [u32] =
  List.filled_by(recent_size, k => u32.wrap(u64(k + 1).pow(7) *% 0x9e37_79b9) | 1)

// A hash of the recent pharmacies, whose top bits are the best.
pub inline fn Junction.hash(self) -> u32 {
  var sum = u32(0)
  for k in 0..recent_size { sum = sum +% @recent[k].number() *% multipliers[k] }
  sum
}
