// What the search knows of a corner. It all fits in a cache line, since fetching that line is most
// of the cost of a visit.

import masks
import ../common/numbering { Rank }
import ../roads { Corner }
import ./chunk { Chunk, chunk_slots, has_slot, no_slots }
import ./coverage { Coverage, sample_size }
import ./target { Target }

// A pharmacy's rank plus one, which leaves 0 for none. It's a u16 unless there are too many.
pub trait Entry {
  max_number() -> u32
  of_number(number: u32) -> Self
  number(self) -> u32
}

pub u16 is Entry {
  fn max_number() -> u32 { u16.max_value() }
  fn of_number(number: u32) -> u16 { u16(number) }
  fn number(self) -> u32 { self }
}

pub u32 is Entry {
  fn max_number() -> u32 { u32.max_value() }
  fn of_number(number: u32) -> u32 { number }
  fn number(self) -> u32 { self }
}

pub const recent_size = 16
pub const arc_count = 4

// The arcs lead to the corners that have a road to this one. A spare arc has no length.
pub data Arcs {
  targets: [Target; arc_count] = [0; arc_count],
  lengths: [u16; arc_count] = [0; arc_count],
}

pub data Junction<E: Entry + Plain + Equal> {
  // The end of the corner's list. The beginning of a longer one is in an Overflow.
  recent: [E; recent_size],
  // The sampled slots in which something on its list is open, and two flags.
  sample: u64 = 0,
  arcs: Arcs = Arcs {},
}

pub const has_overflow = u64(1) << sample_size
pub const has_other_roads = u64(1) << (sample_size + 1)

// The beginning of a long list, and all the slots in which any of it is open.
pub data Overflow { ranks: List<Rank>, covered: List<Chunk> }
pub type Overflows = Map<Corner, Overflow>

pub fn Junction.empty() -> Junction<E> { Junction { recent: [E.of_number(0); recent_size] } }

// Whether the corner has roads that aren't arcs.
pub inline fn Junction.has_others(self) -> Bool { @sample & has_other_roads != 0 }

pub inline fn Junction.recent_count(self) -> Size {
  claim result <= recent_size and every k in 0..result { @recent[k].number() != 0 }
  claim result == recent_size or @recent[result].number() == 0

  masks.bitmask_x16(k => @recent[k] == E.of_number(0)).trailing_zeros()
}

pub inline fn Junction.has_recent(self, rank: Rank) -> Bool {
  claim result == any each in @recent { each.number() == rank + 1 }

  entry = E.of_number(rank + 1)
  masks.bitmask_x16(k => @recent[k] == entry) != 0
}

// Whether a junction, and its corner's Overflow if there is one, have this list.
pub spec fn Junction.has_list(self, overflow: Overflow?, ranks: [Rank]) -> Bool {
  earlier = overflow?.ranks else []
  (@sample & has_overflow != 0) == (overflow is not none)
    and (overflow is not none) == (earlier.size > 0)
    and earlier.is_prefix_of(ranks)
    and ranks.size <= earlier.size + recent_size
    and every k, entry in @recent {
      entry.number() == if earlier.size + k < ranks.size { ranks[earlier.size + k] + 1 } else { 0 }
    }
}

// Whether they also have the slots in which that list is open.
pub spec fn Junction.has_hours(
  self,
  overflow: Overflow?,
  ranks: [Rank],
  coverage: Coverage,
) -> Bool {
  @has_list(overflow, ranks)
    and (every rank in ranks {
      rank < coverage.samples.size and coverage.samples[rank] & ~@sample == 0
    })
    and if overflow is some(given) { has_slots(given.covered, given.ranks, coverage) }
}

spec fn has_slots(covered: [Chunk], ranks: [Rank], coverage: Coverage) -> Bool {
  covered.size == coverage.chunk_count and every number, open in covered {
    every slot in 0..chunk_slots {
      has_slot(open, slot) == coverage.is_any_open(ranks, number * chunk_slots + slot)
    }
  }
}

pub spec fn Junction.has_roads_of(self, other: Junction<E>) -> Bool {
  @arcs == other.arcs and @has_others() == other.has_others()
}

// Adds a pharmacy to the corner's list and returns true, unless the list already covers its hours.
pub inline fn Junction.offer(
  edit self,
  corner: Corner,
  rank: Rank,
  coverage: Coverage,
  edit overflows: Overflows,
  ranks: ProofOnly<[Rank]>,
) -> Bool {
  proved require rank < coverage.samples.size and coverage.samples.size <= E.max_number()
  proved require @has_hours(overflows.get(corner), ranks, coverage)
  proved require overflows.size < u32.max_value()
  claim result == not coverage.covers(ranks, rank)
  claim @has_hours(overflows.get(corner), if result { ranks + [rank] } else { ranks }, coverage)
  claim @has_roads_of(old self) and has_others_of(overflows, old overflows, corner)

  if @has_recent(rank) {
    prove ranks.has(rank)
    return false
  }

  sample = coverage.samples[rank]
  var count = @recent_count()
  prove count == ranks.size - (overflows.get(corner)?.ranks.size else 0)
  proof coverage.samples_show(ranks, @sample, rank)
  if sample & ~@sample == 0 and @covers(corner, count, rank, coverage, overflows, ranks) {
    return false
  }

  if count == recent_size {
    @overflow(corner, coverage, edit overflows, ranks)
    count = 0
  }

  prove not has_bit(sample, sample_size) and not has_bit(sample, sample_size + 1)
  spec earlier = @sample
  @recent[count] = E.of_number(rank + 1)
  @sample |= sample
  prove @sample & has_overflow == earlier & has_overflow
    and @sample & has_other_roads == earlier & has_other_roads
  prove @has_list(overflows.get(corner), ranks + [rank])
  true
}

pub spec fn has_others_of(overflows: Overflows, before: Overflows, corner: Corner) -> Bool {
  every other: Corner { other == corner or overflows.get(other) == before.get(other) }
}

inline fn Junction.covers(
  self,
  corner: Corner,
  count: Size,
  rank: Rank,
  coverage: Coverage,
  overflows: Overflows,
  ranks: ProofOnly<[Rank]>,
) -> Bool {
  spec start = overflows.get(corner)?.ranks.size else 0
  proved require rank < coverage.samples.size and @has_hours(overflows.get(corner), ranks, coverage)
  proved require count == ranks.size - start
  claim result == coverage.covers(ranks, rank)

  earlier: [Chunk] = if @sample & has_overflow != 0 { overflows[corner].covered } else { [] }
  for number in 0..coverage.chunk_count {
    invariant every slot in 0..number * chunk_slots {
      if coverage.is_open(rank, slot) { coverage.is_any_open(ranks, slot) }
    }

    var missing = copy coverage.chunk(rank, number)
    if earlier.get(number) is some(covered) { chunk.remove_all(edit missing, covered) }
    prove lacks(missing, number, ranks[..start], rank, coverage)
    if number < earlier.size and chunk.is_empty(missing) {
      proof lacks_nothing(missing, number, ranks, start, rank, coverage)
      continue
    }

    for k, entry in @recent[..count] {
      invariant lacks(missing, number, ranks[..start + k], rank, coverage)

      proof opens_too(ranks, start + k, coverage)
      prove entry.number() - 1 == ranks[start + k]
      chunk.remove_all(edit missing, coverage.chunk(entry.number() - 1, number))
    }

    if not chunk.is_empty(missing) { return false }
  }

  true
}

// Whether these are the slots of one chunk in which a pharmacy is open, and some others aren't.
spec fn lacks(missing: Chunk, number: Int, ranks: [Rank], rank: Rank, coverage: Coverage) -> Bool {
  every slot in 0..chunk_slots {
    at = number * chunk_slots + slot
    has_slot(missing, slot) == (coverage.is_open(rank, at) and not coverage.is_any_open(ranks, at))
  }
}

proof fn lacks_nothing(
  missing: Chunk,
  number: Int,
  ranks: [Rank],
  end: Int,
  rank: Rank,
  coverage: Coverage,
) {
  require 0 <= end <= ranks.size, lacks(missing, number, ranks[..end], rank, coverage)
  require every slot in 0..chunk_slots { not has_slot(missing, slot) }
  claim every slot in number * chunk_slots..(number + 1) * chunk_slots {
    if coverage.is_open(rank, slot) { coverage.is_any_open(ranks, slot) }
  }
}

proof fn opens_too(ranks: [Rank], at: Int, coverage: Coverage) {
  require 0 <= at < ranks.size
  claim every slot: Int {
    coverage.is_any_open(ranks[..at + 1], slot)
      == (coverage.is_any_open(ranks[..at], slot) or coverage.is_open(ranks[at], slot))
  }
}

// Moves the recent pharmacies to the corner's Overflow.
simd fn Junction.overflow(
  edit self,
  corner: Corner,
  coverage: Coverage,
  edit overflows: Overflows,
  ranks: ProofOnly<[Rank]>,
) {
  proved require @has_hours(overflows.get(corner), ranks, coverage)
    and overflows.size < u32.max_value()
  proved require ranks.size == (overflows.get(corner)?.ranks.size else 0) + recent_size
  claim never panics
  claim @has_hours(overflows.get(corner), ranks, coverage) and overflows.get(corner)?.ranks == ranks
  claim @has_roads_of(old self) and has_others_of(overflows, old overflows, corner)

  edit overflow = overflows.get_or_insert_by(corner, () => {
    Overflow { ranks: [], covered: List.filled(coverage.chunk_count, no_slots) }
  })

  overflow.ranks.reserve_exact(recent_size)
  spec start = ranks.size - recent_size
  for k, entry in @recent {
    invariant overflow.ranks == ranks[..start + k]
      and has_slots(overflow.covered, ranks[..start + k], coverage)

    proof opens_too(ranks, start + k, coverage)
    prove entry.number() - 1 == ranks[start + k]
    overflow.ranks.push(entry.number() - 1)
    add_hours(edit overflow.covered, entry.number() - 1, coverage)
  }

  @recent = [E.of_number(0); recent_size]
  @sample |= has_overflow
}

inline fn add_hours(edit covered: [Chunk], rank: Rank, coverage: Coverage) {
  proved require covered.size == coverage.chunk_count and rank < coverage.samples.size
  claim every number, open in covered {
    every slot in 0..chunk_slots {
      has_slot(open, slot)
        == (has_slot((old covered)[number], slot)
          or coverage.is_open(rank, number * chunk_slots + slot))
    }
  }

  for number, edit open in covered { chunk.add_all(edit open, coverage.chunk(rank, number)) }
}

// Whether two junctions have the same list, if the second's has no Overflow.
pub inline fn Junction.has_list_of(self, other: Junction<E>) -> Bool {
  claim if result { @sample & has_overflow == 0 and @recent == other.recent }

  @sample & has_overflow == 0
    and masks.bitmask_x16(k => @recent[k] == other.recent[k]) == u16.max_value()
}

// Each place in a list has an odd multiplier. If they rose evenly, small changes to a few ranks
// would cancel out, and neighboring corners' lists differ in just that way. A high power spreads
// them, and the seventh is the highest that fits in 32 bits for the last place. Only speed depends
// on this.
const multipliers: [u32] =
  List.filled_by(recent_size, k => u32.wrap(u64(k + 1).pow(7) *% 0x9e37_79b9) | 1)

// A hash of the recent pharmacies, whose top bits are the best.
pub inline fn Junction.hash(self) -> u32 {
  var sum = u32(0)
  for k in 0..recent_size { sum = sum +% @recent[k].number() *% multipliers[k] }
  sum
}
