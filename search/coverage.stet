// Tells whether a pharmacy's hours are covered by others'.
//
// Comparing whole schedules is slow, so a few of the week's slots are chosen as a sample, which
// fits in a word. A pharmacy that adds something to a list can nearly always show it there.

import ../common/bit_row
import ../common/numbering { Rank }
import ../hours/timetable { Timetable }
import ../week { minutes_per_week }
import ./chunk { Chunk, chunk_slots, chunk_words, has_slot, no_slots }

// A sample leaves the top two bits of its word for the search.
pub const sample_size = 62

pub type Coverage {
  // By rank, the sampled slots in which each pharmacy is open.
  pub readonly samples: List<u64>,
  pub readonly chunk_count: Size,
  // By rank, where each pharmacy's schedule begins in `chunks`.
  starts: List<Size>,
  chunks: List<Chunk>,
  sampled: ProofOnly<List<Size>>,
}
  claim @starts.size == @samples.size
    and @chunk_count <= max_chunks
    and @sampled.size <= sample_size
  claim every start in @starts { start + @chunk_count <= @chunks.size }
  claim every rank, sample in @samples {
    every bit in 0..64 {
      has_bit(sample, bit)
        == (bit < @sampled.size and is_open_in(@starts, @chunks, @chunk_count, rank, @sampled[bit]))
    }
  }

const max_chunks = bit_row.words_needed(minutes_per_week).ceil_div(chunk_words)

spec fn is_open_in(
  starts: [Size],
  chunks: [Chunk],
  chunk_count: Int,
  rank: Int,
  slot: Int,
) -> Bool {
  0 <= slot < chunk_count * chunk_slots
    and starts.get(rank) is some(start)
    and chunks.get(start + slot / chunk_slots) is some(open)
    and has_slot(open, slot % chunk_slots)
}

pub spec fn Coverage.is_open(self, rank: Int, slot: Int) -> Bool {
  is_open_in(@starts, @chunks, @chunk_count, rank, slot)
}

pub spec fn Coverage.is_any_open(self, ranks: [Rank], slot: Int) -> Bool {
  any rank in ranks { @is_open(rank, slot) }
}

// Whether one of some pharmacies is open whenever this one is.
pub spec fn Coverage.covers(self, ranks: [Rank], rank: Rank) -> Bool {
  every slot in 0..@chunk_count * chunk_slots {
    if @is_open(rank, slot) { @is_any_open(ranks, slot) }
  }
}

// A pharmacy isn't covered if its sample has a slot that none of the others' has.
pub proof fn Coverage.samples_show(self, ranks: [Rank], all: u64, rank: Rank) {
  require rank < @samples.size,
    every each in ranks { each < @samples.size and @samples[each] & ~all == 0 }
  claim if @samples[rank] & ~all != 0 { not @covers(ranks, rank) }

  if @samples[rank] & ~all != 0 {
    bit = (@samples[rank] & ~all).trailing_zeros()
    prove has_bit(@samples[rank], bit) and not has_bit(all, bit)
  }
}

// The schedules are by rank.
pub fn Coverage.of(timetable: Timetable, schedules: [u32]) -> Coverage {
  proved require every schedule in schedules { schedule < timetable.schedule_count() }
  proved require timetable.schedule_count() <= u32.max_value()
  claim never panics
  claim result.samples.size == schedules.size
  claim every rank, schedule in schedules {
    every slot: Int {
      result.is_open(rank, slot) == timetable.is_open_in(schedule, slot)
    }
  }

  slots = choose_sample(timetable, schedules)
  chunk_count = timetable.row_size.ceil_div(chunk_words)
  var chunks = List<Chunk>(), samples = List<u64>(), starts = List<Size>()
  chunks.reserve_exact(timetable.schedule_count() * chunk_count)
  for schedule in 0..u32(timetable.schedule_count()) {
    invariant samples.size == schedule
      and starts.size == schedule
      and chunks.size == schedule * chunk_count
    invariant every done in 0..schedule {
      has_sample(samples[done], timetable.row(done), slots)
        and has_chunks(chunks[starts[done]..starts[done] + chunk_count], timetable.row(done))
    }

    row = timetable.row(schedule)
    starts.push(chunks.size)
    add_chunks(edit chunks, row)
    samples.push(sample_of(row, slots))
  }

  own_starts = schedules.map(schedule => starts[schedule])
  prove every rank, schedule in schedules {
    every slot: Int {
      is_open_in(own_starts, chunks, chunk_count, rank, slot)
        == timetable.is_open_in(schedule, slot)
    }
  } by {
    prove has_chunks(
      chunks[starts[schedule]..starts[schedule] + chunk_count],
      timetable.row(schedule),
    )
  }

  Coverage {
    samples: schedules.map(schedule => samples[schedule]),
    chunk_count,
    starts: own_starts,
    chunks,
    sampled: proof_only(slots),
  }
}

spec fn has_chunks(chunks: [Chunk], row: [u64]) -> Bool {
  chunks.size == row.size.ceil_div(chunk_words) and every at in 0..chunks.size * chunk_words {
    chunks[at / chunk_words][at % chunk_words] == (row.get(at) else 0)
  }
}

fn add_chunks(edit chunks: List<Chunk>, row: [u64]) {
  claim (old chunks).is_prefix_of(chunks) and has_chunks(chunks[old chunks.size..], row)

  start = chunks.size
  chunks.grow_by(row.size.ceil_div(chunk_words), no_slots)
  edit added = chunks[start..]
  for at, word in row { added[at / chunk_words][at % chunk_words] = word }
}

spec fn has_sample(sample: u64, row: [u64], slots: [Size]) -> Bool {
  every bit in 0..64 {
    has_bit(sample, bit)
      == (slots.get(bit) is some(slot)
        and slot < row.size * 64
        and has_bit(row[slot / 64], slot % 64))
  }
}

fn sample_of(row: [u64], slots: [Size]) -> u64 {
  proved require slots.size <= sample_size and every slot in slots { slot < row.size * 64 }
  claim has_sample(result, row, slots)

  var sample = u64(0)
  for bit, slot in slots { sample |= u64(bit_row.has(row, slot)) << bit }

  sample
}

// Returns a part of a pharmacy's schedule.
pub inline fn Coverage.chunk(self, rank: Rank, number: Size) -> read Chunk {
  proved require rank < @samples.size and number < @chunk_count
  claim every slot in 0..chunk_slots {
    has_slot(result, slot) == @is_open(rank, number * chunk_slots + slot)
  }

  @chunks[@starts[rank] + number]
}

// The choice only affects speed. It makes up some lists, from the pharmacies in order of rank, and
// keeps taking the slot that shows the most of their entries to be needed.
fn choose_sample(timetable: Timetable, schedules: [u32]) -> List<Size> {
  proved require every schedule in schedules { schedule < timetable.schedule_count() }
  claim never panics
  claim result.size <= sample_size and every slot in result { slot < timetable.row_size * 64 }

  var gains = made_up_gains(timetable, schedules), votes = List.filled(timetable.row_size * 64, 0)
  for gain in gains { vote(edit votes, gain, 1) }

  var slots = List<Size>()
  while slots.size < sample_size and not gains.is_empty() {
    invariant votes.size == timetable.row_size * 64
      and every gain in gains { gain.size == timetable.row_size }

    best = votes.find_max_by(count => count) else panic("a week has a slot")
    slots.push(best)
    for gain in gains {
      if bit_row.has(gain, best) { vote(edit votes, gain, -1) }
    }

    gains.retain(gain => not bit_row.has(gain, best))
  }

  slots
}

// No count can really wrap, and nothing but speed would suffer if one did.
fn vote(edit votes: [Int], gain: [u64], change: Int) {
  proved require votes.size == gain.size * 64

  bit_row.for_each(gain, slot => { votes[slot] = votes[slot] +% change })
}

const enough_gains = 2000

// Returns the slots that each entry of the made-up lists adds to its list.
fn made_up_gains(timetable: Timetable, schedules: [u32]) -> List<List<u64>> {
  proved require every schedule in schedules { schedule < timetable.schedule_count() }
  claim never panics
  claim every gain in result { gain.size == timetable.row_size }

  var ever_open = List.filled(timetable.row_size, u64(0))
  for schedule in schedules { bit_row.add_all(edit ever_open, timetable.row(schedule)) }

  var gains = List<List<u64>>(), covered = List.filled(timetable.row_size, u64(0))
  for schedule in schedules {
    row = timetable.row(schedule)
    if bit_row.has_all(covered, row) { continue }
    gains.push(List.filled_by(row.size, at => row[at] & ~covered[at]))
    if gains.size == enough_gains { break }
    bit_row.add_all(edit covered, row)
    if covered == ever_open { covered.fill(0) }
  }

  gains
}
