// Tells whether a pharmacy's hours are covered by others'.
//
// Comparing whole schedules is slow, so a few of the week's slots are chosen as a sample, which
// fits in a word. A pharmacy that adds something to a list can nearly always show it there.

import ./bit_row
import ./growing_tree { Rank }
import ./timetable { Timetable }

// A sample leaves the top two bits of its word for the search.
pub const sample_size = 62

// A part of a schedule that fits in registers. Hours on the quarter hour need only one.
pub type Chunk = [u64; chunk_words]
const chunk_words = 12
pub const no_slots: Chunk = [0; chunk_words]

pub type Coverage {
  // By rank, the sampled slots in which each pharmacy is open.
  pub readonly samples: List<u64>,
  pub readonly chunk_count: Size,
  // By rank, where each pharmacy's schedule begins in `chunks`.
  starts: List<Size>,
  chunks: List<Chunk>,
}

// The schedules are by rank.
pub fn Coverage.of(timetable: Timetable, schedules: [u32]) -> Coverage {
  slots = choose_sample(timetable, schedules)
  chunk_count = timetable.row_size.ceil_div(chunk_words)
  var chunks = List.filled(timetable.schedule_count() * chunk_count, no_slots)
  var samples = List.filled(timetable.schedule_count(), u64(0))
  for schedule, edit sample in samples {
    row = timetable.row(u32(schedule))
    for at, word in row {
      chunks[schedule * chunk_count + at / chunk_words][at % chunk_words] = word
    }

    for bit, slot in slots { sample |= u64(bit_row.has(row, slot)) << bit }
  }

  Coverage {
    samples: schedules.map(schedule => samples[schedule]),
    chunk_count,
    starts: schedules.map(schedule => Size(schedule * chunk_count)),
    chunks,
  }
}

// Returns a part of a pharmacy's schedule.
pub inline fn Coverage.chunk(self, rank: Rank, number: Size) -> read Chunk {
  @chunks[@starts[rank] + number]
}

// The choice only affects speed. It makes up some lists, from the pharmacies in order of rank, and
// keeps taking the slot that shows the most of their entries to be needed.
fn choose_sample(timetable: Timetable, schedules: [u32]) -> List<Size> {
  var gains = made_up_gains(timetable, schedules), votes = List.filled(timetable.row_size * 64, 0)
  for gain in gains {
    bit_row.for_each(gain, slot => { votes[slot] += 1 })
  }

  var slots = List<Size>()
  while slots.size < sample_size and not gains.is_empty() {
    best = votes.find_max_by(count => count) else panic("a week has a slot")
    slots.push(best)
    gains.retain(gain => {
      is_shown = bit_row.has(gain, best)
      if is_shown {
        bit_row.for_each(gain, slot => { votes[slot] -= 1 })
      }

      not is_shown
    })
  }

  slots
}

const enough_gains = 2000

// Returns the slots that each entry of the made-up lists adds to its list.
fn made_up_gains(timetable: Timetable, schedules: [u32]) -> List<List<u64>> {
  var ever_open = List.filled(timetable.row_size, u64(0))
  for schedule in schedules { bit_row.add_all(edit ever_open, timetable.row(schedule)) }

  var gains = List<List<u64>>(), covered = List.filled(timetable.row_size, u64(0))
  for schedule in schedules {
    row = timetable.row(schedule)
    if bit_row.has_all(covered, row) { continue }
    gains.push(List.filled_by(row.size, at => row[at] & ~covered[at]))
    if gains.size == enough_gains { break }
    bit_row.add_all(edit covered, row)
    if covered == ever_open { covered.fill(0) }
  }

  gains
}
