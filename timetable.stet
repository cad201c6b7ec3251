// Everyone's opening hours, as rows of bits.
//
// The week is cut into slots at each minute when any pharmacy opens or closes, so nothing changes
// inside a slot. A schedule is a row with one bit for each slot, and pharmacies with the same hours
// share one. Hours on the quarter hour need at most 11 words a row, and any hours at most 158.

import cursor { Cursor }
import ./bit_row
import ./column { Column }
import ./saved { BadIndex }
import ./week { Minute, Opening, minutes_per_week }

pub type Timetable {
  // The first minute of each slot, in order, starting with 0.
  slot_starts: List<Minute>,
  // The slot that each minute of the week is in.
  slots: List<u16>,
  // How many words a schedule has.
  pub readonly row_size: Size,
  // The schedules, one after another.
  rows: List<u64>,
}

// Returns the timetable for some pharmacies' hours, and which of its schedules each pharmacy has.
pub fn Timetable.of(hours: [[Opening]]) -> (Timetable, List<u32>) {
  var timetable = Timetable.without_schedules(find_slot_starts(hours))
  var numbers = Map<List<u64>, u32>(), schedules = List<u32>()
  for openings in hours {
    row = timetable.row_for(openings)
    schedules.push(numbers.get_or_insert(row, u32(numbers.size)))
  }

  for row, _ in numbers { timetable.rows.extend(row) }

  (timetable, schedules)
}

fn find_slot_starts(hours: [[Opening]]) -> List<Minute> {
  var is_start = [false; minutes_per_week]
  is_start[0] = true
  for openings in hours {
    for opening in openings {
      is_start[opening.opens] = true
      is_start[opening.closes()] = true
    }
  }

  var starts = List<Minute>()
  for minute in 0..minutes_per_week {
    if is_start[minute] { starts.push(minute) }
  }

  starts
}

fn Timetable.without_schedules(take slot_starts: List<Minute>) -> Timetable {
  var slots = List<u16>()
  for slot in 0..slot_starts.size {
    slots.grow_to(slot_starts.get(slot + 1) else minutes_per_week, u16(slot))
  }

  Timetable { row_size: bit_row.words_needed(slot_starts.size), slot_starts, slots, rows: [] }
}

// Openings that overlap or touch become one run of bits, with no need to sort or merge them.
fn Timetable.row_for(self, openings: [Opening]) -> List<u64> {
  var row = List.filled(@row_size, u64(0))
  for opening in openings {
    first = @slots[opening.opens]
    end = @slots[opening.closes()]
    if first < end {
      bit_row.add_range(edit row, first, end)
    } else {
      // It reaches the week's end, and carries on from Monday.
      bit_row.add_range(edit row, first, @slot_starts.size)
      bit_row.add_range(edit row, 0, end)
    }
  }

  row
}

// Returns the slots in which a schedule is open.
pub fn Timetable.row(self, schedule: u32) -> [u64] { @rows.chunk(schedule, @row_size) }

pub fn Timetable.is_open(self, schedule: u32, minute: Minute) -> Bool {
  bit_row.has(@row(schedule), @slots[minute])
}

// Returns when a schedule that's open at this minute next closes, or none if it never does.
pub fn Timetable.closing(self, schedule: u32, minute: Minute) -> Minute? {
  row = @row(schedule)
  this_week = @slot_starts.get(bit_row.first_missing(row, @slots[minute]))
  this_week else @slot_starts.get(bit_row.first_missing(row, 0))
}

pub fn Timetable.schedule_count(self) -> Size { @rows.size / @row_size }

// Writes a column of the slots' first minutes, and then the words of all the schedules.
pub fn Timetable.write(self, edit output: List<u8>) {
  Column.of(@slot_starts.map(minute => u32(minute))).write(edit output)
  saved.write_words(edit output, @rows)
}

pub fn Timetable.read(edit input: Cursor) -> Timetable {
  column = Column.read(edit input)
  var slot_starts = List<Minute>()
  for slot in 0..column.size {
    start = Minute.of(column.at(slot)) else fail BadIndex.malformed
    if slot_starts.last() is some(previous) and previous >= start { fail BadIndex.malformed }
    slot_starts.push(start)
  }

  if slot_starts.first() != 0 { fail BadIndex.malformed }
  var timetable = Timetable.without_schedules(slot_starts)
  timetable.rows = saved.read_words(edit input)
  if timetable.rows.size % timetable.row_size != 0 { fail BadIndex.malformed }
  timetable
}
