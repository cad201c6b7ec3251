// Everyone's opening hours, as rows of bits.
//
// The week is cut into slots at each minute when any pharmacy opens or closes, so nothing changes
// inside a slot. A schedule is a row with one bit for each slot, and pharmacies with the same hours
// share one. Hours on the quarter hour need at most 11 words a row, and any hours at most 158.

part proofs/timetable

import cursor { Cursor }
import ../common/bit_row
import ../common/column
import ../saved { BadIndex }
import ../week { Minute, Opening, minutes_per_week, minutes_until }

pub type Timetable {
  // The first minute of each slot, in order, starting with 0.
  slot_starts: List<Minute>,
  // The slot that each minute of the week is in.
  slots: List<u16>,
  // How many words a schedule has.
  pub readonly row_size: Size,
  // The schedules, one after another.
  rows: List<u64>,
}
  where 1 <= slot_starts.size <= minutes_per_week,
    row_size == bit_row.words_needed(slot_starts.size)
  claim @rows.size % @row_size == 0
  claim @slots.size == minutes_per_week
  claim every slot in @slots { slot < @slot_starts.size }
  claim cuts_the_week(@slot_starts)
  claim every minute, slot in @slots { is_in_slot(@slot_starts, minute, slot) }

spec fn cuts_the_week(starts: [Minute]) -> Bool {
  starts.size > 0 and starts[0] == 0 and every b in 0..starts.size {
    every a in 0..b { starts[a] < starts[b] }
  }
}

// Whether a slot starts at each minute when one of these opens or closes.
spec fn cuts_at(starts: [Minute], openings: [Opening]) -> Bool {
  every opening in openings { starts.has(opening.opens) and starts.has(opening.closes()) }
}

spec fn is_in_slot(starts: [Minute], minute: Int, slot: Int) -> Bool {
  0 <= slot < starts.size
    and starts[slot] <= minute
    and (slot + 1 == starts.size or minute < starts[slot + 1])
}

// Returns the timetable for some pharmacies' hours, and which of its schedules each pharmacy has.
pub fn Timetable.of(hours: [[Opening]]) -> (Timetable, List<u32>) {
  require hours.size <= u32.max_value()
  claim never panics
  claim result.1.size == hours.size and result.0.schedule_count() <= hours.size
  claim every schedule in result.1 {
    every slot: Int {
      if result.0.is_open_in(schedule, slot) { slot < result.0.slot_count() }
    }
  }

  claim every at, schedule in result.1 {
    schedule < result.0.schedule_count() and every minute: Minute {
      result.0.is_open(schedule, minute) == week.is_open(hours[at], minute)
    }
  }

  var timetable = Timetable.without_schedules(find_slot_starts(hours))
  rows = hours.map(openings => timetable.row_for(openings))
  (distinct_rows, schedules) = deduplicate(rows)
  timetable.rows = join_rows(distinct_rows, timetable.row_size)

  // Sharing and joining the rows leaves each pharmacy with the one that was made for it.
  prove every at, schedule in schedules { timetable.row(schedule) == rows[at] }
  (timetable, schedules)
}

// Returns one of each of the rows, and where each row is among those.
fn deduplicate(rows: [List<u64>]) -> (List<List<u64>>, List<u32>) {
  require rows.size <= u32.max_value()
  claim result.0.size <= rows.size and every row in result.0 { rows.has(row) }
  claim result.1.size == rows.size
  claim every at, position in result.1 {
    position < result.0.size and result.0[position] == rows[at]
  }

  var distinct = List<List<u64>>(), positions = List<u32>(), known = Map<List<u64>, u32>()
  for row in rows {
    invariant every key, position in known {
      position < distinct.size and distinct[position] == key
    }

    if not known.has(row) {
      known[row] = u32(distinct.size)
      distinct.push(row)
    }

    positions.push(known[row])
  }

  (distinct, positions)
}

fn join_rows(rows: [List<u64>], row_size: Size) -> List<u64> {
  proved require every row in rows { row.size == row_size }
  claim result.size == rows.size * row_size
  claim every at, row in rows { result.chunk(at, row_size) == row }

  var words = List<u64>()
  for row in rows { words.extend(row) }

  words
}

fn find_slot_starts(hours: [[Opening]]) -> List<Minute> {
  claim cuts_the_week(result) and result.size <= minutes_per_week
  claim every openings in hours { cuts_at(result, openings) }

  var is_start = [false; minutes_per_week]
  for done, openings in hours {
    invariant every at in 0..done {
      every opening in hours[at] { is_start[opening.opens] and is_start[opening.closes()] }
    }

    for opening in openings {
      is_start[opening.opens] = true
      is_start[opening.closes()] = true
    }
  }

  var starts: List<Minute> = [0]
  for minute in 1..minutes_per_week {
    invariant every earlier in 0..minute {
      if is_start[earlier] { starts.has(earlier) }
    }

    if is_start[minute] { starts.push(minute) }
  }

  starts
}

fn Timetable.without_schedules(take slot_starts: List<Minute>) -> Timetable {
  proved require cuts_the_week(slot_starts) and slot_starts.size <= minutes_per_week
  claim result.slot_starts == old slot_starts and result.rows.is_empty()

  var slots = List<u16>()
  for slot in 0..slot_starts.size {
    invariant slots.size == (slot_starts.get(slot) else minutes_per_week)

    slots.grow_to(slot_starts.get(slot + 1) else minutes_per_week, u16(slot))
  }

  Timetable { row_size: bit_row.words_needed(slot_starts.size), slot_starts, slots, rows: [] }
}

// Openings that overlap or touch become one run of bits, with no need to sort or merge them.
fn Timetable.row_for(self, openings: [Opening]) -> List<u64> {
  proved require cuts_at(@slot_starts, openings)
  claim result.size == @row_size
  claim every spare in @slot_starts.size..@row_size * 64 { not bit_row.has(result, spare) }
  claim every minute: Minute {
    bit_row.has(result, @slots[minute]) == week.is_open(openings, minute)
  }

  var row = List.filled(@row_size, u64(0))
  for opening in openings {
    first = @slots[opening.opens]
    end = @slots[opening.closes()]
    if first < end {
      bit_row.add_range(edit row, first, end)
    } else {
      // It reaches the week's end, and carries on from Monday.
      bit_row.add_range(edit row, first, @slot_starts.size)
      bit_row.add_range(edit row, 0, end)
    }
  }

  row
}

// Returns the slots in which a schedule is open.
pub fn Timetable.row(self, schedule: u32) -> [u64] {
  require schedule < @schedule_count()

  @rows.chunk(schedule, @row_size)
}

pub fn Timetable.is_open(self, schedule: u32, minute: Minute) -> Bool {
  claim never panics

  schedule < @schedule_count() and bit_row.has(@row(schedule), @slots[minute])
}

// Whether a schedule is open from this minute right up to the closing time, and closed then.
pub spec fn Timetable.is_closing(self, schedule: u32, minute: Minute, closing: Minute?) -> Bool {
  closes = closing else return every other: Minute { @is_open(schedule, other) }
  not @is_open(schedule, closes) and every other: Minute {
    if minutes_until(minute, other) < minutes_until(minute, closes) { @is_open(schedule, other) }
  }
}

// Returns when a schedule that's open at this minute next closes, or none if it never does.
pub fn Timetable.closing(self, schedule: u32, minute: Minute) -> Minute? {
  proved require schedule < @schedule_count() and @is_open(schedule, minute)
  claim never panics
  claim terminates
  claim @is_closing(schedule, minute, result)

  row = @row(schedule)
  this_week = @slot_starts.get(bit_row.first_missing(row, @slots[minute]))
  this_week else @slot_starts.get(bit_row.first_missing(row, 0))
}

// Returns the first minute from this one on at which a schedule is open, or none if it never is.
pub fn Timetable.next_open(self, schedule: u32, minute: Minute) -> Minute? {
  proved require schedule < @schedule_count()
  claim never panics
  claim terminates
  claim if result is some(opens) { @is_open(schedule, opens) }
  claim every other: Minute {
    if @is_open(schedule, other) {
      result is some(opens) and minutes_until(minute, opens) <= minutes_until(minute, other)
    }
  }

  row = @row(schedule)
  if bit_row.has(row, @slots[minute]) { return minute }
  @first_start(row, @slots[minute]) else @first_start(row, 0)
}

// Returns the start of a row's first slot from this one on.
inline fn Timetable.first_start(self, row: [u64], slot: Size) -> Minute? {
  @slot_starts.get(try bit_row.first_from(row, slot))
}

// Returns the slots at whose start a schedule opens or closes, if it was closed before the first.
pub fn Timetable.changes(self, schedule: u32) -> List<Size> {
  proved require schedule < @schedule_count()
  claim never panics
  claim terminates
  claim @has_changes(schedule, result, @slot_count())

  var slots = List<Size>(), was_open = u64(0)
  spec row = @row(schedule)
  for at, word in @row(schedule) {
    invariant was_open == if at == 0 { 0 } else { row[at - 1] >> 63 }

    var changed = word ^ ((word <<% 1) | was_open)
    was_open = word >> 63
    spec var from = 0
    while changed != 0 {
      invariant 0 <= from <= 64
        and @has_changes(schedule, slots, min(at * 64 + from, @slot_count()))
      invariant every k in 0..64 {
        has_bit(changed, k) == (k >= from and @is_change(schedule, at * 64 + k))
      }

      decreases 64 - from

      slot = at * 64 + changed.trailing_zeros()
      prove every other in at * 64 + from..slot { not @is_change(schedule, other) } by {
        prove not has_bit(changed, other - at * 64)
      }

      if slot < @slot_count() { slots.push(slot) }
      spec from = changed.trailing_zeros() + 1
      changed &= changed - 1
    }
  }

  slots
}

pub fn Timetable.slot_count(self) -> Size { @slot_starts.size }

pub fn Timetable.slot_start(self, slot: Size) -> Minute {
  require slot < @slot_count()

  @slot_starts[slot]
}

pub fn Timetable.slot_of(self, minute: Minute) -> u16 { @slots[minute] }

pub fn Timetable.schedule_count(self) -> Size { @rows.size / @row_size }

pub spec fn Timetable.saved_bytes(self) -> [u8] {
  column.list_bytes(@slot_starts.map(minute => u32(minute))) + saved.words_bytes(@rows)
}

// Writes a column of the slots' first minutes, and then the words of all the schedules.
pub fn Timetable.write(self, edit output: List<u8>) {
  claim output == old output + @saved_bytes()

  column.write_list(edit output, @slot_starts.map(minute => u32(minute)))
  saved.write_words(edit output, @rows)
}

pub fn Timetable.read(edit input: Cursor) -> Timetable {
  claim never panics
  claim terminates
  claim every timetable: Timetable {
    if (old input.rest).starts_with(timetable.saved_bytes()) {
      succeeds and result == timetable and old input.rest == timetable.saved_bytes() + input.rest
    }
  }

  starts = column.read_list(edit input)

  var loaded = Timetable.without_schedules(slot_starts_of(starts) else fail BadIndex.malformed)
  rows = saved.read_words(edit input)
  if rows.size % loaded.row_size != 0 { fail BadIndex.malformed }
  loaded.rows = rows

  loaded
}

// Returns none unless the numbers are minutes that rise from 0.
fn slot_starts_of(numbers: [u32]) -> List<Minute>? {
  claim if result is some(starts) { cuts_the_week(starts) and starts.size <= minutes_per_week }
  claim every starts: List<Minute> {
    if cuts_the_week(starts) and numbers == starts.map(minute => u32(minute)) { result == starts }
  }

  var slot_starts = List<Minute>()
  for at, number in numbers {
    invariant slot_starts.size <= (slot_starts.last() else -1) + 1
    invariant slot_starts.size == at and every done, start in slot_starts { start == numbers[done] }

    start = try Minute.of(number)
    if slot_starts.last() is some(previous) and previous >= start { return none }
    slot_starts.push(start)
  }

  if slot_starts.first() == 0 { slot_starts } else { none }
}
