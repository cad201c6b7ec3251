// Each pharmacy's number and opening hours.

import cursor { Cursor }
import ../common/column
import ../common/numbering { Rank }
import ../saved { BadIndex }
import ../week { Minute }
import ./timetable { Timetable }

// The numbers and schedules are by rank.
pub data Directory { timetable: Timetable, numbers: List<Int>, schedules: List<u32> }
  where schedules.size == numbers.size,
    numbers.size <= Rank.max_value(),
    schedules.all(schedule => schedule < timetable.schedule_count())

pub fn Directory.is_open(self, rank: Size, minute: Minute) -> Bool {
  claim never panics

  rank < @schedules.size and @timetable.is_open(@schedules[rank], minute)
}

pub spec fn Directory.are_closed(self, ranks: [Rank], minute: Minute) -> Bool {
  every rank in ranks { not @is_open(rank, minute) }
}

// Whether this is the number and the closing time of the first of some pharmacies that's open.
pub spec fn Directory.is_first_open(
  self,
  ranks: [Rank],
  minute: Minute,
  number: Int,
  closes: Minute?,
) -> Bool {
  ranks.first_where(rank => @is_open(rank, minute)) is some(rank)
    and number == @numbers[rank]
    and @timetable.is_closing(@schedules[rank], minute, closes)
}

pub spec fn Directory.saved_bytes(self) -> [u8] {
  saved.words_bytes(@words()) + column.list_bytes(@schedules) + @timetable.saved_bytes()
}

spec fn Directory.words(self) -> [u64] { @numbers.map(number => u64.wrap(number)) }

// Writes the numbers, the schedules and the timetable.
pub fn Directory.write(self, edit output: List<u8>) {
  claim output == old output + @saved_bytes()

  saved.write_words(edit output, @numbers.map(number => u64.wrap(number)))
  column.write_list(edit output, @schedules)
  @timetable.write(edit output)
}

pub fn Directory.read(edit input: Cursor) -> Directory {
  claim never panics
  claim terminates
  claim every directory: Directory {
    if (old input.rest).starts_with(directory.saved_bytes()) {
      succeeds and result == directory and old input.rest == directory.saved_bytes() + input.rest
    }
  }

  numbers = saved.read_words(edit input).map(word => Int.wrap(word))

  schedules = column.read_list(edit input)

  timetable = Timetable.read(edit input)
  has_schedules = schedules.size == numbers.size
    and schedules.all(schedule => schedule < timetable.schedule_count())
  if not has_schedules or numbers.size > Rank.max_value() { fail BadIndex.malformed }
  Directory { timetable, numbers, schedules }
}
