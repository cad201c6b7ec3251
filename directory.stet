// Each pharmacy's number and opening hours.

import ./growing_tree { Rank }
import ./timetable { Timetable }
import ./week { Minute }

// The numbers and schedules are by rank.
pub data Directory { timetable: Timetable, numbers: List<Int>, schedules: List<u32> }
  where schedules.size == numbers.size,
    schedules.all(schedule => schedule < timetable.schedule_count())

pub fn Directory.is_open(self, rank: Size, minute: Minute) -> Bool {
  rank < @schedules.size and @timetable.is_open(@schedules[rank], minute)
}

pub spec fn Directory.are_closed(self, ranks: [Rank], minute: Minute) -> Bool {
  every rank in ranks { not @is_open(rank, minute) }
}

// Whether this is the number and the closing time of the first of some pharmacies that's open.
pub spec fn Directory.is_first_open(
  self,
  ranks: [Rank],
  minute: Minute,
  number: Int,
  closes: Minute?,
) -> Bool {
  ranks.first_where(rank => @is_open(rank, minute)) is some(rank)
    and number == @numbers[rank]
    and @timetable.is_closing(@schedules[rank], minute, closes)
}
