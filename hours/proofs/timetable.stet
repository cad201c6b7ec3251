// The slots at which a schedule opens and closes.

part of timetable

pub spec fn Timetable.is_open_in(self, schedule: u32, slot: Int) -> Bool {
  schedule < @schedule_count() and 0 <= slot < @row_size * 64 and bit_row.has(@row(schedule), slot)
}

pub spec fn Timetable.is_change(self, schedule: u32, slot: Int) -> Bool {
  @is_open_in(schedule, slot) != @is_open_in(schedule, slot - 1)
}

// Whether these are all of a schedule's changes before the slot `end`, in order.
pub spec fn Timetable.has_changes(self, schedule: u32, changes: [Size], end: Int) -> Bool {
  (every b in 0..changes.size {
    every a in 0..b { changes[a] < changes[b] }
  })
    and (every slot in changes { slot < end and @is_change(schedule, slot) })
    and every slot in 0..end {
      if @is_change(schedule, slot) { changes.has(slot) }
    }
}

proof fn Timetable.alternates(self, schedule: u32, changes: [Size], passed: Int, slot: Int) {
  require @has_changes(schedule, changes, @slot_count())
  require 0 <= passed <= changes.size, -1 <= slot < @slot_count()
  require passed == 0 or changes[passed - 1] <= slot,
    passed == changes.size or slot < changes[passed]
  claim @is_open_in(schedule, slot) == (passed % 2 == 1)
  decreases slot + 1

  if slot >= 0 {
    is_changing = passed > 0 and changes[passed - 1] == slot
    @alternates(schedule, changes, if is_changing { passed - 1 } else { passed }, slot - 1)
  }
}

// How many of some changes, which are in order, have come by this minute.
pub spec fn Timetable.passed(self, changes: [Size], minute: Minute) -> Int {
  claim 0 <= result <= changes.size

  changes.find_where(slot => slot > @slots[minute]) else changes.size
}

// A schedule is open after an odd number of its changes.
pub proof fn Timetable.opens_in_turn(self, schedule: u32, changes: [Size], minute: Minute) {
  require schedule < @schedule_count(), @has_changes(schedule, changes, @slot_count())
  claim every at, slot in changes {
    (@slot_start(slot) <= minute) == (at < @passed(changes, minute))
  }

  claim @is_open(schedule, minute) == (@passed(changes, minute) % 2 == 1)

  @alternates(schedule, changes, @passed(changes, minute), @slots[minute])
}

pub proof fn Timetable.changes_then(self, schedule: u32, changes: [Size], at: Int) {
  require @has_changes(schedule, changes, @slot_count()), 0 <= at < changes.size
  claim @passed(changes, @slot_start(changes[at])) == at + 1
}
