// Why the shortcut's tables are right.

part of shortcut

spec fn has_code(codes: CodeSet, code: Int) -> Bool {
  0 <= code < max_pharmacies and (codes[code / 8] >> (code % 8)) & 1 == 1
}

spec fn is_marked(open: [CodeSet], at: Int, code: Int) -> Bool {
  open.get(at) is some(codes) and has_code(codes, code)
}

// Whether, while a schedule is open, the first of these times that's yet to come is when it closes.
spec fn has_closings(closings: [i16; card_closings], timetable: Timetable, schedule: u32) -> Bool {
  opaque

  schedule < timetable.schedule_count() and every now: Minute {
    every next in 0..card_closings {
      if timetable.is_open(schedule, now) and is_next(closings, next, now) {
        timetable.is_closing(schedule, now, Minute.of(closings[next] % next_week))
      }
    }
  }
}

spec fn is_next(times: [i16; card_closings], next: Int, now: Minute) -> Bool {
  0 <= next < card_closings and times[next] > now and every k in 0..next { times[k] <= now }
}

spec fn is_added_up(changed: [CodeSet], open: [CodeSet], zone_count: Int, end: Int) -> Bool {
  every at in 0..end {
    every code in 0..max_pharmacies {
      is_marked(open, at, code)
        == (is_marked(changed, at, code) != is_marked(open, at - zone_count, code))
    }
  }
}

proof fn adds_up(
  changed: [CodeSet],
  open: [CodeSet],
  zone_count: Int,
  zone: Int,
  code: Int,
  timetable: Timetable,
  schedule: u32,
) {
  require 0 <= zone < zone_count, 0 <= code < max_pharmacies
  require is_added_up(changed, open, zone_count, timetable.slot_count() * zone_count)
  require every slot in 0..timetable.slot_count() {
    is_marked(changed, slot * zone_count + zone, code) == timetable.is_change(schedule, slot)
  }

  claim every slot in 0..timetable.slot_count() {
    is_marked(open, slot * zone_count + zone, code) == timetable.is_open_in(schedule, slot)
  } by {
    prove is_marked(open, (slot - 1) * zone_count + zone, code)
      == timetable.is_open_in(schedule, slot - 1)
  }
}

proof fn closes_then(changes: [Size], timetable: Timetable, schedule: u32, now: Minute) {
  require changes.size <= 1 << 48, schedule < timetable.schedule_count()
  require timetable.has_changes(schedule, changes, timetable.slot_count())
  require timetable.is_open(schedule, now)

  spec stretch = timetable.passed(changes, now) / 2
  claim every earlier in 0..stretch { closing_time(changes, timetable, earlier) <= now }
  claim closing_time(changes, timetable, stretch) > now
  claim timetable.is_closing(
    schedule,
    now,
    Minute.of(closing_time(changes, timetable, stretch) % next_week),
  )

  timetable.opens_in_turn(schedule, changes, now)
  prove every minute: Minute {
    timetable.is_open(schedule, minute) == (timetable.passed(changes, minute) % 2 == 1)
      and every at, slot in changes {
        (timetable.slot_start(slot) <= minute) == (at < timetable.passed(changes, minute))
      }
  } by {
    timetable.opens_in_turn(schedule, changes, minute)
  }

  spec closes = Minute.of(closing_time(changes, timetable, stretch) % next_week)
  if 2 * stretch + 1 < changes.size {
    if closes is some(minute) { timetable.changes_then(schedule, changes, 2 * stretch + 1) }
  } else if changes[0] > 0 {} else if changes.size == 1 {} else {
    timetable.changes_then(schedule, changes, 1)
  }
}
