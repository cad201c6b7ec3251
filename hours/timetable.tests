import ../week { Day, Time }

// Returns when a lone pharmacy with these hours closes, if it's open at this minute.
fn closing_of(openings: [Opening], minute: Minute) -> Minute? {
  (timetable, _) = Timetable.of([openings])
  expect timetable.is_open(0, minute)
  timetable.closing(0, minute)
}

test "hours that touch or overlap close at the end of the last" {
  morning = Opening.on(:monday, Time(8, 0), Time(12, 0))
  afternoon = Opening.on(:monday, Time(12, 0), Time(18, 0))
  evening = Opening.on(:monday, Time(17, 0), Time(21, 0))
  expect closing_of([evening, morning, afternoon], 9 * 60) == 21 * 60
  expect closing_of([evening, morning], 9 * 60) == 12 * 60
}

test "hours that touch at the week's end are one stretch" {
  sunday = Opening.on(:sunday, Time(20, 0), Time(0, 0))
  monday = Opening.on(:monday, Time(0, 0), Time(6, 0))
  expect closing_of([sunday], 10_000) == 0
  expect closing_of([sunday, monday], 10_000) == 6 * 60
}

test "a pharmacy that's always open has no closing time, however its hours are written" {
  expect closing_of([Opening.always()], 0) is none
  expect closing_of([Opening { opens: 777, minutes: minutes_per_week }], 776) is none
  expect closing_of(Day.all.map(day => Opening.on(day, Time(8, 0), Time(8, 0))), 10_079) is none
  expect closing_of([Opening { opens: 777, minutes: minutes_per_week - 1 }], 777) == 776
}

test "a schedule's changes are the slots at which it opens and closes" (hours: List<Opening>) {
  cuts = List.filled_by(100, minute => Opening { opens: minute, minutes: 1 })
  (timetable, _) = Timetable.of([hours, cuts])
  var expected = List<Size>()
  for slot, start in timetable.slot_starts {
    if timetable.is_open(0, start) == (expected.size % 2 == 0) { expected.push(slot) }
  }

  expect timetable.changes(0) == expected
}

test "the same hours share a schedule, however they're written" {
  whole = [Opening { opens: 10, minutes: 20 }]
  halves = [Opening { opens: 20, minutes: 10 }, Opening { opens: 10, minutes: 10 }]
  (_, schedules) = Timetable.of([whole, halves[..1], halves])
  expect schedules == [0, 1, 0]
}

test "the last slot closes or wraps, whether or not it ends a word" {
  slot_count = each(63, 64, 65, 128, minutes_per_week)
  cuts = List.filled_by(slot_count - 1, minute => Opening { opens: minute, minutes: 1 })
  to_the_end = [Opening { opens: 2, minutes: minutes_per_week - 2 }]
  (timetable, _) = Timetable.of([to_the_end, [Opening.always()], cuts])
  expect timetable.slot_starts.size == slot_count
  expect timetable.closing(0, 2) == 0 and timetable.closing(0, 10_079) == 0
  expect timetable.closing(1, 2) is none
}

test "a timetable agrees with the openings at every minute" (a: List<Opening>, b: List<Opening>) {
  (timetable, schedules) = Timetable.of([a, b])
  var is_open = [false; minutes_per_week]
  for opening in b {
    for minute in opening.opens..opening.opens + opening.minutes {
      is_open[minute % minutes_per_week] = true
    }
  }

  // Going backward, the latest closed minute that was seen is the next one to come.
  var closing: Minute? = none
  if is_open.find(false) is some(first) { closing = first }
  for minute in reverse 0..minutes_per_week {
    expect timetable.is_open(schedules[1], minute) == is_open[minute]
    if is_open[minute] {
      expect timetable.closing(schedules[1], minute) == closing
    } else {
      closing = minute
    }
  }
}

test "a schedule is next open at the first minute that its hours include" (hours: List<Opening>) {
  cuts = List.filled_by(100, minute => Opening { opens: minute, minutes: 1 })
  (timetable, _) = Timetable.of([hours, cuts])

  // Going backward through two weeks, the latest open minute seen is the next one to come.
  var next: Minute? = none
  for time in reverse 0..2 * minutes_per_week {
    minute = time % minutes_per_week
    if hours.any(opening => opening.includes(minute)) { next = minute }
    if time < minutes_per_week { expect timetable.next_open(0, minute) == next }
  }
}
