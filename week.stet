// The minutes of a week, and the stretches of them in which a pharmacy is open.

pub module

must not panic

pub const minutes_per_day = 24 * 60
pub const minutes_per_week = 7 * minutes_per_day

// A minute of the week, where 0 is Monday 00:00 and 10,079 is Sunday 23:59.
pub type Minute = Int where 0 <= it < minutes_per_week

pub type Day = monday | tuesday | wednesday | thursday | friday | saturday | sunday

pub type Hour = Int where 0 <= it <= 24
pub type MinuteOfHour = Int where 0 <= it < 60

// What a 24-hour clock shows, or 24:00 for the midnight that ends a day. That's only a closing
// time.
pub data Time { hour: Hour, minute: MinuteOfHour } where hour < 24 or minute == 0

pub fn Time.new(hour: Hour, minute: MinuteOfHour) -> Time {
  require hour < 24 or minute == 0

  Time { hour, minute }
}

fn Time.minutes_into_day(self) -> Int { @hour * 60 + @minute }

// Returns the time on the clock at a minute of the week.
pub fn Time.of(minute: Minute) -> Time { Time(minute % minutes_per_day / 60, minute % 60) }

pub Time is Shown {
  fn text(self) -> Text { "{@hour.zero_pad(2)}:{@minute.zero_pad(2)}" }
}

// Returns the day that a minute of the week falls on.
pub fn Day.of(minute: Minute) -> Day { Day.all[minute / minutes_per_day] }

// Returns the minute of the week at which the clock shows this time on this day.
pub fn Day.at(self, time: Time) -> Minute {
  require time.hour < 24
  claim Day.of(result) == self and Time.of(result) == time

  Int(self) * minutes_per_day + time.minutes_into_day()
}

// Returns how many minutes it is from one minute until another next comes round.
internal fn minutes_until(from: Minute, to: Minute) -> Minute {
  claim (from + result) % minutes_per_week == to

  if from <= to { to - from } else { to + minutes_per_week - from }
}

// A stretch of time in which a pharmacy is open every week. It may run past midnight, and past the
// week's end into Monday.
pub data Opening { opens: Minute, minutes: Int where 1 <= it <= minutes_per_week }

// This day's hours were 00:00 to 00:00. Some lists mean a whole day by that and others a closed
// one, so a guess could send someone to a locked door.
pub data AmbiguousHours { day: Day }

pub AmbiguousHours is Shown {
  fn text(self) -> Text {
    advice = "write 00:00 to 24:00 for a whole day, or leave a closed day out"
    "00:00 to 00:00 on {@day.name} is ambiguous: {advice}"
  }
}

// Opens on this day, and closes when the clock next shows `closes`. So 22:00 to 02:00 ends on the
// next day, and 08:00 to 08:00 lasts 24 hours. 24:00 is the midnight that ends this day.
pub fn Opening.on(day: Day, opens: Time, closes: Time) -> Opening fails AmbiguousHours {
  require opens.hour < 24
  claim fails == (opens == Time(0, 0) and closes == Time(0, 0))
  claim if succeeds {
    result.opens == day.at(opens)
      and result.minutes <= minutes_per_day
      and Time.of(result.closes()) == Time(closes.hour % 24, closes.minute)
      and every minute: Minute {
        result.includes(minute) == is_within(day, opens, closes, minute)
      }
  }

  // A day is never taken as open from its first minute to its last unless its hours say 24:00.
  claim if succeeds and closes != Time(24, 0) {
    not result.includes(day.at(Time(0, 0))) or not result.includes(day.at(Time(23, 59)))
  }

  if opens == Time(0, 0) and closes == Time(0, 0) { fail AmbiguousHours { day } }

  difference = closes.minutes_into_day() - opens.minutes_into_day()
  minutes = if difference > 0 { difference } else { difference + minutes_per_day }
  Opening { opens: day.at(opens), minutes }
}

// This hour and minute, in this day's hours, aren't a time at which a pharmacy can open or close.
pub data BadTime { day: Day, hour: Int, minute: Int }

pub BadTime is Shown {
  fn text(self) -> Text {
    advice = "times run from 00:00 to 23:59, and a closing time may also be 24:00"
    "{@hour.zero_pad(2)}:{@minute.zero_pad(2)} on {@day.name} is out of range: {advice}"
  }
}

// Does what `Opening.on` does, for numbers that nothing has checked, and never panics. If both
// times are wrong, the failure has the opening one.
pub fn Opening.from_numbers(
  day: Day,
  opening_hour: Int,
  opening_minute: Int,
  closing_hour: Int,
  closing_minute: Int,
) -> Opening fails BadTime | AmbiguousHours {
  spec can_open = is_on_clock(opening_hour, opening_minute)
  spec can_close =
    is_on_clock(closing_hour, closing_minute) or (closing_hour == 24 and closing_minute == 0)

  claim never panics
  claim if not can_open {
    fails BadTime { day, hour: opening_hour, minute: opening_minute }
  } else if not can_close {
    fails BadTime { day, hour: closing_hour, minute: closing_minute }
  } else if [opening_hour, opening_minute, closing_hour, closing_minute] == [0, 0, 0, 0] {
    fails AmbiguousHours { day }
  } else {
    succeeds
      and result
        == Opening.on(day, Time(opening_hour, opening_minute), Time(closing_hour, closing_minute))
  }

  // Odd numbers are never read as some other time: the door opens and shuts when the list says.
  claim if succeeds {
    (opened, closed) = (Time.of(result.opens), Time.of(result.closes()))
    Day.of(result.opens) == day
      and (opened.hour, opened.minute) == (opening_hour, opening_minute)
      and closed.minute == closing_minute
      and (closed.hour == closing_hour or (closed == Time(0, 0) and closing_hour == 24))
  }

  opens = checked_time(day, opening_hour, opening_minute)
  if opens.hour == 24 {
    fail BadTime { day, hour: opening_hour, minute: opening_minute }
  }

  Opening.on(day, opens, checked_time(day, closing_hour, closing_minute))
}

spec fn is_on_clock(hour: Int, minute: Int) -> Bool { 0 <= hour <= 23 and 0 <= minute <= 59 }

fn checked_time(day: Day, hour: Int, minute: Int) -> Time fails BadTime {
  is_time = (0 <= hour < 24 and 0 <= minute < 60) or (hour == 24 and minute == 0)
  if not is_time { fail BadTime { day, hour, minute } }
  Time(hour, minute)
}

// Whether someone with a calendar and a clock would say that a minute is within a day's hours.
spec fn is_within(day: Day, opens: Time, closes: Time, minute: Minute) -> Bool {
  now = Time.of(minute)
  has_opened = Day.of(minute) == day and not is_earlier(now, opens)
  is_next_day = Int(Day.of(minute)) == (Int(day) + 1) % 7
  if is_earlier(opens, closes) {
    has_opened and is_earlier(now, closes)
  } else {
    has_opened or (is_next_day and is_earlier(now, closes))
  }
}

spec fn is_earlier(a: Time, b: Time) -> Bool {
  a.hour < b.hour or (a.hour == b.hour and a.minute < b.minute)
}

// Lasts the whole week.
pub fn Opening.always() -> Opening {
  claim every minute: Minute { result.includes(minute) }

  Opening { opens: 0, minutes: minutes_per_week }
}

// Returns the first minute after this stretch.
pub fn Opening.closes(self) -> Minute { (@opens + @minutes) % minutes_per_week }

pub fn Opening.includes(self, minute: Minute) -> Bool { minutes_until(@opens, minute) < @minutes }

// Whether a pharmacy with these hours is open at this minute.
internal spec fn is_open(hours: [Opening], minute: Minute) -> Bool {
  any opening in hours { opening.includes(minute) }
}
