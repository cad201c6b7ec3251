import nearest_pharmacy { AmbiguousHours, BadTime, Day, Opening }
import ./model

test "26:00 is refused, and the caller goes on to the next hours" {
  var hours = List<Opening>(), refusals = List<BadTime>()
  for closing_hour in [26, 2] {
    opening = Opening.from_numbers(:monday, 20, 0, closing_hour, 0) catch BadTime(e) {
      refusals.push(e)
      continue
    }

    hours.push(opening)
  }

  expect hours == [Opening { opens: 1200, minutes: 360 }]
  expect refusals == [BadTime { day: :monday, hour: 26, minute: 0 }]
  expect "{refusals[0]}"
    == "26:00 on monday is out of range: times run from 00:00 to 23:59, and a closing time may also be 24:00"
}

test "24:00 and equal times mean what they do in Opening.on" {
  expect Opening.from_numbers(:monday, 8, 0, 24, 0) == Opening { opens: 480, minutes: 960 }
  expect Opening.from_numbers(:sunday, 0, 0, 24, 0) == Opening { opens: 8640, minutes: 1440 }
  expect Opening.from_numbers(:saturday, 8, 0, 8, 0) == Opening { opens: 7680, minutes: 1440 }
  expect Opening.from_numbers(:sunday, 0, 0, 0, 0) fails AmbiguousHours { day: :sunday }
}

// Returns the hour and minute that Tuesday's hours are refused for.
fn wrong_time(opens: (Int, Int), closes: (Int, Int)) -> (Int, Int)? {
  _ = Opening.from_numbers(:tuesday, opens.0, opens.1, closes.0, closes.1) catch BadTime(e) {
    expect e.day == :tuesday and "{e}".contains("tuesday")
    return (e.hour, e.minute)
  }

  none
}

test "a refusal has the time that's wrong, and the opening one if both are" {
  expect wrong_time((24, 0), (2, 0)) == (24, 0)
  expect wrong_time((8, 0), (24, 1)) == (24, 1)
  expect wrong_time((8, 60), (18, 0)) == (8, 60)
  expect wrong_time((25, 0), (26, 0)) == (25, 0)
  expect wrong_time((24, 0), (26, 0)) == (24, 0)
  expect wrong_time((-1, 0), (18, 0)) == (-1, 0)
}

test "the largest and the smallest number are refused in any place" {
  extreme = each(Int.min_value(), Int.max_value())
  expect wrong_time((extreme, 0), (18, 0)) == (extreme, 0)
  expect wrong_time((8, extreme), (18, 0)) == (8, extreme)
  expect wrong_time((8, 0), (extreme, 0)) == (extreme, 0)
  expect wrong_time((8, 0), (18, extreme)) == (18, extreme)
}

fn expect_agreement(day: Day, opens: (Int, Int), closes: (Int, Int)) {
  expected = model.follow_listed(Int(day), opens, closes)
  opening = Opening.from_numbers(day, opens.0, opens.1, closes.0, closes.1) catch _ {
    expect expected is none
    return
  }

  expect List.filled_by(model.week, minute => opening.includes(minute)) == expected
}

test "any four numbers agree with the model" (day: Day, opens: (Int, Int), closes: (Int, Int)) {
  expect_agreement(day, opens, closes)
}

// Most of these are on the clock, as few drawn Ints are.
type NearHour = Int where -1 <= it <= 26
type NearMinute = Int where -1 <= it <= 61

test "numbers that are on the clock, or nearly, agree with the model" (
  day: Day,
  opens: (NearHour, NearMinute),
  closes: (NearHour, NearMinute),
) {
  set_time_limit(120s)
  expect_agreement(day, (opens.0, opens.1), (closes.0, closes.1))
}

test "every pair of times from the ends of the ranges agrees with the model" {
  set_time_limit(120s)
  (least, most) = (Int.min_value(), Int.max_value())
  times = [least, -1, 0, 1, 23, 24, 25, most].flat_map(
    hour => [least, -1, 0, 1, 59, 60, most].map(minute => (hour, minute))
  )

  for opens in times {
    for closes in times { expect_agreement(:sunday, opens, closes) }
  }
}
