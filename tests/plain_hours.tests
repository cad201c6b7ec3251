import nearest_pharmacy { Day, Opening, Time }
import ./model

// The only way that there is to make hours from a list's numbers.
fn listed(day: Day, opens: (Int, Int), closes: (Int, Int)) -> Opening {
  Opening.on(day, Time(opens.0, opens.1), Time(closes.0, closes.1))
}

test "26:00 is refused, and the caller goes on to the next hours" {
  var hours = List<Opening>(), refusal_count = 0
  for closing_hour in [26, 2] {
    opening = listed(:monday, (20, 0), (closing_hour, 0)) catch _ {
      refusal_count += 1
      continue
    }

    hours.push(opening)
  }

  expect refusal_count == 1
  expect hours == [Opening { opens: 1200, minutes: 360 }]
}

fn expect_agreement(day: Day, opens: (Int, Int), closes: (Int, Int)) {
  expected = model.follow_listed(Int(day), opens, closes)
  opening = listed(day, opens, closes) catch _ {
    expect expected is none
    return
  }

  expect List.filled_by(model.week, minute => opening.includes(minute)) == expected
}

test "any four numbers are accepted or refused as the model says" (
  day: Day,
  opens: (Int, Int),
  closes: (Int, Int),
) {
  expect_agreement(day, opens, closes)
}

// Most of these are on the clock, as few drawn Ints are.
type NearHour = Int where -1 <= it <= 26
type NearMinute = Int where -1 <= it <= 61

test "so are numbers that are on the clock, or nearly" (
  day: Day,
  opens: (NearHour, NearMinute),
  closes: (NearHour, NearMinute),
) {
  set_time_limit(120s)
  expect_agreement(day, (opens.0, opens.1), (closes.0, closes.1))
}

test "so is every pair of times from the ends of the ranges" {
  set_time_limit(120s)
  (least, most) = (Int.min_value(), Int.max_value())
  times = [least, -1, 0, 1, 23, 24, 25, most].flat_map(
    hour => [least, -1, 0, 1, 59, 60, most].map(minute => (hour, minute))
  )

  for opens in times {
    for closes in times { expect_agreement(:sunday, opens, closes) }
  }
}
