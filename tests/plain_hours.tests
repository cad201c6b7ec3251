import nearest_pharmacy { Day, Opening, Time }

// The only way that there is to make hours from a list's numbers.
pub fn listed(day: Day, opens: (Int, Int), closes: (Int, Int)) -> Opening {
  Opening.on(day, Time(opens.0, opens.1), Time(closes.0, closes.1))
}

test "26:00 is refused, and the caller goes on to the next hours" {
  var hours = List<Opening>(), refusal_count = 0
  for closing_hour in [26, 2] {
    opening = listed(:monday, (20, 0), (closing_hour, 0)) catch _ {
      refusal_count += 1
      continue
    }

    hours.push(opening)
  }

  expect refusal_count == 1
  expect hours == [Opening { opens: 1200, minutes: 360 }]
}
