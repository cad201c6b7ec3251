import nearest_pharmacy { Day, Index, Minute, OpenPharmacy, Opening, Pharmacy, Road, Time }
import nearest_pharmacy { AmbiguousHours }
import sim
import tasks { StopReport }
import ./town { always_open, star }

// Takes a day's hours as a list writes them, so (8, 30) is 08:30.
fn listed(day: Day, opens: (Int, Int), closes: (Int, Int)) -> Opening {
  Opening.on(day, Time(opens.0, opens.1), Time(closes.0, closes.1))
}

// Pharmacy 1 is at corner 0 with these hours, and pharmacy 2, which is always open, is 900 away.
fn index_with(hours: [Opening]) -> Index {
  Index.build(2, star([900]), [Pharmacy { number: 1, corner: 0, hours }, always_open(2, 1)])
}

fn ask(index: Index, day: Day, hour: Int, minute: Int) -> OpenPharmacy? {
  index.nearest_open(0, day.at(Time(hour, minute)))
}

fn near_until(closes: Minute?) -> OpenPharmacy { OpenPharmacy { number: 1, closes } }

const far = OpenPharmacy { number: 2, closes: none }

test "a day of 00:00 to 00:00 is refused, and the caller can go on without it" {
  var hours = List<Opening>(), refusals = List<Text>()
  for (day, opens, closes) in [(Day.saturday, (9, 0), (13, 0)), (Day.sunday, (0, 0), (0, 0))] {
    opening = listed(day, opens, closes) catch AmbiguousHours(e) {
      refusals.push("{e}")
      continue
    }

    hours.push(opening)
  }

  expect ask(index_with(hours), :sunday, 11, 0) == far
  expect ask(index_with(hours), :saturday, 11, 0) == near_until(7980)
  expect refusals == [
    "00:00 to 00:00 on sunday is ambiguous: write 00:00 to 24:00 for a whole day, or leave a closed day out",
  ]
}

test "other equal times last 24 hours" {
  index = index_with([listed(:saturday, (8, 0), (8, 0))])
  expect ask(index, :sunday, 7, 59) == near_until(9120)
  expect ask(index, :sunday, 8, 0) == far
}

test "closing at 24:00 is closing at the midnight that ends the day" {
  index = index_with([listed(:monday, (8, 0), (24, 0))])
  expect ask(index, :monday, 23, 59) == near_until(1440)
  expect ask(index, :tuesday, 0, 0) == far
  expect index.to_bytes() == index_with([listed(:monday, (8, 0), (0, 0))]).to_bytes()
}

test "00:00 to 24:00 is the whole day, and no more" {
  index = index_with([listed(:sunday, (0, 0), (24, 0))])
  expect ask(index, :sunday, 0, 0) == near_until(0) and ask(index, :sunday, 23, 59) == near_until(0)
  expect ask(index, :saturday, 23, 59) == far and ask(index, :monday, 0, 0) == far
}

test "hours that touch at 24:00 are one stretch" {
  index = index_with([listed(:sunday, (20, 0), (24, 0)), listed(:monday, (0, 0), (6, 0))])
  expect ask(index, :sunday, 23, 0) == near_until(360)
}

test "seven whole days never close" {
  index = index_with(Day.all.map(day => listed(day, (0, 0), (24, 0))))
  for minute in 0..10_080 { expect index.nearest_open(0, minute) == near_until(none) }
  expect index.short_list(0) == [1]
}

test "a closing time of 23:59 is taken at its word" {
  index = index_with([listed(:monday, (0, 0), (23, 59))])
  expect ask(index, :monday, 23, 58) == near_until(1439)
  expect ask(index, :monday, 23, 59) == far
}

test "24:00 isn't an opening time, or the time of a lookup" {
  sim.allow_panics(2)
  day = each(Day.all)
  expect tasks.isolated(() => listed(day, (24, 0), (2, 0))) fails StopReport { reason: :panic, .. }
  expect tasks.isolated(() => ask(index_with([]), day, 24, 0)) fails StopReport {
    reason: :panic,
    ..,
  }
}

test "nothing later than 24:00 is a closing time" {
  sim.allow_panics(1)
  closes = each((24, 1), (24, 59), (25, 0), (23, 60))
  expect tasks.isolated(() => listed(:monday, (8, 0), closes)) fails StopReport {
    reason: :panic,
    ..,
  }
}
