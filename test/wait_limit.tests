import nearest_pharmacy { BadSpeed, BadWaitLimit, Corner, Day, Index, Minute, NoDistances, Opening }
import nearest_pharmacy { Pharmacy, Time, Trip, UnknownCorner }
import ./town { choices, monday, refusal, town, trip, tuesday }

// Pharmacy 2 opens half an hour before pharmacy 1, so a Monday morning has three choices.
fn early_town() -> Index { town(second_opens: Time(7, 30)) }

test "a limit leaves out the pharmacy that opens tomorrow" {
  tonight = trip(2, 1000, 13, 0, monday(18, 8), monday(20, 0))
  expect choices(town(), monday(17, 55), limit: 60) == [tonight]
  expect town().trip_choices(0, monday(17, 55), 80)
    == [tonight, trip(1, 400, 5, 840, tuesday(8, 0), tuesday(18, 0))]
}

test "a wait may be exactly the limit, and a limit far more than a week" {
  all = [
    trip(3, 4000, 50, 0, monday(6, 50), none),
    trip(2, 1000, 13, 77, monday(7, 30), monday(20, 0)),
    trip(1, 400, 5, 115, monday(8, 0), monday(18, 0)),
  ]

  for limit in [115, 1_000_000_000_000, Int.max_value()] {
    expect choices(early_town(), monday(6, 0), limit: limit) == all
  }

  for limit in [114, 77] {
    expect choices(early_town(), monday(6, 0), limit: limit) == all[..2]
  }

  expect choices(early_town(), monday(6, 0), limit: 76) == all[..1]
}

test "a limit of 0 allows any amount of travel" {
  expect choices(town(), monday(19, 50), limit: 0) == [trip(3, 4000, 50, 0, monday(20, 40), none)]
}

test "nothing is added in place of a choice that's left out" {
  soonest = trip(2, 1000, 13, 7, monday(7, 30), monday(20, 0))
  expect choices(early_town(), monday(7, 10), limit: 30) == [soonest]
  expect choices(early_town(), monday(7, 10), limit: 45)
    == [soonest, trip(1, 400, 5, 45, monday(8, 0), monday(18, 0))]
}

test "a wait may run past the week's end" {
  late = Day.sunday.at(Time(23, 50))
  all = [
    trip(3, 4000, 50, 0, monday(0, 40), none),
    trip(2, 1000, 13, 447, monday(7, 30), monday(20, 0)),
    trip(1, 400, 5, 485, monday(8, 0), monday(18, 0)),
  ]

  expect choices(early_town(), late, limit: 480) == all[..2]
  expect choices(early_town(), late, limit: 485) == all
}

test "there are no choices where no road leads to a pharmacy" {
  index = town(corner_count: 5)
  expect choices(index, monday(12, 0), corner: 4, limit: 60).is_empty()
  expect choices(index, monday(12, 0), corner: 4).is_empty()
}

test "the soonest trip stays even if it waits longer than the limit" {
  expect choices(early_town(), monday(7, 10), limit: each(0, 5, 6, 7))
    == [trip(2, 1000, 13, 7, monday(7, 30), monday(20, 0))]
}

test "a limit below 0 is refused, even if there are no choices" {
  limit = each(-1, Int.min_value())
  index = town(corner_count: 5)
  expect index.trip_choices_with_limit(each(0, 4), 0, 80, limit) fails BadWaitLimit { limit }
}

test "a caller can tell the refusals apart, and gets the limit's last" {
  expect refusal(town(), 4, 80, limit: -1) == "corner: corner 4 isn't on the map"
  expect refusal(town(), 0, 0, limit: -1) == "speed: the speed is 0, and has to be at least 1"
  expect refusal(town(with_distances: false), 0, 80, limit: -1).starts_with("index: ")
  expect refusal(town(), 0, 80, limit: -1)
    == "limit: the limit on waiting is -1 minutes, and has to be at least 0"
}

// This only compiles while a call without a limit has just the failures that it always had.
fn old_app(index: Index) -> List<Trip> fails UnknownCorner | BadSpeed | NoDistances {
  _ = index.soonest_trip(0, monday(6, 0), 80)
  index.trip_choices(0, monday(6, 0), 80)
}

test "an app that gives no limit has no new failure to handle" {
  expect old_app(early_town()).size == 3
}
