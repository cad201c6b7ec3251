import nearest_pharmacy { BadSpeed, BadWaitLimit, Corner, Day, Index, Minute, NoDistances, Opening }
import nearest_pharmacy { Pharmacy, Time, Trip, UnknownCorner }
import ./trips { always_open, from_eight, monday, star, trip, tuesday }

// Corner 4 has no road.
fn town(with_distances: Bool = true) -> Index {
  pharmacies = [
    from_eight(1, 1, [:monday, :tuesday], 18),
    Pharmacy { number: 2, corner: 2, hours: [Opening.on(:monday, Time(7, 30), Time(20, 0))] },
    always_open(3, 3),
  ]

  Index.build(5, star([400, 1000, 4000]), pharmacies, with_distances)
}

// Returns the choices, once they're seen to outlast saving.
fn choices(start: Minute, limit: Int, corner: Corner = 0) -> List<Trip> {
  built = town()
  trips = built.trip_choices_with_limit(corner, start, 80, limit)
  expect Index.from_bytes(built.to_bytes()).trip_choices_with_limit(corner, start, 80, limit)
    == trips
  trips
}

test "a limit leaves out the pharmacy that opens tomorrow" {
  tonight = trip(2, 1000, 13, 0, monday(18, 8), monday(20, 0))
  expect choices(monday(17, 55), limit: 60) == [tonight]
  expect town().trip_choices(0, monday(17, 55), 80)
    == [tonight, trip(1, 400, 5, 840, tuesday(8, 0), tuesday(18, 0))]
}

test "a wait may be exactly the limit, and a limit far more than a week" {
  all = [
    trip(3, 4000, 50, 0, monday(6, 50), none),
    trip(2, 1000, 13, 77, monday(7, 30), monday(20, 0)),
    trip(1, 400, 5, 115, monday(8, 0), monday(18, 0)),
  ]

  for limit in [115, 1_000_000_000_000, Int.max_value()] {
    expect choices(monday(6, 0), limit) == all
  }

  for limit in [114, 77] { expect choices(monday(6, 0), limit) == all[..2] }
  expect choices(monday(6, 0), limit: 76) == all[..1]
}

test "a limit of 0 allows any amount of travel" {
  expect choices(monday(19, 50), limit: 0) == [trip(3, 4000, 50, 0, monday(20, 40), none)]
}

test "nothing is added in place of a choice that's left out" {
  soonest = trip(2, 1000, 13, 7, monday(7, 30), monday(20, 0))
  expect choices(monday(7, 10), limit: 30) == [soonest]
  expect choices(monday(7, 10), limit: 45)
    == [soonest, trip(1, 400, 5, 45, monday(8, 0), monday(18, 0))]
}

test "a wait may run past the week's end" {
  late = Day.sunday.at(Time(23, 50))
  all = [
    trip(3, 4000, 50, 0, monday(0, 40), none),
    trip(2, 1000, 13, 447, monday(7, 30), monday(20, 0)),
    trip(1, 400, 5, 485, monday(8, 0), monday(18, 0)),
  ]

  expect choices(late, limit: 480) == all[..2]
  expect choices(late, limit: 485) == all
}

test "there are no choices where no road leads to a pharmacy" {
  expect choices(monday(12, 0), limit: 60, corner: 4).is_empty()
  expect town().trip_choices(4, monday(12, 0), 80).is_empty()
}

// See the open question in NOTES.md.
test "the soonest trip stays even if it waits longer than the limit" {
  expect choices(monday(7, 10), limit: each(0, 5, 6, 7))
    == [trip(2, 1000, 13, 7, monday(7, 30), monday(20, 0))]
}

test "a limit below 0 is refused, even if there are no choices" {
  limit = each(-1, Int.min_value())
  expect town().trip_choices_with_limit(each(0, 4), 0, 80, limit) fails BadWaitLimit { limit }
}

fn refusal(index: Index, corner: Corner, speed: Int) -> Text {
  _ = index.trip_choices_with_limit(corner, 0, speed, longest_wait: -1) catch e {
    return match e {
      UnknownCorner(_) => "corner"
      BadSpeed(_) => "speed"
      NoDistances(_) => "index"
      BadWaitLimit(problem) => "{problem}"
    }
  }

  "none"
}

test "a caller can tell the refusals apart, and gets the limit's last" {
  expect refusal(town(), 5, 80) == "corner"
  expect refusal(town(), 0, 0) == "speed"
  expect refusal(town(with_distances: false), 0, 80) == "index"
  expect refusal(town(), 0, 80) == "the limit on waiting is -1 minutes, and has to be at least 0"
}

// This only compiles while a call without a limit has just the failures that it always had.
fn old_app(index: Index) -> List<Trip> fails UnknownCorner | BadSpeed | NoDistances {
  index.trip_choices(0, monday(6, 0), 80)
}

test "an app that gives no limit has no new failure to handle" { expect old_app(town()).size == 3 }
