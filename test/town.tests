// The town that the tests of trips share, and the pieces that other small maps are made of.

import nearest_pharmacy { BadSpeed, BadWaitLimit, Corner, Day, Index, Minute, NoDistances, Opening }
import nearest_pharmacy { Pharmacy, Road, Time, Trip, UnknownCorner }

pub fn monday(hour: Int, minute: Int) -> Minute { Day.monday.at(Time(hour, minute)) }

pub fn tuesday(hour: Int, minute: Int) -> Minute { Day.tuesday.at(Time(hour, minute)) }

pub fn from_eight(number: Int, corner: Corner, days: [Day], closes: Int) -> Pharmacy {
  Pharmacy { number, corner, hours: days.map(day => Opening.on(day, Time(8, 0), Time(closes, 0))) }
}

pub fn always_open(number: Int, corner: Corner) -> Pharmacy {
  Pharmacy { number, corner, hours: [Opening.always()] }
}

// Joins corner 0 to each of the others.
pub fn star(lengths: [u32]) -> List<Road> {
  List.filled_by(lengths.size, at => Road { from: 0, to: u32(at + 1), length: lengths[at] })
}

// Pharmacies 1, 2 and 3 are 400, 1,000 and 4,000 m from corner 0, each at the corner that has its
// number. Any further corners have no road.
pub fn town(
  with_distances: Bool = true,
  corner_count: u32 = 4,
  pharmacy_count: Size = 3,
  second_opens: Time = Time(8, 0),
) -> Index {
  pharmacies = [
    from_eight(1, 1, [:monday, :tuesday], 18),
    Pharmacy { number: 2, corner: 2, hours: [Opening.on(:monday, second_opens, Time(20, 0))] },
    always_open(3, 3),
  ]

  Index.build(corner_count, star([400, 1000, 4000]), pharmacies[..pharmacy_count], with_distances)
}

pub fn trip(
  number: Int,
  distance: u64,
  travel: u64,
  wait: Int,
  served: Minute,
  closes: Minute?,
) -> Trip {
  Trip { number, distance, travel_minutes: travel, wait_minutes: wait, served, closes }
}

// Returns the choices, once they're seen to begin with the soonest trip and to outlast saving.
pub fn choices(
  built: Index,
  start: Minute,
  corner: Corner = 0,
  speed: Int = 80,
  limit: Int? = none,
) -> List<Trip> {
  trips = ask(built, corner, start, speed, limit)
  loaded = Index.from_bytes(built.to_bytes())
  expect ask(loaded, corner, start, speed, limit) == trips
  expect built.soonest_trip(corner, start, speed) == trips.first()
  expect loaded.soonest_trip(corner, start, speed) == trips.first()
  trips
}

fn ask(index: Index, corner: Corner, start: Minute, speed: Int, limit: Int?) -> List<Trip> {
  longest_wait = limit else return index.trip_choices(corner, start, speed)
  index.trip_choices_with_limit(corner, start, speed, longest_wait)
}

// Returns why the soonest trip is refused, or the choices if there's a limit on waiting.
pub fn refusal(index: Index, corner: Corner, speed: Int, limit: Int? = none) -> Text {
  {
    match limit {
      none => _ = index.soonest_trip(corner, 0, speed)
      some(longest_wait) => _ = index.trip_choices_with_limit(corner, 0, speed, longest_wait)
    }
  } catch e {
    return match e {
      UnknownCorner(problem) => "corner: {problem}"
      BadSpeed(problem) => "speed: {problem}"
      NoDistances(problem) => "index: {problem}"
      BadWaitLimit(problem) => "limit: {problem}"
    }
  }

  "none"
}
