// Works out which of a corner's pharmacies serve someone soonest.
//
// The short list is enough. Whatever is open when I'd be served, the list has one that's open then
// too and is no further, so I can be there by then.

pub module

part proofs/trips

import ./claims/promises { Outing, is_as_good, is_closer_than_previous }
import ./common/numbering { Rank }
import ./hours/directory { Directory }
import ./week { Minute, minutes_per_week, minutes_until }

// In the map's units of length per minute.
internal type Speed = Int where it >= 1

pub data Trip {
  number: Int,
  // The shortest distance by road.
  distance: u64,
  travel_minutes: u64,
  wait_minutes: Int where 0 <= it < minutes_per_week,
  served: Minute,
  // The next minute after that at which it's closed, or none if it never closes.
  closes: Minute?,
}

// How long it is from setting out to being served.
fn Trip.minutes(self) -> i128 { i128(@travel_minutes) + @wait_minutes }

// Returns the soonest trip, and then in turn the soonest of those that are closer than the last.
// The pharmacies are in order of distance, and then of number.
internal fn choices(
  directory: Directory,
  ranks: [Rank],
  distances: [u64],
  start: Minute,
  speed: Speed,
) -> List<Trip> {
  proved require distances.size == ranks.size
    and every rank in ranks { rank < directory.numbers.size }
  claim never panics
  claim terminates

  spec offers = offers_of(directory, ranks, distances, start, speed)
  claim if are_in_order(offers) and are_rising(distances) { are_choices(offers, result) }

  // The choices so far, with the soonest last.
  var trips = List<Trip>()
  for at, rank in ranks {
    invariant if are_in_order(offers) and are_rising(distances) {
      are_choices_so_far(offers, at, trips)
    }

    (distance, schedule) = (distances[at], directory.schedules[rank])
    travel_minutes = distance.ceil_div(u64(speed))
    if trips.last() is some(soonest) and travel_minutes >= soonest.minutes() {
      // It takes at least as long to get to the rest.
      proof rest_are_later(directory, ranks, distances, start, speed, at, trips)
      break
    }

    arrives = (start + Int(travel_minutes % minutes_per_week)) % minutes_per_week
    served = directory.timetable.next_open(schedule, arrives) else continue
    wait_minutes = minutes_until(arrives, served)
    spec before = trips
    if trips.last() is some(soonest) {
      if i128(travel_minutes) + wait_minutes >= soonest.minutes() { continue }
      if distance == soonest.distance { _ = trips.pop() }
    }

    number = directory.numbers[rank]
    closes = directory.timetable.closing(schedule, served)
    trips.push(Trip { number, distance, travel_minutes, wait_minutes, served, closes })
    proof takes_sooner(offers, at, before, trips)
  }

  spec found = trips
  trips.reverse()
  proof turns_round(offers, found, trips)
  trips
}
