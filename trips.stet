// Works out which of a corner's pharmacies serve someone soonest.
//
// The short list is enough. Whatever is open when I'd be served, the list has one that's open then
// too and is no further, so I can be there by then.

import ./directory { Directory }
import ./growing_tree { Rank }
import ./week { Minute, minutes_per_week, minutes_until }

// In the map's units of length per minute.
pub type Speed = Int where it >= 1

pub data Trip {
  number: Int,
  // The shortest distance by road.
  distance: u64,
  travel_minutes: u64,
  wait_minutes: Int where 0 <= it < minutes_per_week,
  served: Minute,
  // The next minute after that at which it's closed, or none if it never closes.
  closes: Minute?,
}

// How long it is from setting out to being served.
fn Trip.minutes(self) -> i128 { i128(@travel_minutes) + @wait_minutes }

// Returns the soonest trip, and then in turn the soonest of those that are closer than the last.
// The pharmacies are in order of distance, and then of number.
pub fn choices(
  directory: Directory,
  ranks: [Rank],
  distances: [u64],
  start: Minute,
  speed: Speed,
) -> List<Trip> {
  require distances.size == ranks.size

  // The choices so far, with the soonest last.
  var trips = List<Trip>()
  for at, rank in ranks {
    (distance, schedule) = (distances[at], directory.schedules[rank])
    travel_minutes = distance.ceil_div(u64(speed))
    if trips.last() is some(soonest) and travel_minutes >= soonest.minutes() { break }

    arrives = (start + Int(travel_minutes % minutes_per_week)) % minutes_per_week
    served = directory.timetable.next_open(schedule, arrives) else continue
    wait_minutes = minutes_until(arrives, served)
    if trips.last() is some(soonest) {
      if i128(travel_minutes) + wait_minutes >= soonest.minutes() { continue }
      if distance == soonest.distance { _ = trips.pop() }
    }

    number = directory.numbers[rank]
    closes = directory.timetable.closing(schedule, served)
    trips.push(Trip { number, distance, travel_minutes, wait_minutes, served, closes })
  }

  trips.reverse()
  trips
}
