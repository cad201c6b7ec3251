// Builds indexes of large maps, and compares lookups with a plain search from the corner.

import nearest_pharmacy { Corner, Index, Minute, OpenPharmacy, Pharmacy, Trip }
import random
import ../bench/country { Country }

const week = 10_080

data WrongAnswer { corner: Corner, minute: Minute }
data WrongTrip { corner: Corner, start: Minute, speed: Int }
data WrongChoices { corner: Corner, start: Minute, speed: Int, limit: Int }

data Reached { distance: Int, pharmacy: Pharmacy }

// Returns the pharmacies that can be reached from a corner, nearest first, by Dijkstra's algorithm.
fn nearest_first(country: Country, exits: [List<(Corner, u32)>], start: Corner) -> List<Reached> {
  var distances = List<Int?>.filled(country.corner_count, none), queue = Heap<(Int, Corner)>()
  queue.push((0, start), (a, b) => a < b)
  while queue.pop((a, b) => a < b) is some((distance, corner)) {
    if distances[corner] is not none { continue }
    distances[corner] = distance
    for (to, length) in exits[corner] {
      if distances[to] is none { queue.push((distance + length, to), (a, b) => a < b) }
    }
  }

  reached = country.pharmacies.filter_map(pharmacy => {
    Reached { distance: try distances[pharmacy.corner], pharmacy }
  })

  reached.sorted_by(each => (each.distance, each.pharmacy.number))
}

fn is_open(pharmacy: Pharmacy, time: Int) -> Bool {
  pharmacy.hours.any(opening => (time - opening.opens).floor_mod(week) < opening.minutes)
}

fn closing(pharmacy: Pharmacy, minute: Minute) -> Minute? {
  for time in minute..minute + week {
    if not is_open(pharmacy, time) { return time % week }
  }

  none
}

fn first_open(reached: [Reached], minute: Minute) -> OpenPharmacy? {
  pharmacy = (try reached.first_where(each => is_open(each.pharmacy, minute))).pharmacy
  OpenPharmacy { number: pharmacy.number, closes: closing(pharmacy, minute) }
}

// Follows the clock. At each minute, it takes the nearest pharmacy that I can have got to and
// that's open, if that's closer than the last choice.
fn choices(reached: [Reached], start: Minute, speed: Int) -> List<Trip> {
  var trips = List<Trip>(), limit = Int.max_value(), minutes = 0
  closest = reached.first_where(each => not each.pharmacy.hours.is_empty()) else return []
  while closest.distance < limit {
    served = (start + minutes) % week
    for Reached { distance, pharmacy } in reached {
      if distance >= limit or distance > minutes * speed { break }
      if not is_open(pharmacy, served) { continue }
      travel = distance.ceil_div(speed)
      trips.push(Trip {
        number: pharmacy.number,
        distance: u64(distance),
        travel_minutes: u64(travel),
        wait_minutes: minutes - travel,
        served,
        closes: closing(pharmacy, served),
      })

      limit = distance
    }

    minutes += 1
  }

  trips
}

fn compare(country: Country) {
  index = Index.from_bytes(country.index().to_bytes())
  measured = Index.from_bytes(country.index(with_distances: true).to_bytes())
  var exits = List.filled(country.corner_count, List<(Corner, u32)>())
  for road in country.roads {
    exits[road.from].push((road.to, road.length))
    if not road.is_one_way { exits[road.to].push((road.from, road.length)) }
  }

  var rng = random.new(3)
  for _ in 0..10 {
    corner = Corner(rng.below(country.corner_count))
    reached = nearest_first(country, exits, corner)
    for minute in 0..week {
      expected = first_open(reached, minute)
      if index.nearest_open(corner, minute) != expected
          or measured.nearest_open(corner, minute) != expected {
        fail WrongAnswer { corner, minute }
      }
    }

    for _ in 0..100 {
      (start, speed) = (rng.below(week), [1, 80, 800][rng.below(3)])
      expected = choices(reached, start, speed)
      if measured.trip_choices(corner, start, speed) != expected
          or measured.soonest_trip(corner, start, speed) != expected.first() {
        fail WrongTrip { corner, start, speed }
      }

      for limit in [0, 30, 240] {
        left = expected.filter(trip => trip == expected[0] or trip.wait_minutes <= limit)
        if measured.trip_choices_with_limit(corner, start, speed, limit) != left {
          fail WrongChoices { corner, start, speed, limit }
        }
      }
    }
  }
}

fn main() {
  compare(Country(1000, 10_000, :usual))
  compare(Country(200, 1_000, :erratic))
  compare(Country(200, 1_000, :staggered))
  compare(Country.realistic(1414, 20_000, shuffled: 16_384))

  // This has more pharmacies than 16 bits can count.
  compare(Country.realistic(400, 70_000, shuffled: 160_000))
}
